// Reopening, which changes who is waiting without sending anything.
part of folder

// Makes one customer's latest message waiting again, and returns that message.
pub fn Folder.reopen(edit self, handle: Str, to: Str?, author: Str, why: Str) -> Message {
  @inbox.refresh()
  locked = lock(@top)
  @inbox.refresh()
  var ledger = @settled_ledger(locked)
  conversation = @snapshot(locked, ledger).find(handle)
  conversation.check_free()
  question = conversation.message_to_reopen(to)
  ledger.marks.push(new_mark(:reopen, ledger, conversation, [question], author, why))
  save(locked, ledger)
  question
}

fn new_mark(
  kind: MarkKind,
  ledger: Ledger,
  conversation: Conversation,
  about: [Message],
  author: Str,
  why: Str,
) -> Mark {
  var references = Set<Text>()
  for question in about {
    references.extend(question.references)
    if question.id is some(id) { _ = references.add(id) }
  }

  Mark {
    key: message.key_of_file(unique_name(), 0),
    kind,
    made: Clock.now(),
    action: Action {
      author,
      place: ledger.next_place(),
      about: about.map(question => question.key),
      follows: conversation.messages.last()?.key,
      why,
    },
    references: references.keys(),
    address: about.first()?.address else "",
    subject: about.first()?.subject else "",
  }
}
