// Closing and reopening, which change who is waiting without sending anything.
part of folder

// What a close keeps locked while it asks. It's empty, and is there only while the ledger has the
// close's claim, so whatever a crash leaves is found and removed by the next command.
fn Folder.closing_folder(self, number: Int) -> Path { "{@top}/one-reply/closing-{number}" }

pub fn Folder.start_close(edit self, handle: Str, author: Str) -> Claim {
  claim if succeeds {
    result.conversation.messages.any(message => message.key.starts_with(handle))
      and result.job.kind is :close
      and result.is_recorded()
  }

  locked = @lock_and_refresh()
  ledger = @load_and_recover(locked)
  conversation = @snapshot(locked, ledger).find(handle)
  conversation.check_free()
  question =
    conversation.waiting().first() else fail refuse("nobody in this conversation is waiting")
  close = Job(:close, @free_number(ledger), author, question)
  job = take_turn(locked, ledger, conversation, close)
  io.make_folders(@closing_folder(job.number))  // Any sooner, and a crash could leave it for good.
  Claim { job, conversation, lock: @lock_job(locked, job) }
}

pub fn Folder.try_to_close(edit self, held: Claim, why: Str, seen: Seen) -> Attempt {
  // It's the claim that's held which is judged, by the whole ledger and by what its author saw.
  claim before Folder.judge(_, _, judged, at, shown) {
    last Folder.load_and_recover returned saved
      and judged == saved
      and at < judged.jobs.size
      and judged.jobs[at].number == held.job.number
      and identical(shown, seen)
  }

  // A close is made only once that's clear, and it names only messages that its author was shown.
  claim before Ledger.record_close(saved, mark, number, rivals) {
    last Folder.judge returned attempt
      and attempt.verdict is :clear
      and mark.kind is :close
      and mark.action.place == saved.next_place()
      and mark.action.about.all(key => seen.keys.has(key))
      and attempt.conversation.waiting().all(message => mark.action.about.has(message.key))
      and number == held.job.number
      and rivals == attempt.conversation.rivals_of(number)
  }

  // The founder is told that it's closed only if that was saved.
  claim if succeeds and result.verdict is :clear {
    last new_mark returned mark and last save(_, saved) returned _ and saved.marks.has(mark)
  }

  // Otherwise they're shown the conversation, so the saved claim has all of it by then.
  claim if succeeds and result.verdict is not :clear {
    has_saved_claim(held.job.number, result.conversation)
  }

  locked = lock(@top)
  var ledger = @load_and_recover(locked)
  attempt = @check(locked, edit ledger, held, seen)
  if attempt.verdict is not :clear { return attempt }

  (number, conversation) = (held.job.number, attempt.conversation)
  waiting = archived.put_back(conversation, seen.messages).waiting()
  mark = new_mark(:close, ledger, conversation, waiting, held.job.author, why)
  io.remove(@closing_folder(number))
  ledger.record_close(mark, number, conversation.rivals_of(number))
  save(locked, ledger)
  attempt
}

pub fn Folder.give_up_close(self, held: Claim) {
  locked = lock(@top)
  var ledger = @load_and_recover(locked)
  @drop_close(locked, edit ledger, held.job.number)
}

// Drops each close whose program has ended without an answer.
fn Folder.drop_dead_closes(self, locked: FolderLock, edit ledger: Ledger) {
  for close in ledger.jobs.filter(job => job.kind is :close) {
    if not @is_open(locked, close) { @drop_close(locked, edit ledger, close.number) }
  }
}

fn Folder.drop_close(self, locked: FolderLock, edit ledger: Ledger, number: Int) {
  io.remove(@closing_folder(number))
  ledger.drop_close(number)
  save(locked, ledger)
}

// Makes one customer's latest message waiting again, and returns that message.
pub fn Folder.reopen(edit self, handle: Str, to: Str?, author: Str, why: Str) -> Message {
  // It's made only in a whole conversation, the one that was asked for, that nobody holds.
  claim before new_mark(_, saved, conversation) {
    last Folder.snapshot(_, _, saved) returned now
      and now.is_whole(conversation)
      and conversation.messages.any(message => message.key.starts_with(handle))
      and conversation.holder() is none
  }

  // All that changes is one new mark, which names this message and comes after every other action.
  claim if succeeds {
    last Folder.load_and_recover returned before
      and last new_mark returned mark
      and last save(_, saved) returned _
      and saved == Ledger { ..before, marks: before.marks + [mark] }
      and mark.kind is :reopen
      and mark.action.about == [result.key]
      and Conversation.message_to_reopen returned result
      and mark.action.place == before.next_place()
  }

  locked = @lock_and_refresh()
  var ledger = @load_and_recover(locked)
  conversation = @snapshot(locked, ledger).find(handle)
  conversation.check_free()
  question = conversation.message_to_reopen(to)
  ledger.marks.push(new_mark(:reopen, ledger, conversation, [question], author, why))
  save(locked, ledger)
  question
}

fn new_mark(
  kind: MarkKind,
  ledger: Ledger,
  conversation: Conversation,
  about: [Message],
  author: Str,
  why: Str,
) -> Mark {
  claim result.kind == kind and result.action.place == ledger.next_place()
  claim result.action.about == about.map(question => question.key)

  // It doesn't lose touch with any mail that was moved out under a claim.
  claim archived.loses_no_link(conversation, result.action.links)

  var references = Set<Text>()
  for question in about {
    references.extend(question.references)
    if question.id is some(id) { _ = references.add(id) }
  }

  Mark {
    key: message.key_of_file(unique_name(), 0),
    kind,
    made: Clock.now(),
    action: Action {
      author,
      place: ledger.next_place(),
      about: about.map(question => question.key),
      follows: conversation.messages.last()?.key,
      why,
      links: archived.links_to_hand_on(conversation),
    },
    references: references.keys(),
    address: about.first()?.address else "",
    subject: about.first()?.subject else "",
  }
}
