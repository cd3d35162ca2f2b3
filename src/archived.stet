// Archived mail, which is any that has been moved out of the folder.
//
// Conversations are worked out afresh from the files that are there. So archiving a message while
// it's being answered could split its conversation, leave the reply with no references, and leave
// the message waiting once it's moved back. Three things prevent that:
//
// 1. A job remembers its conversation's links, and a draft its customer's latest message too.
//    That's saved with its claim, and again before its author is shown more (`remember`). The links
//    hold the conversation together, and the message gives a reply its references (`latest_known`).
// 2. A reply or a close ends the wait of all that its author was shown under this claim, as if none
//    of that had been moved (`put_back`). What was shown isn't saved, so a resumed draft doesn't
//    answer mail that was archived earlier.
// 3. The job then leaves the ledger, so the reply or the close takes over its links
//    (`links_to_hand_on`).
import ./conversation { Conversation, no_customer_mail_answers }
import ./ledger { Draft, Job }
import ./message { Message, sort_by_time }

// Returns the job with what it needs to keep this conversation, whatever is archived.
pub fn remember(conversation: Conversation, job: Job) -> Job {
  question = if job.kind is :draft { latest_known(conversation, job) } else { none }
  Job { ..job, links: conversation.links(), question }
}

// Returns the latest message of the draft's customer, even if that has been archived.
pub fn latest_known(conversation: Conversation, draft: Draft) -> Message? {
  put_back(conversation, remembered_mail(draft)).latest_from(draft.to)
}

// An older version saved only links. If those name a single message, they're its key, its ID and
// its references.
pub fn remembered_mail(draft: Draft) -> List<Message> {
  if draft.question is some(question) { return [question] }

  ids = draft.links.filter_map(name => "{try name.strip_prefix("<")?.strip_suffix(">")}")
  if ids.is_empty() or ids.size != draft.links.size - 1 { return [] }
  [
    Message {
      key: draft.links[0],
      kind: :customer,
      arrived: Moment.epoch(),
      id: ids[0],
      references: ids[1..],
      address: draft.to,
      subject: draft.subject,
    },
  ]
}

// Returns the conversation as it would be if none of these customers' messages had been archived.
pub fn put_back(conversation: Conversation, known: [Message]) -> Conversation {
  claim every message in conversation.messages { result.messages.has(message) }
  claim every message in result.messages {
    conversation.messages.has(message) or (known.has(message) and message.kind is :customer)
  }

  claim every message in known {
    if message.kind is :customer { result.messages.any(same => same.key == message.key) }
  }

  claim every message in conversation.waiting() { result.waiting().has(message) }

  present = Set.of(conversation.messages.map(message => message.key))
  missing = known.filter(message => message.kind is :customer and not present.has(message.key))
  var messages = conversation.messages + missing
  sort_by_time(edit messages)
  whole = Conversation { ..conversation, messages }
  proof no_customer_mail_answers(conversation, whole)
  whole
}

// Each of the conversation's links is one of these, or is a message's, so none goes with its jobs.
pub spec fn loses_no_link(conversation: Conversation, handed_on: [Text]) -> Bool {
  every name in conversation.links() {
    handed_on.has(name) or conversation.messages.any(message => message.links().has(name))
  }
}

// Returns the links that a reply or a close has to take over. They're needed only if mail has been
// archived, and saving them every time would swell the ledger.
pub fn links_to_hand_on(conversation: Conversation) -> List<Text> {
  claim loses_no_link(conversation, result)

  all = conversation.links()
  without_jobs = Conversation { ..conversation, jobs: [] }.links()
  if Set.of(without_jobs).has_all(Set.of(all)) { [] } else { all }
}
