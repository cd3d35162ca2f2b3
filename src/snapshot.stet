// All the mail and all the drafts at one moment, sorted into conversations.
import ./conversation { Conversation }
import ./ledger { Draft }
import ./message { Message }
import ./threads

pub data Snapshot { messages: List<Message>, drafts: List<Draft>, open_drafts: Set<Int> }

// Returns a label for each message, and then for each draft.
fn Snapshot.labels(self) -> List<Size> {
  threads.label(@messages.map(message => message.links()) + @drafts.map(draft => draft.links))
}

// Returns every conversation, in the order that they began.
pub fn Snapshot.conversations(self) -> List<Conversation> {
  labels = @labels()
  empty = Conversation { messages: [], drafts: [], open_drafts: @open_drafts }
  var by_label = Map<Size, Conversation>()
  for at, message in @messages {
    by_label.get_or_insert(labels[at], empty).messages.push(message)
  }

  for at, draft in @drafts {
    by_label.get_or_insert(labels[@messages.size + at], empty).drafts.push(draft)
  }

  by_label.values()
}
