// All the mail and all the drafts at one moment, sorted into conversations.
import ./conversation { Conversation }
import ./ledger { Draft }
import ./message { Message }
import ./refusal { refuse }
import ./threads

pub data Snapshot { messages: List<Message>, drafts: List<Draft>, open_drafts: Set<Int> }

// Returns a label for each message, and then for each draft.
fn Snapshot.labels(self) -> List<Size> {
  claim result.size == @messages.size + @drafts.size
  claim every a in 0..@messages.size, b in 0..@messages.size {
    if shares_a_name(@messages[a].links(), @messages[b].links()) { result[a] == result[b] }
  }

  claim every m in 0..@messages.size, d in 0..@drafts.size {
    if shares_a_name(@messages[m].links(), @drafts[d].links) {
      result[m] == result[@messages.size + d]
    }
  }

  threads.label(@messages.map(message => message.links()) + @drafts.map(draft => draft.links))
}

// Returns every conversation, in the order that they began.
pub fn Snapshot.conversations(self) -> List<Conversation> {
  labels = @labels()
  empty = Conversation { messages: [], drafts: [], open_drafts: @open_drafts }
  var by_label = Map<Size, Conversation>()
  for at, message in @messages {
    by_label.get_or_insert(labels[at], empty).messages.push(message)
  }

  for at, draft in @drafts {
    by_label.get_or_insert(labels[@messages.size + at], empty).drafts.push(draft)
  }

  by_label.values()
}

spec fn shares_a_name(a: [Text], b: [Text]) -> Bool {
  any name in a { b.has(name) }
}

pub fn Snapshot.conversation_of_draft(self, index: Size) -> Conversation {
  require index < @drafts.size

  // No message is left out that shares a name with the draft, or with one that's included.
  claim every message in @messages {
    if shares_a_name(message.links(), @drafts[index].links) { result.messages.has(message) }
  }

  claim every message in @messages, included in result.messages {
    if shares_a_name(message.links(), included.links()) { result.messages.has(message) }
  }

  // Nor is another founder's draft for one of those messages.
  claim every draft in @drafts, included in result.messages {
    if shares_a_name(included.links(), draft.links) { result.drafts.has(draft) }
  }

  labels = @labels()
  own = labels[@messages.size + index]
  var messages = List<Message>(), drafts = List<Draft>()
  for at, message in @messages {
    invariant every done in 0..at {
      if labels[done] == own { messages.has(@messages[done]) }
    }

    invariant every included in messages {
      any done in 0..at { @messages[done] == included and labels[done] == own }
    }

    if labels[at] == own { messages.push(message) }
  }

  for at, draft in @drafts {
    if labels[@messages.size + at] == own { drafts.push(draft) }
  }

  Conversation { messages, drafts, open_drafts: @open_drafts }
}

// Returns the conversation that has a message whose key begins with `handle`.
pub fn Snapshot.find(self, handle: Str) -> Conversation {
  if handle.is_empty() { fail refuse("give a conversation's ID, as list prints it") }
  var found = @conversations()
  found.retain(
    conversation => conversation.messages.any(message => message.key.starts_with(handle))
  )
  if found.size > 1 {
    keys = @messages.map(message => message.key).filter(key => key.starts_with(handle))
    fail refuse("{handle} could be any of these: {keys.join(" ")}")
  }

  found.pop() else fail refuse("there's no conversation {handle}")
}
