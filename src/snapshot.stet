// All the mail and all the drafts at one moment, sorted into conversations.
import ./conversation { Conversation }
import ./ledger { Draft }
import ./message { Message }
import ./refusal { refuse }
import ./threads

pub data Snapshot { messages: List<Message>, drafts: List<Draft>, open_drafts: Set<Int> }

spec fn shares_a_name(a: [Text], b: [Text]) -> Bool {
  any name in a { b.has(name) }
}

// One of these names is also a name of one of the conversation's messages or drafts.
pub spec fn touches(links: [Text], conversation: Conversation) -> Bool {
  (any message in conversation.messages { shares_a_name(links, message.links()) })
    or any draft in conversation.drafts { shares_a_name(links, draft.links) }
}

// No message or draft that touches the conversation is left out of it, and nor is any claim.
pub spec fn Snapshot.is_whole(self, conversation: Conversation) -> Bool {
  identical(conversation.open_drafts, @open_drafts)
    and (every message in @messages {
      if touches(message.links(), conversation) { conversation.messages.has(message) }
    })
    and every draft in @drafts {
      if touches(draft.links, conversation) { conversation.drafts.has(draft) }
    }
}

// Returns a label for each message, and then for each draft.
fn Snapshot.labels(self) -> List<Size> {
  claim @keeps_together(result)

  threads.label(@messages.map(message => message.links()) + @drafts.map(draft => draft.links))
}

// Messages and drafts that share a name have the same label.
spec fn Snapshot.keeps_together(self, labels: [Size]) -> Bool {
  first_draft = @messages.size
  labels.size == @messages.size + @drafts.size
    and (every a in 0..@messages.size, b in 0..@messages.size {
      if shares_a_name(@messages[a].links(), @messages[b].links()) { labels[a] == labels[b] }
    })
    and (every m in 0..@messages.size, d in 0..@drafts.size {
      if shares_a_name(@messages[m].links(), @drafts[d].links) {
        labels[m] == labels[first_draft + d]
      }
    })
    and every a in 0..@drafts.size, b in 0..@drafts.size {
      if shares_a_name(@drafts[a].links, @drafts[b].links) {
        labels[first_draft + a] == labels[first_draft + b]
      }
    }
}

// The group has just those of the first `count` items whose label is `own`.
spec fn is_group<T: Exact>(group: [T], items: [T], labels: [Size], own: Size, count: Int) -> Bool {
  count <= items.size
    and count <= labels.size
    and (every at in 0..count {
      if labels[at] == own { group.has(items[at]) }
    })
    and every member in group {
      any at in 0..count { items[at] == member and labels[at] == own }
    }
}

proof fn a_group_is_whole(
  snapshot: Snapshot,
  labels: [Size],
  own: Size,
  conversation: Conversation,
) {
  require snapshot.keeps_together(labels), identical(conversation.open_drafts, snapshot.open_drafts)
  require is_group(conversation.messages, snapshot.messages, labels, own, snapshot.messages.size)
  require is_group(
    conversation.drafts,
    snapshot.drafts,
    labels[snapshot.messages.size..],
    own,
    snapshot.drafts.size,
  )
  claim snapshot.is_whole(conversation)
}

// Returns every conversation, in the order that they began.
pub fn Snapshot.conversations(self) -> List<Conversation> {
  claim every conversation in result { @is_whole(conversation) }
  claim every message in @messages {
    any conversation in result { conversation.messages.has(message) }
  }

  claim every draft in @drafts {
    any conversation in result { conversation.drafts.has(draft) }
  }

  labels = @labels()
  draft_labels = labels[@messages.size..]
  empty = Conversation { messages: [], drafts: [], open_drafts: @open_drafts }
  var by_label = Map<Size, Conversation>()
  for at, message in @messages {
    invariant every done in 0..at { by_label.has(labels[done]) }
    invariant every own, group in by_label {
      is_group(group.messages, @messages, labels, own, at)
        and group.drafts.is_empty()
        and identical(group.open_drafts, @open_drafts)
    }

    by_label.get_or_insert(labels[at], empty).messages.push(message)
  }

  for at, draft in @drafts {
    invariant every done in 0..@messages.size { by_label.has(labels[done]) }
    invariant every done in 0..at { by_label.has(draft_labels[done]) }
    invariant every own, group in by_label {
      is_group(group.messages, @messages, labels, own, @messages.size)
        and is_group(group.drafts, @drafts, draft_labels, own, at)
        and identical(group.open_drafts, @open_drafts)
    }

    by_label.get_or_insert(draft_labels[at], empty).drafts.push(draft)
  }

  prove every own, group in by_label { @is_whole(group) } by {
    a_group_is_whole(self, labels, own, group)
  }

  by_label.values()
}

pub fn Snapshot.conversation_of_draft(self, index: Size) -> Conversation {
  require index < @drafts.size
  claim result.drafts.has(@drafts[index]) and @is_whole(result)

  labels = @labels()
  draft_labels = labels[@messages.size..]
  own = draft_labels[index]
  var messages = List<Message>(), drafts = List<Draft>()
  for at, message in @messages {
    invariant is_group(messages, @messages, labels, own, at)

    if labels[at] == own { messages.push(message) }
  }

  for at, draft in @drafts {
    invariant is_group(drafts, @drafts, draft_labels, own, at)

    if draft_labels[at] == own { drafts.push(draft) }
  }

  Conversation { messages, drafts, open_drafts: @open_drafts }
}

// Returns the conversation that has a message whose key begins with `handle`.
pub fn Snapshot.find(self, handle: Str) -> Conversation {
  claim if succeeds {
    @is_whole(result) and result.messages.any(message => message.key.starts_with(handle))
  }

  if handle.is_empty() { fail refuse("give a conversation's ID, as list prints it") }
  var found = @conversations()
  found.retain(
    conversation => conversation.messages.any(message => message.key.starts_with(handle))
  )
  if found.size > 1 {
    keys = @messages.map(message => message.key).filter(key => key.starts_with(handle))
    fail refuse("{handle} could be any of these: {keys.join(" ")}")
  }

  found.pop() else fail refuse("there's no conversation {handle}")
}
