type Name = a | b | c | d | e | f
data Item { is_draft: Bool, first: Name, second: Name }
type Items = List<Item> where it.size <= 8

// A message's key is its place among the items, and so is a draft's number.
fn snapshot_of(items: Items) -> Snapshot {
  var snapshot = Snapshot { messages: [], jobs: [], open_jobs: Set() }
  for at, item in items {
    if item.is_draft {
      links: List<Text> = ["<{item.first.name}>", "<{item.second.name}>"]
      snapshot.jobs.push(Job {
        number: at,
        author: "ann",
        to: "",
        subject: "",
        links,
        turn: at,
        lost_to: none,
      })
    } else {
      snapshot.messages.push(Message {
        key: "{at}",
        kind: :customer,
        arrived: Moment.epoch(),
        id: item.first.name,
        references: [item.second.name],
        address: "",
        subject: "",
      })
    }
  }

  snapshot
}

fn places_in(conversation: Conversation) -> List<Int> {
  messages = conversation.messages.filter_map(message => message.key.to_int())
  (messages + conversation.jobs.map(draft => draft.number)).sorted()
}

// Returns the places of the items that a chain of shared names leads to from this one.
fn reached_from(start: Item, items: Items) -> List<Int> {
  var names = Set.of([start.first, start.second]), places = Set<Int>()
  for _ in items {
    for at, item in items {
      if names.has(item.first) or names.has(item.second) {
        names.extend([item.first, item.second])
        _ = places.add(at)
      }
    }
  }

  places.keys().sorted()
}

test "list, reply and the last check all find the same conversation, and no more" (items: Items) {
  snapshot = snapshot_of(items)
  listed = snapshot.conversations().map(conversation => places_in(conversation))
  expect listed.sum(places => places.size) == items.size
  for at, item in items {
    found = if snapshot.jobs.find_where(draft => draft.number == at) is some(index) {
      snapshot.conversation_of_job(index)
    } else {
      snapshot.find("{at}")
    }

    expect places_in(found) == reached_from(item, items) and listed.has(places_in(found))
  }
}

test "an empty ID finds nothing, even if there's only one conversation" {
  snapshot = snapshot_of([Item { is_draft: false, first: :a, second: :a }])
  expect snapshot.find("") fails refuse("give a conversation's ID, as list prints it")
}
