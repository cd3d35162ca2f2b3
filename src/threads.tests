test "a later item joins two earlier groups" {
  expect label([["a"], ["b"], ["c"]]) == [0, 1, 2]
  expect label([["a"], ["b"], ["c"], ["c", "a"]]) == [0, 1, 0, 0]
}

test "items with no names stay apart" { expect label([[], []]) == [0, 1] }

type Name = a | b | c | d | e | f | g | h
type Items = List<(Name, Name)> where it.size <= 8

// Returns whether a chain of shared names leads from one item to the other.
fn is_connected(names: [List<Text>], start: Size, end: Size) -> Bool {
  var reached = Set.of(names[start])
  for _ in names {
    for own_names in names {
      if own_names.any(name => reached.has(name)) { reached.extend(own_names) }
    }
  }

  names[end].any(name => reached.has(name))
}

test "items have the same label just when they're connected" (items: Items) {
  var names = List<List<Text>>()
  for (first, second) in items { names.push([first.name, second.name]) }
  labels = label(names)
  for a in 0..names.size {
    for b in 0..names.size { expect (labels[a] == labels[b]) == is_connected(names, a, b) }
  }
}
