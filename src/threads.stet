// Sorts things into conversations by the names that they have in common, such as message IDs.
import graph

// Returns a label for each item, given the names that each one has. Two items get the same label
// if a chain of shared names leads from one to the other.
pub fn label(names: [List<Text>]) -> List<Size> {
  claim result.size == names.size

  // Items that share a name are never split up.
  claim every a in 0..names.size, b in 0..names.size {
    every name in names[a] {
      if names[b].has(name) { result[a] == result[b] }
    }
  }

  var groups = graph.UnionFind.new(), first_with = Map<Text, Size>()
  for item, own_names in names {
    for at, name in own_names {
      invariant every done in 0..item { is_filed(groups, first_with, done, names[done]) }
      invariant is_filed(groups, first_with, item, own_names[..at])

      if first_with.get(name) is some(first) {
        _ = groups.union(first, item)
      } else {
        first_with[name] = item
      }
    }
  }

  groups.labels(names.size)
}

// The item is in the same group as the first item that had each of these names.
spec fn is_filed(
  groups: graph.UnionFind,
  first_with: Map<Text, Size>,
  item: Int,
  names: [Text],
) -> Bool {
  every name in names {
    first_with.get(name) is some(first)
      and groups.smallest_in_set(first) == groups.smallest_in_set(item)
  }
}
