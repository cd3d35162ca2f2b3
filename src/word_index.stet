// Finds a run of words in any number of texts, in a time that depends only on the run's length.
//
// It's a suffix automaton. Reading a run from the root leads to a state just if some text has that
// run, and runs that end in all the same places share their state.

type WordId = Int
type StateId = Int

// Where a run of words ends, with the space after it: in which text, and after how many bytes.
pub data Place { text: Int, end: Int }

type State {
  length: Int,       // of its longest run, in words
  suffix: StateId?,  // the state of that run's longest suffix that's found in more places
  place: Place,
  edges: Edges = :empty,
}

// Most states have one edge, and a Map for each would take several times the memory.
type Edges = empty | one(WordId, StateId) | many(Box<Map<WordId, StateId>>)

fn Edges.get(self, word: WordId) -> StateId? {
  match self {
    :empty => none
    :one(only, target) => if only == word { target } else { none }
    :many(targets) => targets.value.get(word)
  }
}

fn Edges.put(edit self, word: WordId, target: StateId) {
  match edit self {
    :many(targets) => targets.value[word] = target
    :one(other, its_target) if other != word =>
      self = :many(Box.of(Map.of_pairs([(other, its_target), (word, target)])))
    else => self = :one(word, target)
  }
}

const root = 0

pub type WordIndex {
  pub readonly text_count: Int = 0,
  ids: Map<Text, WordId> = Map(),
  states: List<State> = [State { length: 0, suffix: none, place: Place { text: 0, end: 1 } }],
  last: StateId = root,
}

pub fn WordIndex.new() -> WordIndex { WordIndex {} }

// The text has one space before and after each word. So splitting it gives an empty word at each
// end, which keeps any run from reaching across two texts.
pub fn WordIndex.add(edit self, text: Str) {
  var end = 0
  for word in text.split(' ') {
    end += word.size + 1
    next_id = @ids.size
    @add_word(@ids.get_or_insert(word, next_id), Place { text: @text_count, end })
  }

  @text_count += 1
}

fn WordIndex.add_word(edit self, word: WordId, place: Place) {
  added = @states.size
  @states.push(State { length: @states[@last].length + 1, suffix: root, place })
  var before: StateId? = replace(edit @last, added)
  while before is some(at) {
    if @states[at].edges.get(word) is some(known) {
      @states[added].suffix = @split(at, word, known)
      return
    }

    @states[at].edges.put(word, added)
    before = @states[at].suffix
  }
}

// The edge for `word` leads from `from` to `shared`. Returns a state for just the runs there that
// have now been found in one more place.
fn WordIndex.split(edit self, from: StateId, word: WordId, shared: StateId) -> StateId {
  length = @states[from].length + 1
  if @states[shared].length == length { return shared }

  shorter = @states.size
  @states.push(State { ..@states[shared], length })
  @states[shared].suffix = shorter
  var before: StateId? = from
  while before is some(at) and @states[at].edges.get(word) == shared {
    @states[at].edges.put(word, shorter)
    before = @states[at].suffix
  }

  shorter
}

// Returns one of the places that have this run.
pub fn WordIndex.find(self, run: Str) -> Place? {
  var at: StateId = root
  for word in run.words() { at = try @states[at].edges.get(try @ids.get(word)) }
  @states[at].place
}
