type Word = a | b | ab
type Words = List<Word> where it.size <= 40
type Texts = List<Words> where 1 <= it.size <= 4

fn spaced(words: [Word]) -> Text { " {words.map(word => "{word.name} ").join("")}" }

test "a run is found just if a text has it, and at a place where it ends" (texts: Texts) {
  var index = WordIndex.new()
  for words in texts { index.add(spaced(words)) }

  // These are the runs that are there, and those across two texts, each with any word after it.
  all = texts.flat_map(words => words)
  for start in 0..=all.size {
    for end in start..=min(start + 12, all.size) {
      for next in Word.all {
        run = spaced(all[start..end] + [next])
        found = index.find(run)
        expect (found is not none) == texts.any(words => spaced(words).contains(run))
        if found is some(place) { expect spaced(texts[place.text])[..place.end].ends_with(run) }
      }
    }
  }
}
