// Folds the quotes that only repeat earlier mail. A line that begins with > may also be forwarded
// mail, a pasted log or an answer that was typed inside a quote, and those have to be read.
import unicode
import ./word_index { WordIndex }

const min_quote_lines = 3

// The mail of one conversation that has been printed so far.
pub type EarlierMail {
  pub readonly wordings: List<Text> = [],
  size: Int = 0,      // of all the wordings, in bytes
  searched: Int = 0,  // the bytes that have been searched with no index
  index: WordIndex = WordIndex.new(),
}

pub fn EarlierMail.new() -> EarlierMail {
  claim result.wordings.is_empty()

  EarlierMail {}
}

pub fn EarlierMail.add(edit self, lines: [Text]) {
  claim @wordings == old @wordings + [wording(lines)]

  words = wording(lines)
  @size += words.size
  @wordings.push(words)
}

// These lines are a quote, all of whose words are one passage of one earlier message.
pub spec fn is_repeat(run: [Text], earlier: [Text]) -> Bool {
  run.size >= 3
    and (every line in run { line.starts_with(">") })
    and any words in earlier { words.contains(wording(run)) }
}

// Returns a message's lines, with one line in place of each quote of the earlier mail.
pub fn EarlierMail.fold(edit self, lines: [Text]) -> List<Text> {
  // Nothing new is ever hidden.
  claim every line in lines {
    result.has(line) or any run in runs(lines) { run.has(line) and is_repeat(run, @wordings) }
  }

  claim @wordings == old @wordings

  var folded = List<Text>()
  all = runs(lines)
  for at, run in all {
    invariant every done in all[..at] {
      is_repeat(done, @wordings) or every line in done { folded.has(line) }
    }

    if is_quote(run) and @has(wording(run)) {
      folded.push("[{run.size} quoted lines]")
    } else {
      folded.extend(run)
    }
  }

  folded
}

// Splits the lines wherever one begins with > and its neighbor doesn't.
pub fn runs(lines: [Text]) -> List<[Text]> {
  claim result.flat_map(run => run) == lines
  claim every line in lines {
    any run in result { run.has(line) }
  }

  lines.chunks_by(line => line.starts_with(">"))
}

fn is_quote(run: [Text]) -> Bool {
  run.size >= min_quote_lines and run.all(line => line.starts_with(">"))
}

// Indexing the mail takes about as long as searching all of it this many times.
const searches_per_index = 100

// A quote is usually of the last message, where a plain search finds it at once. The index takes
// much more memory, and is for mail with so many quotes that such searches would take minutes.
fn EarlierMail.has(edit self, passage: Str) -> Bool {
  claim if result {
    any words in @wordings { words.contains(passage) }
  }

  claim @wordings == old @wordings

  if @searched > searches_per_index * @size { return @has_by_index(passage) }
  for earlier in reverse @wordings {
    @searched += earlier.size
    if earlier.contains(passage) { return true }
  }

  false
}

fn EarlierMail.has_by_index(edit self, passage: Str) -> Bool {
  claim if result {
    any words in @wordings { words.contains(passage) }
  }

  claim @wordings == old @wordings

  for earlier in @wordings[@index.text_count..] { @index.add(earlier) }
  place = @index.find(passage) else return false

  // The index isn't proved, so nothing is hidden on its word alone.
  words = @wordings[place.text]
  is_there = words.bytes[..place.end].ends_with(passage)
  prove if is_there { appears_at(words, passage, place.end - passage.size) }
  is_there
}

// Returns what stays the same when lines are quoted and wrapped afresh: their words, with one space
// before and after each. Wrapping can move a > to or from the start of a line, so each is a gap.
fn wording(lines: [Text]) -> Text {
  var words = " "
  for line in lines {
    for c in line[line.skip(0, margin)..].chars {
      if c == '>' or c.is_space() {
        end_word(edit words)
      } else if needs_no_spaces(c) {
        end_word(edit words)
        words.push_char(c)
        end_word(edit words)
      } else {
        words.push_char(c)
        if c is '-' | '/' { end_word(edit words) }
      }
    }

    end_word(edit words)
  }

  words
}

const margin = ascii_set("> ")

fn end_word(edit words: Text) {
  if not words.ends_with(" ") { words.push(' ') }
}

// A line may be wrapped on either side of such a character.
fn needs_no_spaces(c: Char) -> Bool {
  Int(c) >= 0x80
    and (unicode.char_width(c) == 2 or unicode.script(c) is :thai | :lao | :khmer | :myanmar)
}
