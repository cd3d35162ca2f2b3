fn lines_in(text: Str) -> List<Text> { text.lines().map(line => "{line}") }

// Returns what's printed of a message that follows the earlier ones.
fn folded(earlier: [Str], text: Str) -> Text {
  var mail = EarlierMail.new()
  for message in earlier { mail.add(lines_in(message)) }
  mail.fold(lines_in(text)).join("\n")
}

const offer = "Hello Cy,\n\nWe can't refund $10.50 now.\nDo you want a voucher? Say yes or no.\nAnn"

test "a quote is three or more lines in a row that begin with >" {
  expect folded([offer], "Ann wrote:\n> Hello Cy,\n>\n>> We can't\nWhy?")
    == "Ann wrote:\n[3 quoted lines]\nWhy?"
  text = each(
    "> Hello Cy,\n> We can't",
    "> Hello\n> Cy,\n\n> We\n> can't",
    "> Hello\n> Cy,\n > We\n> can't",
    "Hello\nCy,\nWe\ncan't",
  )
  expect folded([offer], text) == text
}

test "a quote that says anything new is printed whole, even in words that have been used" {
  text = each(
    "> Dear Cy,\n> Your bank has\n> frozen your card.",
    "> We can't refund $10.50 now.\n> Cancel it, then!\n> Do you want a voucher?",
    "> We can't refund $10.50 now.\n> Do you want a voucher?\n> yes",
    "> Do you want a voucher?\n> We can't refund $10.50 now.\n> Ann",
    "> Hello Cy,\n>\n> We refund $10.50 now.",
    "> Hello Cy,\n>\n> We can",
    "> We can't\n> refund\n> $10",
    "> 50 now.\n> Do you\n> want",
    "> We can't\n> refund\n> $10.50 NOW.",
    "> Do you\n> want avoucher?\n> Say",
    "> Say yes or no.\n> Ann\n> Hello Cy,",
  )
  expect folded([offer, offer], text) == text
}

test "a message isn't earlier than itself" {
  text = each("{offer}\n> Hello\n> Cy,\n> We", "> a\n> b\n> c\n\n> a\n> b\n> c")
  expect folded(["Hi"], text) == text
}

test "a quote with no words is folded once there's earlier mail" {
  expect folded([], ">\n>>\n> ") == ">\n>>\n> "
  expect folded(["Hi"], ">\n>>\n> ") == "[3 quoted lines]"
}

test "a quote is folded however its lines were wrapped" {
  (earlier, quote) = each(
    ("One two three four", ">One\t two \n> three\u{a0}\n>   four"),
    ("> > One two three\n> > four", "> > > One two\n> three\n> > > four"),
    ("> One two\n> three four", "> > One\n> two > three\n> four"),
    ("Cy <cy@a.test> wrote: Hi", "> Cy <cy@a.test\n> > wrote:\n> Hi"),
    ("A well-known a.test/help/refunds", "> A well-\n> known a.test/help/\n> refunds"),
    ("返金は五日ほど\nかかります。", "> 返金は五\n> 日ほどかかり\n> ます。"),
    ("ขอบคุณมากครับ", "> ขอบคุณ\n> มาก\n> ครับ"),
  )
  expect folded(["Hi", earlier, "Bye"], quote) == "[3 quoted lines]"
}

test "the index is made only once there have been many searches, and it gives the same answers" {
  var mail = EarlierMail.new()
  mail.add(lines_in(offer))
  quotes = "> We can't\n> refund\n> $10.50\n\n>\n>\n>\n\n> We can't\n> refund\n> $10"
  for round in 0..searches_per_index {
    expect mail.fold(lines_in(quotes)).join("\n")
      == "[3 quoted lines]\n\n[3 quoted lines]\n\n> We can't\n> refund\n> $10"
    if round == 0 { expect mail.index.text_count == 0 }
  }

  expect mail.index.text_count == 1
}

// There are few words, and one is the start of another, so that near misses are common.
type Word = a | b | ab
type Words = List<Word> where it.size <= 3
type Margin = bare | quoted | deeper
type Letter = List<(Margin, Words)> where it.size <= 10
type Thread = List<Letter> where it.size <= 6

fn written(letter: Letter) -> List<Text> {
  letter.map(((start, words)) => {
    prefix: Str = match start {
      :bare => ""
      :quoted => ">"
      :deeper => "> > "
    }

    "{prefix}{words.map(word => "{word.name}").join(" ")}"
  })
}

fn words_of(lines: [(Margin, Words)]) -> List<Word> { lines.flat_map(((_, words)) => words) }

fn model_has(earlier: [Letter], passage: [Word]) -> Bool {
  for letter in earlier {
    words = words_of(letter)
    for start in 0..=words.size {
      if words[start..].first_items(passage.size) == passage { return true }
    }
  }

  false
}

fn model_fold(earlier: [Letter], letter: Letter) -> List<Text> {
  var printed = List<Text>(), at = 0
  while at < letter.size {
    var end = at
    while end < letter.size and letter[end].0 is not :bare { end += 1 }
    if end - at >= 3 and model_has(earlier, words_of(letter[at..end])) {
      printed.push("[{end - at} quoted lines]")
    } else {
      end = max(end, at + 1)
      printed.extend(written(letter)[at..end])
    }

    at = end
  }

  printed
}

test "a thread is folded as a simple model folds it, with the index or without" (
  thread: Thread,
  indexed_from: u8,
) {
  var mail = EarlierMail.new()
  for at, letter in thread {
    if at > indexed_from % 6 { mail.searched = searches_per_index * mail.size + 1 }
    expect mail.fold(written(letter)) == model_fold(thread[..at], letter)
    mail.add(written(letter))
  }
}
