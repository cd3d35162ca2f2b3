fn lines(contents: [u8], path: Str) -> List<Text> { of(contents, path).lines }

test "text is decoded, and attachments are named" {
  contents = """
    From: Cy <cy@a.test>
    Received: by a relay
    Content-Type: multipart/mixed; boundary=x

    --x
    Content-Type: text/plain; charset=iso-8859-1
    Content-Transfer-Encoding: quoted-printable

    Caf=E9
    --x
    Content-Type: image/png; name=error.png

    PNG
    --x--
    """
  expect lines(contents, "new/1")
    == ["From: Cy <cy@a.test>", "", "Café", "[attachment error.png, image/png, in new/1]"]
}

test "HTML is shown as its text" {
  source =
    `<style>p {}</style><p>It <b>fails</b> &amp; <a href="https://a.test">here</a></p>Why?<br>Cy`
  expect lines("Content-Type: text/html\n\n{source}", "new/1")
    == ["", "It fails & here <https://a.test>", "Why?", "Cy"]
}

test "no words of a malformed message are hidden" {
  contents = each(
    "Content-Type: multipart/mixed; boundary=x\n\nCancel my order",
    "Content-Type: multipart/mixed; boundary=x\n\n--x\n\nHi\n--x--\n--x\n\nCancel my order\n--x--\n",
    "Cancel my order",
  )
  expect lines(contents, "new/1").has("Cancel my order")
}

test "any bytes can be shown" (junk: List<u8>) {
  kind = each("text/html", "multipart/mixed; boundary=x", "message/rfc822")
  expect lines(concat(["Subject: Hi\nContent-Type: {kind}\n\n", junk]), "new/1")[0] == "Subject: Hi"
}

test "a blank plain version doesn't hide the HTML" {
  contents = """
    Content-Type: multipart/alternative; boundary=x

    --x
    Content-Type: text/plain

    --x
    Content-Type: text/html

    <p>Cancel my order</p>
    --x--
    """
  expect lines(contents, "new/1") == ["", "Cancel my order"]
}

fn mime_part(kind: Str, text: Str) -> Text { "Content-Type: {kind}\n\n{text}" }

fn multipart(kind: Str, parts: [Text]) -> Text {
  body = parts.map(part => "--{kind}\n{part}\n").join("")
  "Content-Type: multipart/{kind}; boundary={kind}\n\n{body}--{kind}--\n"
}

fn versions(plain: Str, markup: Str) -> Text {
  multipart("alternative", [mime_part("text/plain", plain), mime_part("text/html", markup)])
}

test "a footer after a blank plain version doesn't hide the HTML" {
  footer = mime_part("text/plain", "Sent by a list")
  contents = multipart("mixed", [versions(" ", "<p>Cancel my order</p>"), footer])
  expect lines(contents, "new/1") == ["", "Cancel my order", "", "Sent by a list"]
}

type Piece =
  | plain
  | markup
  | both
  | blank_plain
  | blank_markup
  | blank
  | file
  | same_kind(is_markup: Bool, place: Place)  // one of three versions that have one type
  | not_base64

type Place = Int where 0 <= it < 3
type Pieces = List<Piece> where it.size <= 8

test "no part's words are hidden, whatever parts are around it" (pieces: Pieces) {
  var parts = List<Text>(), words = List<Text>()
  for at, piece in pieces {
    word = "word{at}."
    if piece is not :blank { words.push(word) }
    parts.push(match piece {
      :plain => mime_part("text/plain", word)
      :markup => mime_part("text/html", "<p>{word}</p>")
      :both => versions(word, "<p>{word}</p>")
      :blank_plain => versions(" ", "<p>{word}</p>")
      :blank_markup => versions(word, " ")
      :blank => mime_part("text/plain", " ")
      :file => mime_part("application/pdf; name={word}pdf", "PDF")
      :same_kind(is_markup, place) => {
        kind = if is_markup { "text/html" } else { "text/plain" }
        multipart(
          "alternative",
          List.filled_by(3, n => mime_part(kind, if n == place { word } else { "Footer" })),
        )
      }
      :not_base64 => "Content-Transfer-Encoding: base64\n\n{word}"
    })
  }

  shown = lines(multipart("mixed", parts), "new/1").join("\n")
  for word in words { expect shown.contains(word) }
}

const page = `<title>Help</title><style>p {}</style><!-- form --><script>go()</script><a href="a.test" id='x'>Hi</a>`

test "wherever HTML breaks off, the words that follow are printed" {
  contents = mime_part("text/html", "{page.first_bytes(each(0..=page.size))} Cancel")
  expect lines(contents, "new/1").any(line => line.contains("Cancel"))
}

test "a well-formed message is printed once, with no markup" {
  expect lines(versions("Hi, help", page), "new/1") == ["", "Hi, help"]
  expect lines(mime_part("text/html", page), "new/1") == ["", "Help", "Hi <a.test>"]
  expect lines("Content-Transfer-Encoding: base64\n\nSGk=\n", "new/1") == ["", "Hi"]
}

test "a second plain version doesn't hide the first" {
  second = mime_part("text/plain", each("", "Scanned for viruses"))
  contents = multipart("alternative", [mime_part("text/plain", "Cancel my order"), second])
  expect lines(contents, "new/1").has("Cancel my order")
}

test "HTML that's never closed doesn't hide the words after it" {
  opening = each("<!--", "<style>", "<script src=shop.js />", "<b")
  contents = mime_part("text/html", "My page breaks at {opening} so cancel my order")
  expect lines(contents, "new/1").any(line => line.contains("cancel my order"))
}

test "text that's wrongly marked as Base64 isn't lost" {
  text = each("Cancel my order, please!", "Отмените заказ")  // The second decodes to nothing.
  contents = "Content-Transfer-Encoding: base64\n\n{each("", "SGk=\n\n")}{text}"
  expect lines(contents, "new/1").has(text)
}

const uuencoded = "begin 644 cat.txt\n#0V%T\n`\nend\n"

test "text that's wrongly marked as uuencoded isn't lost" {
  header = "Content-Transfer-Encoding: x-uuencode\n\n"
  body = "{each("", uuencoded)}Please cancel my order\n{each("", uuencoded)}"
  expect lines("{header}{body}", "new/1").has("Please cancel my order")
  expect lines("{header}{uuencoded}", "new/1") == ["", "Cat"]
}

// Lines that a mail reader might take for something other than text.
table Line  | text: Str {
  words     | "Cancel my order"
  capitals  | "MY ORDER NUMBER IS 12345 AND I WANT IT CANCELLED RIGHT NOW OK"
  item      | "1. CANCEL A"
  blank     | ""
  sentence  | "begin 2027 with the small plan."
  block     | "begin 644 cat.txt\n#0V%T\n`\nend"
  begin     | "begin 644 cat.txt"
  end       | "end"
  base64    | "begin-base64 644 cat.txt\nQ2F0\n===="
  yenc      | "=ybegin line=128 size=3 name=cat.txt\nabc\n=yend size=3"
  binhex    | "(This file must be converted with BinHex 4.0)\n:$f*TEQKPH#jdCA0d,R0TG!:"
  signature | "-----BEGIN PGP SIGNATURE-----"
  field     | "Content-Type: image/png"
}

type Lines = List<Line> where it.size <= 8

test "plain text is printed just as it stands, whatever its lines and wherever it is" (
  drawn: Lines,
) {
  text = (drawn + [each(Line.words, Line.block)]).map(line => line.text).join("\n")
  header = each("", "Content-Type: text/plain; charset=utf-8\nContent-Transfer-Encoding: 8bit\n")
  part = "{header}\n{text}"
  contents: Text = each(
    part,
    multipart("mixed", [part]),
    multipart("alternative", [part, mime_part("text/html", "<p></p>")]),
    multipart("mixed", [multipart("related", [part])]),
  )

  expect lines(contents.replace("\n", each("\n", "\r\n")), "new/1").join("\n") == "\n{text}"
}

// No two of these are the same word, though some differ by little. Each has two spellings.
table Word | plain: Str | markup: Str {
  cancel   | "cancel"   | "Can<b>CEL</b>"
  can      | "Can"      | "can"
  number   | "12"       | "&#49;2"
  longer   | "123"      | "123"
  street   | "straße"   | "STRASSE"
  order    | "заказ"    | "ЗАКАЗ"
  refusal  | "отказ"    | "Отказ"
  day      | "दिन"      | "दिन"
  gift     | "दान"      | "दान"
  picture  | "picture"  | "Picture"
}

// What may come between two words of HTML, and has none of its own.
table Filler | markup: Str {
  space      | " "
  symbols    | "_&amp;&nbsp;❤️&#847;"
  block      | "<br>"
  picture    | "<img src=logo.png>"
  link       | ` <a href="https://a.test/track">-</a>`
  code       | "<style>p \{ color: red }</style><!-- form --> "
}

type Layout = two_versions | split_plain | split_markup | related | footer
type PlainWords = List<Word> where 1 <= it.size <= 8
type MarkupWords = List<(Word, Filler)> where it.size <= 3

fn laid_out(layout: Layout, plain: [Text], markup: [Text]) -> Text {
  (text, source) = (plain.join(", "), markup.join(""))
  (text_part, source_part) = (mime_part("text/plain", text), mime_part("text/html", source))
  match layout {
    :two_versions => multipart("alternative", [source_part, text_part])
    :split_plain =>
      multipart("alternative", plain.map(word => mime_part("text/plain", word)) + [source_part])
    :split_markup => {
      pieces = multipart("mixed", markup.map(piece => mime_part("text/html", piece)))
      multipart("alternative", [text_part, pieces])
    }
    :related => multipart("alternative", [text_part, multipart("related", [source_part])])
    :footer => multipart("mixed", [versions(text, source), mime_part("text/plain", "A list")])
  }
}

test "the HTML is printed just when it has a word that the plain versions lack" (
  plain: PlainWords,
  markup: MarkupWords,
  layout: Layout,
) {
  pieces = markup.map(((word, filler)) => "{word.markup}{filler.markup}") + ["<p>***</p>"]
  shown = lines(laid_out(layout, plain.map(word => "{word.plain}"), pieces), "new/1").join("\n")
  expect shown.contains("***") == markup.any(((word, _)) => not plain.has(word))
  for word in plain + markup.map(((word, _)) => word) {
    expect unicode.fold_full(shown).contains(unicode.fold_full(word.plain))
  }
}

test "one word of HTML is told from every other, whatever follows it" {
  (plain, word, filler) = (each(Word.all), each(Word.all), each(Filler.all))
  shown = lines(versions(plain.plain, "{word.markup}{filler.markup}{plain.markup}"), "new/1")
  expect (shown == ["", "{plain.plain}"]) == (word == plain)
}

test "a plain version doesn't hide the words of HTML that breaks off, or is damaged Base64" {
  broken = mime_part("text/html", "{page.first_bytes(each(0..=page.size))} Отмените")
  markup: Text =
    each(broken, "Content-Transfer-Encoding: base64\n{mime_part("text/html", "Отмените")}")
  contents = multipart("alternative", [mime_part("text/plain", "Help, hi"), markup])
  expect lines(contents, "new/1").any(line => line.contains("Отмените"))
}

test "HTML that breaks off with no new word isn't printed" {
  source = each("", "\u{feff}") + "<p>Café</p>" + each("<!--", "<!-- café", "<style>")
  expect lines(versions("Café", source), "new/1") == ["", "Café"]
}
