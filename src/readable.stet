// Turns a message's file into text for a person, by choosing which of its parts to show.
import unicode
import extra/mime
import ./html_text
import ./message

const shown_fields = ["From", "Reply-To", "To", "Cc", "Date", "Subject"]

pub data Readable { lines: List<Text>, is_malformed: Bool = false }

// Returns the main header fields, the text and the names of the attachments. `path` is where the
// reader can find whatever couldn't be shown. The lines may still have control characters.
pub fn of(contents: [u8], path: Str) -> Readable {
  spec parsed = mime.parse(message.without_envelope(contents), mime.Limits {})
  spec whole = with_whole_text(parsed.0)

  // Nothing is left out: no line of the text, no attachment, and no line of a malformed message.
  claim every part in text_parts(whole) {
    every line in part_lines(part) { result.lines.has(line) }
  }

  claim every part in whole.attachments() { result.lines.has(attachment_line(part, path)) }
  claim if not parsed.1.is_empty() {
    result.is_malformed and every line in contents.utf8_lossy().lines() { result.lines.has(line) }
  }

  (root, problems) = mime.parse(message.without_envelope(contents), mime.Limits {})
  var lines = List<Text>()
  for field in shown_fields {
    if root.headers.get_text(field) is some(value) { lines.push("{field}: {value}") }
  }

  tree = with_whole_text(root)
  parts = text_parts(tree)
  for at, part in parts {
    invariant every done in parts[..at] {
      every line in part_lines(done) { lines.has(line) }
    }

    lines.push("")
    lines.append(part_lines(part))
  }

  lines.append(tree.attachments().map(part => attachment_line(part, path)))

  // Nobody can say which parts of a malformed message matter, so none is left out.
  is_malformed = not problems.is_empty() or parts.any(part => is_garbled(part))
  if is_malformed {
    lines.push("[This message is malformed, so here is all of {path}]")
    lines.append(contents.utf8_lossy().lines().map(line => "{line}"))
  }

  Readable { lines, is_malformed }
}

// The library cuts whatever looks uuencoded out of plain text, and calls it an attachment. It
// leaves a part alone if it doesn't know its encoding, so that's what such a part is given.
fn with_whole_text(part: mime.Part) -> mime.Part {
  if part.is_multipart {
    return mime.Part { ..part, parts: part.parts.map(inner => with_whole_text(inner)) }
  }

  is_cut_up = part.attachments().any(file => file.headers.raw != part.headers.raw)
  if not is_cut_up { return part }
  header = concat(["Content-Transfer-Encoding: as-it-stands\n", part.headers.raw])
  mime.Part { ..part, headers: mime.Headers.parse(header) }
}

fn attachment_line(part: mime.Part, path: Str) -> Text {
  name = part.headers.file_name() else "with no name"
  "[attachment {name}, {part.headers.content_type()}, in {path}]"
}

// Base64 or uuencode that's decoded in spite of its errors is noise, and may have been text all
// along. The decoder also skips whatever is around a uuencoded block.
fn is_garbled(part: mime.Part) -> Bool {
  encoding = part.headers.transfer_encoding()
  if encoding is not :base64 | :uuencode { return false }
  _ = part.decoded_body_strict() catch _ { return true }
  encoding is :uuencode and not is_one_block(part.body.utf8_lossy().trim().lines())
}

fn is_one_block(lines: [Str]) -> Bool {
  lines.find_last_where(line => line.starts_with("begin ")) == 0
    and lines.find_where(line => line.starts_with("end")) == lines.size - 1
}

// Returns the parts of every plain version, since a list or a virus scanner may add its footer as
// one more. Those of the HTML versions are returned too if a plain part is blank or missing, or if
// they have a word that the plain parts lack.
fn text_parts(root: mime.Part) -> List<mime.Part> {
  claim every part in root.body_parts("text/plain") {
    part.text_lossy().is_blank() or result.has(part)
  }

  preferred = root.body_parts("text/plain")
  starts = Set.of(preferred.map(part => part.start))
  others = parts_of_versions(root).filter(part => not starts.has(part.start))
  needs_html = preferred.any(part => is_html(part))
    or (preferred + others).any(part => not is_html(part) and part.text_lossy().is_blank())
    or html_says_more(preferred + others)

  var parts = preferred + others.filter(part => needs_html or not is_html(part))
  parts.retain(part => is_garbled(part) or not part.text_lossy().is_blank())
  parts.sort_by(part => part.start)
  parts
}

// Whether the HTML parts have a word that the plain ones lack. A garbled part may have any word.
fn html_says_more(parts: [mime.Part]) -> Bool {
  if not parts.any(part => is_html(part)) { return false }
  var plain = Set<Text>()
  for part in parts {
    if not is_html(part) { plain.add_all(words_in(part.text_lossy())) }
  }

  parts.any(part => {
    is_html(part) and (is_garbled(part) or not plain.has_all(html_words(part.text_lossy())))
  })
}

fn html_words(source: Str) -> Set<Text> {
  words_in("{html_text.wording(source)} {html_text.open_end(source) else ""}")
}

// Returns the runs of letters and digits, without their case.
fn words_in(text: Str) -> Set<Text> {
  var words = Set<Text>()
  for word in unicode.split_where(text, c => not is_in_word(c)) {
    if not word.is_empty() { _ = words.add(unicode.fold_full(word)) }
  }

  words
}

// An accent or a vowel sign is part of its letter, and may be all that tells two words apart.
fn is_in_word(c: Char) -> Bool {
  unicode.is_letter(c)
    or unicode.is_digit(c)
    or (unicode.category(c) is :nonspacing_mark | :spacing_mark
      and not unicode.is_default_ignorable(c))
}

// Returns the plain and HTML parts of all the versions in each multipart/alternative.
fn parts_of_versions(part: mime.Part, is_in_version: Bool = false) -> List<mime.Part> {
  if not part.is_multipart {
    return if is_in_version { part.body_parts("text/plain") } else { [] }
  }

  has_versions = part.headers.content_type() == "multipart/alternative"
  part.parts.flat_map(inner => parts_of_versions(inner, is_in_version or has_versions))
}

fn is_html(part: mime.Part) -> Bool { part.headers.content_type() == "text/html" }

fn part_lines(part: mime.Part) -> List<Text> {
  claim if part.headers.content_type() != "text/html" {
    every line in part.text_lossy().trim_end().lines() { result.has(line) }
  }

  text = part.text_lossy()
  if is_html(part) and html_text.open_end(text) is none { return html_text.lines(text) }
  source = text.trim_end().lines().map(line => "{line}")
  if is_html(part) {
    html_text.lines(text) + ["[This HTML breaks off, so here is its source]"] + source
  } else {
    source
  }
}
