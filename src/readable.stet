// Turns a message's file into text for a person.
import html
import extra/mime
import html/appearance
import ./message

const shown_fields = ["From", "Reply-To", "To", "Cc", "Date", "Subject"]

// Returns the main header fields, the text and the names of the attachments. `path` is where the
// reader can find whatever couldn't be shown. The lines may still have control characters.
pub fn lines(contents: [u8], path: Str) -> List<Text> {
  (root, problems) = mime.parse(message.without_envelope(contents), mime.Limits {})
  var lines = List<Text>()
  for field in shown_fields {
    if root.headers.get_text(field) is some(value) { lines.push("{field}: {value}") }
  }

  for part in text_parts(root) {
    text = part.text_lossy()
    lines.push("")
    if part.headers.content_type() == "text/html" {
      lines.append(html_lines(text))
    } else {
      for line in text.trim_end().lines() { lines.push(line) }
    }
  }

  for part in root.attachments() {
    name = part.headers.file_name() else "with no name"
    lines.push("[attachment {name}, {part.headers.content_type()}, in {path}]")
  }

  // Nobody can say which parts of a malformed message matter, so none is left out.
  if not problems.is_empty() {
    lines.push("[This message is malformed, so here is all of {path}]")
    for line in contents.utf8_lossy().lines() { lines.push(line) }
  }

  lines
}

// Returns the plain version's parts. Some senders leave that blank, and a list or a virus scanner
// may add a footer to it, so if any part is blank, the HTML version's are returned too.
fn text_parts(root: mime.Part) -> List<mime.Part> {
  plain = root.body_parts("text/plain")
  if not plain.any(part => part.text_lossy().is_blank()) { return plain }

  starts = Set.of(plain.map(part => part.start))
  var parts = plain + root.body_parts("text/html").filter(part => not starts.has(part.start))
  parts.retain(part => not part.text_lossy().is_blank())
  parts.sort_by(part => part.start)
  parts
}

// Returns a line for each block of text. A link is followed by its address.
fn html_lines(source: Str) -> List<Text> {
  var text = "", link: Text? = none, is_code = false
  for token in html.tokenizer(source) {
    match token {
      :start(tag) => {
        is_code = tag.name is "script" | "style"
        if tag.name == "a" { link = tag.get("href") }
        if tag.name == "img" { text.add(" [picture] ") }
        if appearance.separates_words(tag.name) { text.add("\n") }
      }
      :end(name) => {
        is_code = false
        if name == "a" and link.take() is some(address) { text.add(" <{address}>") }
        if appearance.separates_words(name) { text.add("\n") }
      }
      :text(words) => if not is_code { text.add(words.replace("\n", " ")) }
      :comment(_) => {}
    }
  }

  text.lines().filter(line => not line.is_blank()).map(line => line.words().list().join(" "))
}
