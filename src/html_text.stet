// Gets the text out of HTML.
import html
import html/appearance

// Returns the lines to print, in which a link is followed by its address, and each picture is
// noted.
pub fn lines(source: Str) -> List<Text> {
  text = text_of(source, notes_links_and_pictures: true)
  text.lines().filter(line => not line.is_blank()).map(line => line.words().list().join(" "))
}

// Returns just what the sender wrote, to compare with a plain version.
pub fn wording(source: Str) -> Text { text_of(source, notes_links_and_pictures: false) }

// Returns a line for each block of text.
fn text_of(source: Str, notes_links_and_pictures: Bool) -> Text {
  var text = "", link: Text? = none, is_code = false
  for token in html.tokenizer(source) {
    match token {
      :start(tag) => {
        is_code = tag.name is "script" | "style"
        if tag.name == "a" and notes_links_and_pictures { link = tag.get("href") }
        if tag.name == "img" {
          text.add(if notes_links_and_pictures { " [picture] " } else { " " })
        }

        if appearance.separates_words(tag.name) { text.add("\n") }
      }
      :end(name) => {
        is_code = false
        if name == "a" and link.take() is some(address) { text.add(" <{address}>") }
        if appearance.separates_words(name) { text.add("\n") }
      }
      :text(words) => if not is_code { text.add(words.replace("\n", " ")) }
      :comment(_) => {}
    }
  }

  text
}

// Returns what follows the last whole tag, if the HTML ends inside a tag, a comment, a style or a
// script, which would swallow any words there. A tag that's put at the end is then swallowed too.
pub fn open_end(source: Str) -> Str? {
  probed = "{source}<end-marker>"
  var tokens = html.tokenizer(probed), after_tag = 0, ends_with_probe = false
  while tokens.next() is some(token) {
    ends_with_probe = token is :start(tag) and tag.name == "end-marker"
    if token is :start(_) | :end(_) and tokens.position <= source.size {
      after_tag = tokens.position
    }
  }

  if ends_with_probe { none } else { source[after_tag..] }
}
