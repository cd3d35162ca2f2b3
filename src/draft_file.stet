// The file that the editor opens: the reply, and below it the conversation, for reference.
//
// Each line of reference has a prefix, and there's no dividing line. So text that's typed at the
// bottom isn't lost, and deleting one line can't send the whole conversation to the customer.

pub const prefix = "#|"

// An editor may end its lines with LF, CR LF or CR.
pub fn with_line_feeds(file: [u8]) -> List<u8> { file.replace("\r\n", "\n").replace("\r", "\n") }

// Returns what the founder wrote, without the blank lines around it. It stays as bytes, so that a
// draft in another charset isn't damaged.
pub fn reply_in(file: [u8]) -> List<u8> {
  var reply = List<u8>()
  for line in with_line_feeds(file).split('\n') {
    if line.starts_with(prefix) or (reply.is_empty() and line.trim().is_empty()) { continue }
    reply.extend(line)
    reply.push('\n')
  }

  copy reply.trim_end()
}

// What a founder has to mend before their reply can be sent.
pub type Flaw = not_utf8 | empty | reflowed(line: Text)

// Returns the reply as text, or fails with its flaw.
pub fn text_to_send(take reply: List<u8>) -> Text {
  text = reply.into_text() else fail Flaw.not_utf8
  if text.is_blank() { fail Flaw.empty }
  if reflowed_line(text) is some(line) { fail Flaw.reflowed(line) }
  text
}

// Returns a line that has a prefix after its first word. Reflowing the file leaves such lines, and
// moves the words of the reference out from behind their prefixes.
fn reflowed_line(reply: Str) -> Str? {
  reply.lines().first_where(line => line.trim_start().contains(" {prefix}"))
}

// Vim takes settings from a file's last five lines, where a customer could have it re-encode or
// reflow the prefixes. So those lines are ours, and the last stops a vim that would look further
// up.
const footer = "\n\n\n\nvim: nomodeline"

pub fn compose(reply: [u8], to: Str, reference: Str) -> List<u8> {
  header = "Write to {to} above. Lines that begin with {prefix} aren't sent.\n\n"
  var file = concat([reply, "\n\n"])
  for line in with_line_feeds(concat([header, reference, footer])).split('\n') {
    file.extend(concat([prefix, " ", line]).trim_end())
    file.push('\n')
  }

  file
}

expect reply_in("\n  Hi\n#| old\n\n# 1\n#|\nBye\n\n") == "  Hi\n\n# 1\nBye".bytes
expect reply_in(" #| mine\n#| old\n\t#| too\n") == " #| mine\n\t#| too".bytes

test "the reply comes back unchanged, with none of the reference, however lines end" (
  typed: List<List<u8>>,
  to: Text,
  reference: List<Text>,
) {
  reply = reply_in(typed.join("\n"))
  file = compose(reply, to, reference.join(each("\n", "\r")))
  expect reply_in(file.replace("\n", each("\n", "\r\n", "\r"))) == reply
}
