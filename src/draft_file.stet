// The file that the editor opens: the reply, and below it the conversation, for reference.
//
// Each line of reference is marked, and there's no dividing line. So text that's typed at the
// bottom isn't lost, and deleting one line can't send the whole conversation to the customer.

const mark = "#|"

// An editor may end its lines with LF, CR LF or CR.
fn with_line_feeds(file: [u8]) -> List<u8> { file.replace("\r\n", "\n").replace("\r", "\n") }

// Returns what the founder wrote, without the blank lines around it. It stays as bytes, so that a
// draft in another charset isn't damaged.
pub fn reply_in(file: [u8]) -> List<u8> {
  var reply = List<u8>()
  for line in with_line_feeds(file).split('\n') {
    if line.starts_with(mark) or (reply.is_empty() and line.trim().is_empty()) { continue }
    reply.extend(line)
    reply.push('\n')
  }

  copy reply.trim_end()
}

// Returns a line that has a mark after its first word. Reflowing the file leaves such lines, and
// moves the words of the reference out from behind their marks.
pub fn reflowed_line(reply: Str) -> Str? {
  reply.lines().first_where(line => line.trim_start().contains(" {mark}"))
}

// A backup has each text that the editor has been given since an edit last ended well, oldest
// first. This line is between them, since no reply has it.
const separator = "\n{mark}\n"

pub fn add_to_backup(backup: [u8], text: [u8]) -> List<u8> {
  claim result.starts_with(backup) and result.ends_with(text)

  if backup.is_empty() { copy text } else { concat([backup, separator, text]) }
}

fn texts_in(backup: [u8]) -> List<List<u8>> {
  backup.split_bytes(separator).map(text => reply_in(text))
}

fn last_given(backup: [u8]) -> List<u8> { texts_in(backup).last() else [] }

// Whether the editor was given some text, and has left nothing of it or stopped inside one of its
// lines. Stopping between lines is an ordinary edit, unless zeros stand for the rest.
pub fn is_cut_off(file: [u8], backup: [u8]) -> Bool {
  (saved, given) = (with_line_feeds(file.trim_chars("\0")), last_given(backup))
  rest = given.strip_prefix(saved) else return false
  is_between_lines = saved.ends_with("\n") or rest.starts_with("\n")
  not rest.is_empty() and (not is_between_lines or file.ends_with("\0"))
}

// Returns the reply in the file, or the text that the editor was given if the file has no more than
// that. A save that's cut off leaves such a file, perhaps with half a mark or zeros at its end,
// while a whole one of a shorter text has the reference too.
pub fn recover(file: [u8], backup: [u8]) -> List<u8> {
  (saved, given) = (with_line_feeds(file.trim_chars("\0")), last_given(backup))
  has_no_more = not given.is_empty()
    and (given.starts_with(saved) or reply_in(saved.strip_suffix("\n#") else saved) == given)
  if has_no_more { given } else { reply_in(file) }
}

// Returns the texts from before the edits that failed, apart from those that the reply has all of.
pub fn older_texts(reply: [u8], backup: [u8], is_being_edited: Bool) -> List<List<u8>> {
  var texts = texts_in(backup)
  if is_being_edited { _ = texts.pop() }
  Set.of(texts).keys().filter(text => not reply.contains(text))
}

// Vim takes settings from a file's last five lines, where a customer could have it re-encode or
// reflow the marks. So those lines are ours, and the last stops a vim that would look further up.
const footer = "\n\n\n\nvim: nomodeline"

pub fn compose(reply: [u8], to: Str, reference: Str) -> List<u8> {
  header = "Write to {to} above. Lines that begin with {mark} aren't sent.\n\n"
  var file = concat([reply, "\n\n"])
  for line in with_line_feeds(concat([header, reference, footer])).split('\n') {
    file.extend(concat([mark, " ", line]).trim_end())
    file.push('\n')
  }

  file
}

expect reply_in("\n  Hi\n#| old\n\n# 1\n#|\nBye\n\n") == "  Hi\n\n# 1\nBye".bytes
expect reply_in(" #| mine\n#| old\n\t#| too\n") == " #| mine\n\t#| too".bytes

test "the reply comes back unchanged, with none of the reference, however lines end" (
  typed: List<List<u8>>,
  to: Text,
  reference: List<Text>,
) {
  reply = reply_in(typed.join("\n"))
  file = compose(reply, to, reference.join(each("\n", "\r")))
  expect reply_in(file.replace("\n", each("\n", "\r\n", "\r"))) == reply
}

test "the reply is recovered as it was, wherever its file is cut off" (
  typed: List<List<u8>>,
  reference: List<Text>,
  has_zeros: Bool,
) {
  set_time_limit(120s)
  reply = reply_in(concat(["Hi", typed.join("\n")]))
  file = compose(reply, "cy@a.test", reference.join("\n"))
  zeros: Str = if has_zeros { "\0\0" } else { "" }
  for size in 0..=file.size {
    expect recover(concat([file[..size], zeros]), reply) == reply
  }
}

test "a save is cut off just if it's empty or stops inside a line, however lines end" {
  (text, ending) = ("Hi,\n\nYes.\nAnn", each("\n", "\r\n", "\r"))
  file = compose(text, "cy@a.test", "")
  size = each(0..=file.size)
  saved = file[..size].replace("\n", ending)
  expect is_cut_off(saved, text) == (size is 0..=2 | 6..=8 | 11..=12)
  expect is_cut_off(concat([saved, "\0"]), text) == (size < text.size)
  expect not is_cut_off(saved, "")
}
