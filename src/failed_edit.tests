fn is_cut_off(file: [u8], backup: [u8]) -> Bool { SavedDraft { file, backup }.is_cut_off() }

test "the reply is recovered as it was, wherever its file is cut off" (
  typed: List<List<u8>>,
  reference: List<Text>,
  has_zeros: Bool,
) {
  set_time_limit(120s)
  reply = reply_in(concat(["Hi", typed.join("\n")]))
  file = draft_file.compose(reply, "cy@a.test", reference.join("\n"))
  zeros: Str = if has_zeros { "\0\0" } else { "" }
  for size in 0..=file.size {
    expect SavedDraft { file: concat([file[..size], zeros]), backup: reply }.recovered_text()
      == reply
  }
}

test "a save is cut off just if it's empty or stops inside a line, however lines end" {
  (text, ending) = ("Hi,\n\nYes.\nAnn", each("\n", "\r\n", "\r"))
  file = draft_file.compose(text, "cy@a.test", "")
  size = each(0..=file.size)
  saved = file[..size].replace("\n", ending)
  expect is_cut_off(saved, text) == (size is 0..=2 | 6..=8 | 11..=12)
  expect is_cut_off(concat([saved, "\0"]), text) == (size < text.size)
  expect not is_cut_off(saved, "")
}
