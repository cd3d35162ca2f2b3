// The rules for an edit that fails, which mustn't lose text or get half a reply sent.
//
// Before the editor is given a draft, its text is added to a backup, which is removed once an edit
// ends well. An edit fails if the editor is interrupted, exits with an error or has its save cut
// off. Until one ends well, nothing is sent. If the editor left no more than it was given, that
// text is brought back. If it left other text, that's the draft, and the backup has its older
// texts.
import ./draft_file { prefix, reply_in, with_line_feeds }

// What a draft's files hold.
pub data SavedDraft {
  file: List<u8>,                 // what the editor left
  backup: List<u8>,               // empty, unless an edit has failed or is under way
  is_being_edited: Bool = false,  // so the backup's last text isn't from a failed edit
}

// A backup has each text that the editor has been given since an edit last ended well, oldest
// first. This line is between them, since no reply has it.
const separator = "\n{prefix}\n"

pub fn add_to_backup(backup: [u8], text: [u8]) -> List<u8> {
  claim result.starts_with(backup) and result.ends_with(text)

  if backup.is_empty() { copy text } else { concat([backup, separator, text]) }
}

fn texts_in(backup: [u8]) -> List<List<u8>> {
  backup.split_bytes(separator).map(text => reply_in(text))
}

// What the last save left, compared with the text that the editor was given.
type Save =
  | cut_off(given: List<u8>)  // nothing, or a start of that text that stops inside a line
  | no_more(given: List<u8>)  // all of it or its first lines, as an ordinary edit may leave too
  | other                     // anything else, or the editor was given no text

// Zeros may stand for the rest of a save that was cut off, even after a whole line. A whole save of
// a shorter text has the reference below it, so it isn't a start of what was given.
fn SavedDraft.last_save(self) -> Save {
  given = texts_in(@backup).last() else []
  if given.is_empty() { return :other }

  saved = with_line_feeds(@file.trim_chars("\0"))
  if given.strip_prefix(saved) is some(rest) {
    is_between_lines = saved.ends_with("\n") or rest.starts_with("\n")
    is_cut_off = not rest.is_empty() and (not is_between_lines or @file.ends_with("\0"))
    return if is_cut_off { :cut_off(given) } else { :no_more(given) }
  }

  // A cut in the reference may leave half a prefix.
  if reply_in(saved.strip_suffix("\n#") else saved) == given { :no_more(given) } else { :other }
}

// If so, the edit has failed whatever the editor's exit code.
pub fn SavedDraft.is_cut_off(self) -> Bool { @last_save() is :cut_off(_) }

// Returns the draft, with whatever a failed edit lost from its end. That's for a founder to look
// at, and is sent only once it has been through the editor again.
pub fn SavedDraft.recovered_text(self) -> List<u8> {
  match take @last_save() {
    :cut_off(given) | :no_more(given) => given
    :other => reply_in(@file)
  }
}

// Returns the texts from before the edits that failed, apart from those that the draft has all of.
// They're only ever printed.
pub fn SavedDraft.older_texts(self) -> List<List<u8>> {
  if @backup.is_empty() { return [] }
  var texts = texts_in(@backup)
  if @is_being_edited { _ = texts.pop() }
  draft = @recovered_text()
  Set.of(texts).keys().filter(text => not draft.contains(text))
}

// Why a draft has to be edited again before it's sent.
pub type EditAgain = lost_text | ends_in_zeros | editor_failed

// Returns the reply that the editor left, or fails if that may not be all of it.
pub fn SavedDraft.whole_reply(self, editor_failed: Bool) -> List<u8> {
  claim if succeeds {
    not editor_failed and result == reply_in(@file) and result == @recovered_text()
  }

  reply = reply_in(@file)
  if reply != @recovered_text() { fail EditAgain.lost_text }

  // These show a cut even in text that's new, unless they're part of another encoding.
  if reply.ends_with("\0") and reply.utf8() is not none { fail EditAgain.ends_in_zeros }
  if editor_failed { fail EditAgain.editor_failed }
  reply
}
