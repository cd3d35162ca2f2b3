// The files in a draft's folder, before and after the editor has them. failed_edit.stet has the
// rules for what they hold.
part of folder

fn Folder.draft_file(self, number: Int) -> Path { "{@draft_folder(number)}/reply.txt" }

// This has each text that the editor has been given since an edit last ended well.
fn Folder.backup_file(self, number: Int) -> Path { "{@draft_folder(number)}/before-editing.txt" }

// This is there while the editor is open, so that a backup isn't yet taken for a sign of failure.
fn Folder.editing_file(self, number: Int) -> Path { "{@draft_folder(number)}/editing" }

// Reads a draft that no editor has open, such as this program's own between its edits.
pub fn Folder.read_draft(self, number: Int) -> SavedDraft {
  claim if succeeds {
    read_if_there(@draft_file(number)) returned result.file
      and read_if_there(@backup_file(number)) returned result.backup
  }

  SavedDraft {
    file: read_if_there(@draft_file(number)),
    backup: read_if_there(@backup_file(number)),
  }
}

// Reads a draft that another founder may be editing. A kill leaves the editing file behind, so that
// counts only if the draft is still open.
pub fn Folder.look_at_draft(self, conversation: Conversation, draft: Draft) -> SavedDraft {
  claim if succeeds {
    last Folder.read_draft(_, draft.number) returned saved
      and result.file == saved.file
      and result.backup == saved.backup
  }

  is_being_edited =
    conversation.open_jobs.has(draft.number) and io.exists(@editing_file(draft.number))
  SavedDraft { ..@read_draft(draft.number), is_being_edited }
}

fn read_if_there(path: Path) -> List<u8> {
  io.read(path) catch io.Error { reason: :missing, .. } { [] }
}

// Puts the reference below what has been written, and returns the file for the editor.
pub fn Folder.prepare_draft(self, held: Claim, reference: Str) -> Path {
  // The editor is never given the only copy of a draft's text, and that copy replaces no older one.
  claim if succeeds {
    last Folder.read_draft(_, held.job.number) returned before
      and (before.recovered_text().is_empty() or any io.save(path, saved) returned _ {
        path == @backup_file(held.job.number)
          and saved.starts_with(before.backup)
          and saved.ends_with(before.recovered_text())
      })
  }

  number = held.job.number
  before = @read_draft(number)
  text = before.recovered_text()
  backup = failed_edit.add_to_backup(before.backup, text)
  if not backup.is_empty() {
    io.save(@backup_file(number), backup)
    io.save(@editing_file(number), "", durable: false)
  }

  file = @draft_file(number)
  io.save(file, draft_file.compose(text, held.job.to, reference))
  file
}

// Makes the editor's work durable, since it needn't sync what it saves, and may have used a rename.
// Returns whether the edit ended well.
pub fn Folder.finish_editing(self, held: Claim, exited_well: Bool) -> Bool {
  claim if succeeds and result { exited_well and SavedDraft.is_cut_off returned false }
  claim before io.remove(path) {
    path == @editing_file(held.job.number)
      or (exited_well
        and SavedDraft.is_cut_off returned false
        and io.sync called
        and io.sync_parent returned _)
  }

  number = held.job.number
  io.sync(@draft_file(number)) catch io.Error { reason: :missing, .. } {}
  io.sync_parent(@draft_file(number))
  ended_well = exited_well and not @read_draft(number).is_cut_off()
  if ended_well { io.remove(@backup_file(number)) }
  io.remove(@editing_file(number), durable: false)
  ended_well
}
