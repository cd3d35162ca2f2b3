// Starting, resuming and discarding drafts, and the files that each one has in its folder.
part of folder

fn Folder.draft_folder(self, number: Int) -> Path { "{@top}/one-reply/drafts/{number}" }
fn Folder.draft_file(self, number: Int) -> Path { "{@draft_folder(number)}/reply.txt" }

// A copy of the draft's text, from when the editor opens until an edit has ended well.
fn Folder.backup_file(self, number: Int) -> Path { "{@draft_folder(number)}/before-editing.txt" }

// This is there while the editor is open, so that a backup isn't yet taken for a sign of failure.
fn Folder.editing_file(self, number: Int) -> Path { "{@draft_folder(number)}/editing" }

pub fn Folder.start_draft(edit self, handle: Str, to: Str?, author: Str, again: Bool) -> Claim {
  // What's claimed is the conversation that was asked for.
  claim if succeeds {
    result.conversation.messages.any(message => message.key.starts_with(handle))
      and result.is_recorded()
  }

  // A new draft never takes over a folder, which may hold what was written to someone else.
  claim before Folder.claim_draft(_, _, _, _, fresh) {
    io.exists((old self).draft_folder(fresh.number)) returned false
  }

  locked = @lock_and_refresh()
  ledger = @load_and_recover(locked)
  number = @free_number(ledger)
  conversation = @snapshot(locked, ledger).find(handle)
  draft = Job(:draft, number, author, conversation.message_to_answer(to))
  @claim_draft(locked, ledger, conversation, draft, again)
}

// Claims a kept draft's conversation. This is a new claim, so it comes after any that's been made.
pub fn Folder.resume_draft(edit self, number: Int, author: Str, again: Bool) -> Claim {
  claim if succeeds { result.job.number == number and result.is_recorded() }
  claim if succeeds { result.conversation.jobs.any(job => job.number == number) }

  locked = @lock_and_refresh()
  ledger = @load_and_recover(locked)
  at = @find_kept_draft(locked, ledger, number)
  draft = Job { ..ledger.jobs[at], author, turn: ledger.last_turn + 1, lost_to: none }
  @claim_draft(locked, ledger, @snapshot(locked, ledger).conversation_of_job(at), draft, again)
}

pub fn Folder.discard_draft(self, number: Int) {
  // It never removes another draft, or one that a founder has open.
  claim before Folder.remove_draft(_, _, _, removed) {
    removed == number
      and last Folder.is_open(_, _, checked) returned false
      and checked.number == number
      and checked.kind is :draft
  }

  locked = lock(@top)
  ledger = @load_and_recover(locked)
  _ = @find_kept_draft(locked, ledger, number)
  @remove_draft(locked, ledger, number)
}

// Returns the draft's index in the ledger, and fails if someone has it open.
fn Folder.find_kept_draft(self, locked: FolderLock, ledger: Ledger, number: Int) -> Size {
  claim if succeeds {
    result < ledger.jobs.size and ledger.jobs[result].number == number
  }

  at = ledger.find_job(:draft, number) else fail refuse("there's no draft {number}")
  if @is_open(locked, ledger.jobs[at]) {
    fail refuse("{ledger.jobs[at].author} has draft {number} open")
  }

  at
}

fn Folder.claim_draft(
  self,
  locked: FolderLock,
  take ledger: Ledger,
  take conversation: Conversation,
  draft: Draft,
  again: Bool,
) -> Claim {
  proved require draft.turn > ledger.last_turn
  claim if succeeds { result.job.number == draft.number and result.is_recorded() }
  claim if succeeds { identical(result.conversation, old conversation) }

  conversation.check_claim(draft.to, again)
  io.make_folders(@draft_folder(draft.number))
  draft_lock = @lock_job(locked, draft)
  Claim { job: take_turn(locked, ledger, conversation, draft), conversation, lock: draft_lock }
}

// Returns what has been written, which is nothing if the editor hasn't been opened yet.
pub fn Folder.draft_text(self, number: Int) -> List<u8> {
  draft_file.reply_in(read_if_there(@draft_file(number)))
}

// Like draft_text, but with whatever was lost by a save that was cut off. That's only for a founder
// to look at, so it's sent only once it has been through the editor again.
pub fn Folder.recovered_text(self, number: Int) -> List<u8> {
  draft_file.recover(read_if_there(@draft_file(number)), read_if_there(@backup_file(number)))
}

// Returns the texts that failed edits have replaced. They're only ever printed.
pub fn Folder.older_texts(self, number: Int, is_open: Bool) -> List<List<u8>> {
  is_being_edited = is_open and io.exists(@editing_file(number))
  backup = read_if_there(@backup_file(number))
  draft_file.older_texts(@recovered_text(number), backup, is_being_edited)
}

// Returns what's printed of a draft.
pub fn Folder.printed_draft(self, conversation: Conversation, draft: Draft) -> Text {
  older = @older_texts(draft.number, conversation.open_jobs.has(draft.number))
  display.draft(conversation, draft, @recovered_text(draft.number))
    + display.older_texts(draft.number, older)
}

fn read_if_there(path: Path) -> List<u8> {
  io.read(path) catch io.Error { reason: :missing, .. } { [] }
}

// Puts the reference below what has been written, and returns the file for the editor.
pub fn Folder.prepare_draft(self, held: Claim, reference: Str) -> Path {
  // The editor is never given the only copy of a draft's text, and that copy replaces no older one.
  claim if succeeds {
    last Folder.recovered_text(_, held.job.number) returned text
      and last read_if_there(@backup_file(held.job.number)) returned older
      and (text.is_empty() or any io.save(path, saved) returned _ {
        path == @backup_file(held.job.number) and saved.starts_with(older) and saved.ends_with(text)
      })
  }

  number = held.job.number
  text = @recovered_text(number)
  backup = draft_file.add_to_backup(read_if_there(@backup_file(number)), text)
  if not backup.is_empty() {
    io.save(@backup_file(number), backup)
    io.save(@editing_file(number), "", durable: false)
  }

  file = @draft_file(number)
  io.save(file, draft_file.compose(text, held.job.to, reference))
  file
}

// Makes the editor's work durable, since it needn't sync what it saves, and may have used a rename.
// Returns whether the edit ended well.
pub fn Folder.finish_editing(self, held: Claim, exited_well: Bool) -> Bool {
  claim if succeeds and result { exited_well and draft_file.is_cut_off returned false }
  claim before io.remove(path) {
    path == @editing_file(held.job.number)
      or (exited_well
        and draft_file.is_cut_off returned false
        and io.sync called
        and io.sync_parent returned _)
  }

  (file, backup) = (@draft_file(held.job.number), @backup_file(held.job.number))
  io.sync(file) catch io.Error { reason: :missing, .. } {}
  io.sync_parent(file)
  ended_well = exited_well and not draft_file.is_cut_off(read_if_there(file), read_if_there(backup))
  if ended_well { io.remove(backup) }
  io.remove(@editing_file(held.job.number), durable: false)
  ended_well
}

// Removes a draft that has no text, and no swap file or backup in which an editor may have some.
pub fn Folder.discard_if_untouched(self, held: Claim) -> Bool {
  claim before Folder.remove_draft(_, _, _, removed) {
    removed == held.job.number
      and last Folder.draft_text(_, removed) returned text
      and text.is_empty()
  }

  number = held.job.number
  has_other_files = io.list_names(@draft_folder(number)).any(name => name != "reply.txt")
  if has_other_files or not @draft_text(number).is_empty() { return false }
  locked = lock(@top)
  @remove_draft(locked, @load_and_recover(locked), number)
  true
}

fn Folder.remove_draft(self, locked: FolderLock, take ledger: Ledger, number: Int) {
  ledger.remove_draft(number)
  save(locked, ledger)
  io.remove_tree(@draft_folder(number))
}
