// Starting, resuming and discarding drafts. Each has a folder of its own.
part of folder

fn Folder.draft_folder(self, number: Int) -> Path { "{@top}/one-reply/drafts/{number}" }

pub fn Folder.start_draft(edit self, handle: Str, to: Str?, author: Str, again: Bool) -> Claim {
  // What's claimed is the conversation that was asked for.
  claim if succeeds {
    result.conversation.messages.any(message => message.key.starts_with(handle))
      and result.is_recorded()
  }

  // A new draft never takes over a folder, which may hold what was written to someone else.
  claim before Folder.claim_draft(_, _, _, _, fresh) {
    io.exists((old self).draft_folder(fresh.number)) returned false
  }

  locked = @lock_and_refresh()
  ledger = @load_and_recover(locked)
  number = @free_number(ledger)
  conversation = @snapshot(locked, ledger).find(handle)
  draft = Job(:draft, number, author, conversation.message_to_answer(to))
  @claim_draft(locked, ledger, conversation, draft, again)
}

// Claims a kept draft's conversation. This is a new claim, so it comes after any that's been made.
pub fn Folder.resume_draft(edit self, number: Int, author: Str, again: Bool) -> Claim {
  claim if succeeds { result.job.number == number and result.is_recorded() }
  claim if succeeds { result.conversation.jobs.any(job => job.number == number) }

  locked = @lock_and_refresh()
  ledger = @load_and_recover(locked)
  at = @find_kept_draft(locked, ledger, number)
  draft = Job { ..ledger.jobs[at], author, turn: ledger.last_turn + 1, lost_to: none }
  @claim_draft(locked, ledger, @snapshot(locked, ledger).conversation_of_job(at), draft, again)
}

pub fn Folder.discard_draft(self, number: Int) {
  // It never removes another draft, or one that a founder has open.
  claim before Folder.remove_draft(_, _, _, removed) {
    removed == number
      and last Folder.is_open(_, _, checked) returned false
      and checked.number == number
      and checked.kind is :draft
  }

  locked = lock(@top)
  ledger = @load_and_recover(locked)
  _ = @find_kept_draft(locked, ledger, number)
  @remove_draft(locked, ledger, number)
}

// Returns the draft's index in the ledger, and fails if someone has it open.
fn Folder.find_kept_draft(self, locked: FolderLock, ledger: Ledger, number: Int) -> Size {
  claim if succeeds {
    result < ledger.jobs.size and ledger.jobs[result].number == number
  }

  at = ledger.find_job(:draft, number) else fail refuse("there's no draft {number}")
  if @is_open(locked, ledger.jobs[at]) {
    fail refuse("{ledger.jobs[at].author} has draft {number} open")
  }

  at
}

fn Folder.claim_draft(
  self,
  locked: FolderLock,
  take ledger: Ledger,
  take conversation: Conversation,
  draft: Draft,
  again: Bool,
) -> Claim {
  proved require draft.turn > ledger.last_turn
  claim if succeeds { result.job.number == draft.number and result.is_recorded() }
  claim if succeeds { identical(result.conversation, old conversation) }

  conversation.check_claim(draft.to, again)
  io.make_folders(@draft_folder(draft.number))
  draft_lock = @lock_job(locked, draft)
  Claim { job: take_turn(locked, ledger, conversation, draft), conversation, lock: draft_lock }
}

// Removes a draft that has no text, and no swap file or backup in which an editor may have some.
pub fn Folder.discard_if_untouched(self, held: Claim) -> Bool {
  claim before Folder.remove_draft(_, _, _, removed) {
    removed == held.job.number
      and last Folder.read_draft(_, removed) returned saved
      and draft_file.reply_in(saved.file).is_empty()
  }

  number = held.job.number
  has_other_files = io.list_names(@draft_folder(number)).any(name => name != "reply.txt")
  if has_other_files or not draft_file.reply_in(@read_draft(number).file).is_empty() {
    return false
  }

  locked = lock(@top)
  @remove_draft(locked, @load_and_recover(locked), number)
  true
}

fn Folder.remove_draft(self, locked: FolderLock, take ledger: Ledger, number: Int) {
  ledger.remove_draft(number)
  save(locked, ledger)
  io.remove_tree(@draft_folder(number))
}
