// Claims on conversations. Each job has a folder, which its program keeps locked. The system lets
// go of that lock however the program ends, so a claim is never stale and needs no time limit.
part of folder

// A job that this program has locked, and its conversation as that was at the time.
pub type Claim { pub readonly job: Job, pub readonly conversation: Conversation, lock: io.Lock }

// This is the claim that was added to the ledger, and it covers this conversation.
spec fn Claim.is_recorded(self) -> Bool {
  Ledger.add_claim(job: @job) returned _ and @job.links == @conversation.links()
}

// This needs the folder's lock, or another program could take this try for a claim.
fn Folder.lock_job(self, _locked: FolderLock, job: Job) -> io.Lock {
  own = match job.kind {
    :draft => @draft_folder(job.number)
    :close => @closing_folder(job.number)
  }

  io.lock("{own}/", 0s)
}

fn Folder.is_open(self, locked: FolderLock, job: Job) -> Bool {
  _lock = @lock_job(locked, job) catch e {
    if e.reason is :busy | :missing { return e.reason is :busy }
    fail e
  }

  false
}

// Returns a number for a new job, which is later than every turn so far. It skips the folders that
// are there, since a ledger that has been restored, or begun again, is behind them.
fn Folder.free_number(self, ledger: Ledger) -> Int {
  claim if succeeds { result > ledger.last_turn }

  var number = ledger.last_turn + 1
  while io.exists(@draft_folder(number)) or io.exists(@closing_folder(number)) { number += 1 }
  number
}

// Saves a job's claim on the whole conversation, and returns the job as it was saved.
fn take_turn(locked: FolderLock, take ledger: Ledger, conversation: Conversation, job: Job) -> Job {
  proved require job.turn > ledger.last_turn

  claimed = archived.remember(conversation, job)
  ledger.add_claim(claimed)
  save(locked, ledger)
  claimed
}
