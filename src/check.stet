// The check, which a reply has to pass before it's queued, and a close before it's made.
part of folder

// What the check found. `job` is the one that was checked, as the ledger had it.
pub data Attempt { verdict: Verdict, conversation: Conversation, job: Job }

// A ledger was saved in which this claim has every name of the conversation.
spec fn has_saved_claim(number: Int, conversation: Conversation) -> Bool {
  any save(_, saved) returned _ {
    saved.jobs.any(job => job.number == number and job.links == conversation.links())
  }
}

// Judges the job that's held. If it can't go through, its author is about to be shown the mail that
// has come since, so that's added to its claim first.
fn Folder.check(
  edit self,
  locked: FolderLock,
  edit ledger: Ledger,
  held: Claim,
  seen: Seen,
) -> Attempt {
  claim if succeeds and result.verdict is not :clear {
    has_saved_claim(held.job.number, result.conversation)
  }

  at = ledger.find_job(held.job.kind, held.job.number) else match held.job.kind {
    :draft => fail refuse("draft {held.job.number} is no longer in the ledger")
    :close => fail refuse("this close is no longer in the ledger")
  }

  attempt = @judge(locked, ledger, at, seen)
  if attempt.verdict is not :clear {
    ledger.jobs[at] = archived.remember(attempt.conversation, attempt.job)
    save(locked, ledger)
  }

  attempt
}

// Looks at the folder as it is now, and judges the job that's at this index in the ledger.
fn Folder.judge(edit self, locked: FolderLock, ledger: Ledger, at: Size, seen: Seen) -> Attempt {
  claim before Folder.snapshot { Inbox.refresh returned _ }
  claim if succeeds {
    last Folder.snapshot(_, _, ledger) returned now
      and identical(result.conversation, now.conversation_of_job(at))
  }

  claim if succeeds {
    result.verdict == result.conversation.verdict(ledger.jobs[at], seen.keys)
  }

  claim if succeeds and result.verdict is :clear {
    result.conversation.messages.all(message => seen.keys.has(message.key))
  }

  @inbox.refresh()
  conversation = @snapshot(locked, ledger).conversation_of_job(at)
  job = ledger.jobs[at]
  Attempt { verdict: conversation.verdict(job, seen.keys), conversation, job }
}
