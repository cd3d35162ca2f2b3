// Queuing a reply, once and only once.
//
// The reply is staged in a hidden file, the ledger notes that it's on its way, and the file is
// renamed to outbox/NAME.eml. That rename is what queues it. The sender may remove it at once, so
// after a crash it's the staged file that tells what happened: if it's gone, the reply was queued.
part of folder

// It's in outbox/ already, because a power cut can leave a move between folders half done.
fn Folder.staged_file(self) -> Path { "{@top}/outbox/.staged" }

pub fn Folder.try_to_queue(edit self, held: Claim, text: Str, seen: Seen) -> Attempt {
  // The reply has the text that was given, and is for the draft that's held.
  claim before outgoing.compose(_, _, draft, words) {
    draft.number == held.job.number and words == text
  }

  claim before outgoing.record(mail, saved, conversation, draft) {
    last outgoing.compose(saved, conversation, draft) returned composed and composed == mail
  }

  // It's that draft which is judged, by all that the ledger records and by what its author saw.
  claim before Folder.judge(_, _, judged, at, shown) {
    last Folder.load_and_recover returned saved
      and judged.jobs == saved.jobs
      and judged.replies == saved.replies
      and judged.marks == saved.marks
      and at < judged.jobs.size
      and judged.jobs[at].number == held.job.number
      and identical(shown, seen)
  }

  // A reply answers only messages that its author has been shown.
  claim before Folder.publish {
    last outgoing.record returned reply and reply.answered.all(key => seen.keys.has(key))
  }

  // It's queued only once the saved ledger says that it's on its way, or a crash could repeat it.
  claim before Folder.publish {
    last outgoing.compose returned mail
      and last outgoing.record(mail) returned reply
      and last save(_, saved) returned _
      and saved.queuing is some(queuing)
      and queuing.reply == reply
      and queuing.draft == held.job.number
  }

  // The founder is told that the reply was queued only if it was.
  claim if succeeds and result.verdict is :clear { Folder.publish returned _ }

  // Otherwise they're shown the conversation, so the saved claim has all of it by then.
  claim if succeeds and result.verdict is not :clear {
    has_saved_claim(held.job.number, result.conversation)
  }

  locked = lock(@top)
  var ledger = @load_and_recover(locked)
  first = @check(locked, edit ledger, held, seen)
  if first.verdict is not :clear { return first }

  name = unique_name()
  mail = outgoing.compose(ledger, first.conversation, first.job, text, name, Clock.now())
  io.save(@staged_file(), mail.contents)
  ledger.queuing = Queuing {
    reply: outgoing.record(mail, ledger, first.conversation, first.job, seen.messages),
    draft: held.job.number,
    rivals: first.conversation.rivals_of(held.job.number),
  }

  save(locked, ledger)
  io.save(@sent_file(mail.key), mail.contents)

  // Those saves take a while, and a delivery script needn't wait for the lock. So look once more.
  last = @check(locked, edit ledger, held, seen)
  if last.verdict is :clear { @publish(locked, name) }

  // The reply is recorded, or taken back, in just the way that it would be after a crash.
  _ = @load_and_recover(locked)
  last
}

fn Folder.publish(self, _locked: FolderLock, name: Str) {
  io.rename(@staged_file(), "{@top}/outbox/{name}.eml")
}

// Settles a reply that the ledger says is on its way. One that's still staged goes back to being a
// draft, and is never queued from here, since mail may have come that its author hasn't seen.
fn Folder.settle_queuing(self, locked: FolderLock, edit ledger: Ledger) {
  // A draft is removed, and its reply recorded, only if the staged file has gone.
  claim before io.remove_tree { io.exists(@staged_file()) returned false }
  claim before Ledger.record_queued { io.exists(@staged_file()) returned false }

  queuing = ledger.queuing.take() else return
  if io.exists(@staged_file()) {
    io.remove(@sent_file(queuing.reply.key))
    save(locked, ledger)
    io.remove(@staged_file())  // Any sooner, and a crash would make the reply look queued.
  } else {
    io.sync("{@top}/outbox")  // A crash may have come before the rename was synced.
    io.remove_tree(@draft_folder(queuing.draft))
    ledger.record_queued(queuing)
    save(locked, ledger)
  }
}
