// The shared folder: a Maildir, with an outbox and this program's own files beside its mail.
import file_details
import io
import json
import smtp
import uuid

part check, claims, drafts, editing, marks, outbox

import extra/mime
import ./archived
import ./conversation { Conversation, Verdict }
import ./draft_file
import ./failed_edit { SavedDraft }
import ./folder_lock { FolderLock, lock }
import ./inbox { Contents, Inbox }
import ./ledger { Draft, Job, Ledger, Mark, MarkKind, Queuing }
import ./message { Action, Message }
import ./outgoing
import ./refusal { refuse }
import ./seen { Seen }
import ./snapshot { Snapshot }

pub type Folder { top: Path, inbox: Inbox }

// This isn't a Refusal, since it may pass by itself, as when the folder's disk is mounted.
pub data NotSetUp { reason: Text }

fn ledger_file(top: Path) -> Path { "{top}/one-reply/ledger.json" }
fn incoming_file(top: Path, name: Str) -> Path { "{top}/tmp/{name}" }
fn Folder.sent_file(self, key: Str) -> Path { "{@top}/one-reply/sent/{key}.eml" }

pub fn Folder.open(top: Path) -> Folder {
  enter(top)
  Folder { top, inbox: Inbox.new(top, load(top).address) }
}

fn enter(top: Path) {
  if not io.exists(ledger_file(top)) {
    fail NotSetUp { reason: "{top.display()} isn't set up yet, so run init first" }
  }

  share_new_files(top)
}

// Sets a folder up, or changes the sender of one that's in use.
pub fn Folder.create(top: Path, sender: Str) {
  [mailbox] = mime.parse_mailboxes_lossy(sender) else fail refuse("give one address to send from")
  if smtp.Address.parse(mailbox.address) is none
      or mailbox.name.chars.any(c => c.is_unsafe_to_print()) {
    fail refuse("mail can't be sent from {sender}")
  }

  io.make_folders(top)
  share_new_files(top)
  locked = lock(top)
  for name in ["tmp", "new", "cur", "outbox", "one-reply"] { io.make_folders("{top}/{name}") }
  for name in ["drafts", "sent"] { io.make_folders("{top}/one-reply/{name}") }

  var ledger = load(top) catch io.Error { reason: :missing, .. } {
    Ledger { name: "", address: "" }
  }

  (ledger.name, ledger.address) = (mailbox.name, mailbox.address)
  save(locked, ledger)
}

// Gives new files the folder's own permissions, or one founder's umask could shut the other out.
fn share_new_files(top: Path) {
  details = file_details.metadata(top, follow: true) else fail io.error(top, :missing)
  _ = ProcessControl.umask(~details.mode & 0o077)
}

fn load(top: Path) -> Ledger {
  ledger = json.decode_saved<Ledger>(io.read(ledger_file(top))) catch json.Error(problem) {
    fail refuse("{ledger_file(top).display()} is damaged: {problem}")
  }

  if not ledger.has_sound_counts() {
    fail refuse("{ledger_file(top).display()} is damaged: a count is out of range")
  }

  ledger
}

// Loads the ledger, and finishes or undoes what a program left half done when it ended. So this may
// save the ledger and remove files, even in a command that only prints.
fn Folder.load_and_recover(self, locked: FolderLock) -> Ledger {
  claim if succeeds { result.queuing is none }

  var ledger = load(@top)
  @settle_queuing(locked, edit ledger)
  @drop_dead_closes(locked, edit ledger)
  ledger
}

fn save(locked: FolderLock, ledger: Ledger) {
  io.save(ledger_file(locked.top), json.encode(ledger))
}

pub fn Folder.look(edit self) -> Snapshot {
  @inbox.refresh()
  locked = lock(@top)
  @snapshot(locked, @load_and_recover(locked))
}

// Takes the folder's lock, and catches up with the mail. The first look is the slow one, so it's
// made without the lock. The second finds what came meanwhile, which may join two conversations.
fn Folder.lock_and_refresh(edit self) -> FolderLock {
  @inbox.refresh()
  locked = lock(@top)
  @inbox.refresh()
  locked
}

fn Folder.snapshot(self, locked: FolderLock, ledger: Ledger) -> Snapshot {
  // It has every message of the inbox, every queued reply and every mark, and nothing else.
  claim if succeeds {
    is_permutation(result.messages, @inbox.messages() + ledger.messages())
  }

  // It has every job, and a job is free only if its lock was found to be.
  claim if succeeds {
    result.jobs == ledger.jobs and every job in ledger.jobs {
      result.open_jobs.has(job.number) or Folder.is_open(job: job) returned false
    }
  }

  var messages = @inbox.messages() + ledger.messages()
  message.sort_by_time(edit messages)
  var open_drafts = Set<Int>()
  for job in ledger.jobs {
    if @is_open(locked, job) { _ = open_drafts.add(job.number) }
  }

  Snapshot { messages, jobs: ledger.jobs, open_jobs: open_drafts }
}

// Returns none if the message is no longer in the folder.
pub fn Folder.read(edit self, message: Message) -> Contents? {
  claim if succeeds and result is some(found) {
    if message.kind is :reply(_) {
      found.path == @sent_file(message.key)
        and (io.read(found.path) returned found.bytes or io.read(found.path) failed _)
    } else if message.kind is :close(mark) | :reopen(mark) {
      found.bytes == mark.why.bytes
    } else {
      Inbox.read(key: message.key) returned result
    }
  }

  match message.kind {
    :reply(_) => @read_reply(message.key)
    :close(mark) | :reopen(mark) => Contents { path: ledger_file(@top), bytes: copy mark.why.bytes }
    :customer | :automatic | :own => @inbox.read(message.key)
  }
}

fn Folder.read_reply(self, key: Str) -> Contents {
  path = @sent_file(key)
  bytes = io.read(path) catch io.Error { reason: :missing, .. } {
    "\n[Its copy has been removed.]".bytes
  }

  Contents { path, bytes }
}

// Adds a message. It takes the lock, so it can't come between a reply's last check and its queuing.
// It doesn't read the ledger, so that a damaged one can't make a customer's mail bounce.
pub fn deliver(top: Path, contents: [u8]) {
  // It succeeds only once the whole message has been saved, and that file has been moved on.
  claim if succeeds {
    last unique_name returned name
      and io.save(incoming_file(top, name), contents) returned _
      and io.rename(incoming_file(top, name), _) returned _
  }

  if contents.is_empty() { fail refuse("there's no message on standard input") }
  enter(top)
  name = unique_name()
  io.save(incoming_file(top, name), contents)
  move_to_new(lock(top), name)
}

fn move_to_new(locked: FolderLock, name: Str) {
  io.rename(incoming_file(locked.top, name), "{locked.top}/new/{name}")
}

// Returns a file name that no other run will choose. These sort in the order that they were made.
fn unique_name() -> Text { "{Clock.now().micros()}-{uuid.v4(Random.bytes(16))}" }
