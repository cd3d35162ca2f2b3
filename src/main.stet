// one-reply FOLDER COMMAND
//
// Answers mail from a shared folder, one founder at a time.
import cli
import exec
import io
import system
import ./conversation
import ./display
import ./editor
import ./inbox
import ./ledger
import ./folder { Folder, NotSetUp }
import ./folder_lock
import ./outgoing
import ./refusal { Refusal, refuse }
import ./seen { Seen }
import ./session

// A reply reaches the outbox only after a verdict has cleared it, and one verdict clears one reply.
claim before folder.Folder.publish inside folder.Folder.try_to_queue {
  last folder.Folder.judge returned attempt
    and attempt.verdict is :clear
    and not folder.Folder.publish called
}

// What's queued is the reply that was composed, whole.
claim before folder.Folder.publish inside folder.Folder.try_to_queue {
  last outgoing.compose returned mail and any io.save(path, contents) returned _ {
    contents == mail.contents.bytes and folder.Folder.staged_file returned path
  }
}

// Nothing else reaches the outbox. A file is made only by a save or a rename, just two functions
// rename, and a save goes to one of seven places, none of which the sender looks in.
claim never uses files except [
  files.read,
  io.save,
  io.remove,
  io.remove_tree,
  io.make_folders,
  io.sync,
  io.sync_parent,
  exec.run,  // the founder's editor
  folder_lock.lock,
  folder.Folder.lock_job,
  folder.Folder.publish,
  folder.move_to_new,
]

claim before io.save(path) {
  folder.ledger_file returned path
    or folder.incoming_file returned path
    or folder.Folder.draft_file returned path
    or folder.Folder.backup_file returned path
    or folder.Folder.editing_file returned path
    or folder.Folder.staged_file returned path
    or folder.Folder.sent_file returned path
}

// A draft is removed only by discard, or because it's empty or its reply has been queued.
claim never uses io.remove_tree except [folder.Folder.remove_draft, folder.Folder.settle_queuing]

claim never uses ledger.Ledger.remove_draft except [
  folder.Folder.remove_draft,
  folder.Folder.settle_queuing,
  ledger.Ledger.add_claim,
]

claim never uses folder.Folder.remove_draft except [
  folder.Folder.discard_draft,
  folder.Folder.discard_if_untouched,
]

claim before io.remove(path) {
  folder.Folder.staged_file returned path
    or folder.Folder.sent_file returned path
    or folder.Folder.backup_file returned path
    or folder.Folder.editing_file returned path
    or folder.Folder.closing_folder returned path
}

// What's printed for a message is what was just read for that message.
claim before Seen.show(_, mail, contents) {
  last folder.Folder.read(_, mail) returned some(found) and identical(found, contents)
}

// What's printed for a draft is all that was just recovered of it.
claim before display.draft_section(_, draft, text) {
  last folder.Folder.look_at_draft(_, _, draft) returned saved and text == saved.recovered_text()
}

// The ledger is saved, and a reply is queued, under the same hold of the lock as it was read under.
spec fn is_read_under_one_lock() -> Bool {
  folder_lock.lock.calls.size == 1
    and folder.load called
    and after folder_lock.lock returned _ { folder.load called }
}

claim before folder.save inside folder.Folder.create,
    folder.Folder.look,
    folder.Folder.start_draft,
    folder.Folder.resume_draft,
    folder.Folder.discard_draft,
    folder.Folder.discard_if_untouched,
    folder.Folder.start_close,
    folder.Folder.try_to_close,
    folder.Folder.give_up_close,
    folder.Folder.reopen,
    folder.Folder.try_to_queue {
  is_read_under_one_lock()
}

claim before folder.Folder.publish inside folder.Folder.try_to_queue { is_read_under_one_lock() }

// A claim is recorded only on a whole conversation, of the folder as it is now, that's free.
claim before ledger.Ledger.add_claim(saved, job) inside folder.Folder.start_draft,
    folder.Folder.resume_draft,
    folder.Folder.start_close {
  last folder.Folder.snapshot(_, _, saved) returned now
    and last conversation.Conversation.check_free(claimed) returned _
    and (job.kind is :close or conversation.Conversation.check_claim(claimed, job.to) returned _)
    and now.is_whole(claimed)
    and claimed.holder() is none
    and job.links == claimed.links()
}

// So no claim ever starts out sharing a name with one that another founder still holds.
claim before ledger.Ledger.add_claim(saved, job) inside folder.Folder.start_draft,
    folder.Folder.resume_draft,
    folder.Folder.start_close {
  last folder.Folder.snapshot returned now and every other in saved.jobs {
    if now.open_jobs.has(other.number) and other.lost_to is none {
      every name in job.links { not other.links.has(name) }
    }
  }
}

// The inbox is read again once the lock is held, so a join that came first isn't missed.
spec fn is_refreshed_under_lock() -> Bool {
  folder_lock.lock called and after folder_lock.lock returned _ { inbox.Inbox.refresh returned _ }
}

claim before ledger.Ledger.add_claim inside folder.Folder.start_draft,
    folder.Folder.resume_draft,
    folder.Folder.start_close {
  is_refreshed_under_lock()
}

claim before folder.new_mark inside folder.Folder.try_to_close, folder.Folder.reopen {
  is_refreshed_under_lock()
}

// Answers mail from a shared Maildir, so that no customer is answered twice.
data Options { folder: cli.File, command: Command }

Options is cli.Cli { folder as "FOLDER", command as "COMMAND" }

type Command =
  | init(sender: Text)            // set the folder up, as in: init 'Shop <help@shop.example>'
  | deliver                       // add the message that's on standard input
  | list(Listing)                 // list who is waiting, and the drafts
  | show(id: Text, Showing)       // print a conversation and its drafts
  | reply(id: Text, Replying)     // claim a conversation, and start a draft
  | resume(draft: Int, Resuming)  // claim a conversation, and go on with a draft
  | discard(draft: Int)           // delete a draft
  | close(id: Text, Closing)      // end a conversation's wait, with no reply
  | reopen(id: Text, Reopening)   // make a customer waiting again

data Listing {
  all: Bool,  // list every conversation
}

data Showing {
  full: Bool,  // print quotes of earlier mail, too
}

data Replying {
  author: Text?,  // your name, if it isn't $USER
  to: Text?,      // which of the conversation's customers to answer
  again: Bool,    // write even if the customer has been answered or closed
}

data Resuming {
  author: Text?,  // your name, if it isn't $USER
  again: Bool,    // write even if the customer has been answered or closed
}

data Closing {
  author: Text?,  // your name, if it isn't $USER
  why: Text?,     // the reason, which only the founders see
}

data Reopening {
  author: Text?,  // your name, if it isn't $USER
  to: Text?,      // which of the conversation's customers is waiting
  why: Text?,     // the reason, which only the founders see
}

Replying is cli.Cli { author as "--as NAME", to as "--to ADDRESS" }
Resuming is cli.Cli { author as "--as NAME" }

Closing is cli.Cli { author as "--as NAME", why as "--why TEXT" }

Reopening is cli.Cli {
  author as "--as NAME", to as "--to ADDRESS", why as "--why TEXT"
}

fn author(given: Str?) -> Text {
  name: Str = given else Env.get("USER") else ""
  if name.is_blank() {
    fail refuse("USER isn't set, so say who you are with --as NAME")
  }

  name
}

fn reply(top: Path, id: Str, options: Replying) {
  var folder = Folder.open(top)
  held = folder.start_draft(id, options.to, author(options.author), options.again)
  session.run(folder, held)
}

fn resume(top: Path, number: Int, options: Resuming) {
  var folder = Folder.open(top)
  held = folder.resume_draft(number, author(options.author), options.again)
  session.run(folder, held)
}

fn close(top: Path, id: Str, options: Closing) {
  claim never uses folder.Folder.publish
  claim never uses editor.open

  var folder = Folder.open(top)
  held = folder.start_close(id, author(options.author))
  session.run_close(folder, held, options.why else "")
}

fn reopen(top: Path, id: Str, options: Reopening) {
  claim never uses folder.Folder.publish

  var folder = Folder.open(top)
  question = folder.reopen(id, options.to, author(options.author), options.why else "")
  io.write_stdout(display.reopened(question.address))
}

fn list(top: Path, listing: Listing) {
  var folder = Folder.open(top)
  var conversations = folder.look().conversations()
  conversations.retain(conversation => listing.all or conversation.needs_attention())
  io.write_stdout(display.list(conversations))
}

fn show(top: Path, id: Str, options: Showing) {
  var folder = Folder.open(top)
  conversation = folder.look().find(id)
  var shown = Seen.new()
  for message in display.in_order(conversation.messages) {
    contents = folder.read(message) else continue
    if options.full {
      io.write_stdout(display.message(message, display.body(message, contents).lines))
    } else {
      shown.show(message, contents)
    }
  }

  for draft in conversation.drafts() {
    io.write_stdout(display.draft(conversation, draft, folder.look_at_draft(conversation, draft)))
  }
}

fn run(top: Path, command: Command) {
  match command {
    :init(sender) => Folder.create(top, sender)
    :deliver => folder.deliver(top, io.read_stdin())
    :list(listing) => list(top, listing)
    :show(id, options) => show(top, id, options)
    :reply(id, options) => reply(top, id, options)
    :resume(number, options) => resume(top, number, options)
    :discard(number) => Folder.open(top).discard_draft(number)
    :close(id, options) => close(top, id, options)
    :reopen(id, options) => reopen(top, id, options)
  }
}

fn complain(code: u8, reason: Str) -> u8 {
  io.report(code, "one-reply: {system.unquoted_line(reason)}")
}

// This is EX_TEMPFAIL. A mail server may take any other code as final, and bounce the mail.
const try_again_later = 75

fn main() -> u8 {
  // `deliver` exits 0 only if the message is stored, and turns away only empty input for good.
  claim cli.read<Options> called
  claim not (last cli.read<Options> returned options and options.command is :deliver)
    or result == 75
    or (result == 0 and last io.read_stdin returned input and folder.deliver(_, input) returned _)
    or (result == 1 and last io.read_stdin returned input and input.is_empty())

  options = cli.read<Options>("one-reply") catch e { return cli.report(e) }
  is_delivery = options.command is :deliver
  run(options.folder.path(), options.command) catch e {
    return match e {
      Refusal(refusal) => complain(1, refusal.reason)
      NotSetUp(problem) => complain(if is_delivery { try_again_later } else { 1 }, problem.reason)
      io.Error(problem) =>
        io.report(if is_delivery { try_again_later } else { 3 }, "one-reply: {problem}")
    }
  }

  0
}
