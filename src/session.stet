// One founder's turn at one draft or close, from the claim until it goes through or is put down.
import io
import system
import tasks
import ./conversation { Conversation }
import ./display
import ./draft_file { Flaw }
import ./editor
import ./failed_edit { EditAgain }
import ./folder { Attempt, Claim, Folder }
import ./message { Message }
import ./refusal { refuse }
import ./seen { Seen }

type Session {
  folder: Folder,
  held: Claim,
  seen: Seen,
  other_drafts: Text = "",
  editor_failed: Bool = false,  // the last time that it was opened
}

type Choice = send | edit_again | keep

// Succeeds only if the reply was queued.
pub fn run(take folder: Folder, take held: Claim) {
  var session = Session { folder, held, seen: Seen.new() }
  session.converse() catch io.Error(problem) {
    number = session.held.job.number
    io.print_error("one-reply: draft {number} is kept, unless list shows that it was queued")
    fail problem
  }
}

// Succeeds only if the conversation was closed.
pub fn run_close(take folder: Folder, take held: Claim, why: Str) {
  var session = Session { folder, held, seen: Seen.new() }
  session.show(session.held.conversation.messages)
  session.show_other_drafts(session.held.conversation)
  while ask_to_close() {
    attempt = session.folder.try_to_close(session.held, why, session.seen)
    session.report(attempt, "Closed.")
    match attempt.verdict {
      :clear => return
      :unseen(_) => {}
      :lost(_) => break
    }
  }

  session.folder.give_up_close(session.held)
  fail refuse("not closed")
}

spec fn has_edit_ended_well() -> Bool {
  last editor.open returned true and last Folder.finish_editing returned true
}

fn Session.converse(edit self) {
  // Once the editor has failed, nothing is queued until an edit ends well.
  claim before Folder.try_to_queue { has_edit_ended_well() }

  @show(@held.conversation.messages)
  @show_other_drafts(@held.conversation)
  @open_editor()
  loop {
    // The flag stands for how the editor last ended.
    invariant @editor_failed or has_edit_ended_well()

    match @ask() {
      :send => if @try_to_send() { return }
      :edit_again => @open_editor()
      :keep => fail refuse(@put_down())
    }
  }
}

// Returns whether the reply was queued. If not, the author keeps the claim and is asked again. It
// fails if an earlier claim has won.
fn Session.try_to_send(edit self) -> Bool {
  // What's sent is all of the draft's text, as it was just read.
  claim before Folder.try_to_queue(_, held, words) {
    last Folder.read_draft(_, held.job.number) returned saved
      and words.bytes == draft_file.reply_in(saved.file)
  }

  // It's also all that `show` would print of the draft, so nothing that a save lost is left out.
  claim before Folder.try_to_queue(_, held, words) {
    last Folder.read_draft(_, held.job.number) returned saved
      and words.bytes == saved.recovered_text()
  }

  // No line of it has a #| that a reflow could have moved there, along with a private note.
  claim before Folder.try_to_queue(_, _, words) {
    every line in words.lines() { not line.trim_start().contains(" #|") }
  }

  saved = @folder.read_draft(@held.job.number)
  text = draft_file.text_to_send(saved.whole_reply(@editor_failed)) catch problem {
    match problem {
      EditAgain(reason) => say(advice_after(reason))
      Flaw(flaw) => explain(flaw)
    }

    return false
  }

  attempt = @folder.try_to_queue(@held, text, @seen)
  @report(attempt, "Queued the reply to {@held.job.to}.")
  if attempt.verdict is :lost(_) { fail refuse(@put_down()) }
  attempt.verdict is :clear
}

table advice_after(reason: EditAgain) -> Str {
  :lost_text     => "The draft was cut off as it was saved. Edit it to get the whole text back."
  :ends_in_zeros => "The draft was cut off as it was saved, and ends in zeros. Edit it to finish it."
  :editor_failed => "The editor failed, so edit again and check that the draft is whole."
}

fn explain(flaw: Flaw) {
  match flaw {
    :not_utf8 => say("The draft isn't in UTF-8. Save it as that, and send it again.")
    :empty => say("The draft is empty.")
    :reflowed(line) => {
      say("This line has #| after its first word, so the draft may have private notes in it:")
      say("    {line}")
      say("Edit the draft, and take out all that came from the conversation below it.")
    }
  }
}

// Tells the founder how the attempt went, and shows them what they've missed.
fn Session.report(edit self, attempt: Attempt, success: Str) {
  match attempt.verdict {
    :clear => say(success)
    :unseen(missed) => {
      say("")
      @show(missed)
      @show_other_drafts(attempt.conversation)
      say("Held back, because of the {missed.size.with_noun("message", "messages")} above.")
      drop_typed_ahead()
    }
    :lost(winner) => {
      say("")
      @show(attempt.conversation.messages.filter(message => not @seen.keys.has(message.key)))
      say("This conversation has turned out to be part of one that {winner} claimed first.")
    }
  }
}

// A second "s" or "y" that was typed before the new mail appeared isn't a decision about that mail.
fn drop_typed_ahead() {
  if not Terminal.is_terminal(:input) { return }

  // In its normal mode, a terminal keeps back a line that hasn't been entered.
  switched = Terminal.set_input_mode(:raw)
  while tasks.limit_waits(20ms, () => Stdin.read(4096)) is :ok(_) {}
  if switched is :done(usual) { _ = Terminal.set_input_mode(usual) }
}

fn Session.show(edit self, messages: [Message]) {
  for message in display.in_order(messages) {
    @seen.show(message, @folder.read(message) else continue)
  }
}

fn Session.show_other_drafts(edit self, conversation: Conversation) {
  @other_drafts = conversation.drafts()
    .filter(draft => draft.number != @held.job.number)
    .map(draft => display.draft(conversation, draft, @folder.look_at_draft(conversation, draft)))
    .join("")
  io.write_stdout(@other_drafts)
}

fn Session.open_editor(edit self) {
  // The older text comes first, where it can't be missed, since a good edit is the end of it.
  number = @held.job.number
  older = display.older_sections(number, @folder.read_draft(number))
  file = @folder.prepare_draft(@held, older + @seen.transcript + @other_drafts)
  exited_well = editor.open(file)
  if not exited_well { say("The editor ended with an error.") }
  @editor_failed = not @folder.finish_editing(@held, exited_well)
  if exited_well and @editor_failed { say("The editor failed, since its save was cut off.") }
}

// There's no default, and the end of the input keeps the draft.
fn Session.ask(self) -> Choice {
  loop {
    question = "Reply to {display.safe(@held.job.to)}: [s]end, [e]dit or [k]eep as a draft? "
    match read_answer(question) else "keep" {
      "s" | "send" => return :send
      "e" | "edit" => return :edit_again
      "k" | "keep" => return :keep
      else => {}
    }
  }
}

fn ask_to_close() -> Bool {
  loop {
    match read_answer("Close this conversation? [y]es or [n]o: ") else "no" {
      "y" | "yes" => return true
      "n" | "no" => return false
      else => {}
    }
  }
}

// Returns none at the end of the input.
fn read_answer(question: Str) -> Text? {
  io.write_stdout(question)
  answer = io.read_stdin_line(system.no_limit) else {
    say("")
    return none
  }

  answer.trim().lower_ascii().utf8_lossy()
}

// Returns what became of the draft.
fn Session.put_down(self) -> Text {
  if @folder.discard_if_untouched(@held) {
    return "nothing was written, so nothing is queued or kept"
  }

  "not queued, but kept as draft {@held.job.number}"
}

fn say(line: Str) { io.write_stdout("{display.safe(line)}\n") }
