// One founder's turn at one draft, from the claim until the draft is put down.
import io
import system
import ./display
import ./editor
import ./folder { Claim, Folder }
import ./message { Message }
import ./refusal { refuse }
import ./seen { Seen }

type Session { folder: Folder, held: Claim, seen: Seen }

type Choice = edit_again | keep

pub fn run(take folder: Folder, take held: Claim) {
  messages = copy held.conversation.messages
  var session = Session { folder, held, seen: Seen.new() }
  session.show(messages)
  session.open_editor()
  loop {
    match session.ask() {
      :edit_again => session.open_editor()
      :keep => fail refuse(session.put_down())
    }
  }
}

fn Session.show(edit self, messages: [Message]) {
  for message in messages { @seen.show(message, @folder.read(message) else continue) }
}

fn Session.open_editor(self) {
  file = @folder.prepare_draft(@held, @seen.transcript)
  if not editor.open(file) { say("The editor ended with an error.") }
  io.sync(file) catch io.Error { reason: :missing, .. } {}
}

// There's no default, and the end of the input keeps the draft.
fn Session.ask(self) -> Choice {
  loop {
    io.write_stdout("Reply to {display.safe(@held.draft.to)}: [e]dit or [k]eep as a draft? ")
    answer = io.read_stdin_line(system.no_limit) else {
      say("")
      return :keep
    }

    match answer.trim().lower_ascii().utf8_lossy() {
      "e" | "edit" => return :edit_again
      "k" | "keep" => return :keep
      else => {}
    }
  }
}

// Returns what became of the draft.
fn Session.put_down(self) -> Text {
  if @folder.discard_if_untouched(@held) {
    return "nothing was written, so nothing is queued or kept"
  }

  "not queued, but kept as draft {@held.draft.number}"
}

fn say(line: Str) { io.write_stdout("{display.safe(line)}\n") }
