// one-reply FOLDER COMMAND
//
// Answers mail from a shared folder, one founder at a time.
import cli
import io
import system
import ./folder { Folder }
import ./refusal { Refusal }

// Answers mail from a shared Maildir, so that no customer is answered twice.
data Options { folder: cli.File, command: Command }

Options is cli.Cli { folder as "FOLDER", command as "COMMAND" }

type Command =
  // set the folder up, to send from an address such as 'Shop <help@shop.example>'
  | init(sender: Text)
  | deliver  // add the message that's on standard input

fn run(top: Path, command: Command) {
  match command {
    :init(sender) => Folder.create(top, sender)
    :deliver => Folder.open(top).deliver(io.read_stdin())
  }
}

fn main() -> u8 {
  options = cli.read<Options>("one-reply") catch e { return cli.report(e) }
  run(options.folder.path(), options.command) catch e {
    return match e {
      Refusal(refusal) => io.report(1, "one-reply: {system.unquoted_line(refusal.reason)}")
      io.Error(problem) => io.report(3, "one-reply: {problem}")
    }
  }

  0
}
