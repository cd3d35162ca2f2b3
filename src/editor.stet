// Runs the founder's editor, which is the only other program that this one starts.
import exec
import sockets

// Opens a file in the founder's editor, and returns whether that ended well. The file
// is edited where it is, so whatever has been saved outlives this program.
pub fn open(file: Path) -> Bool {
  editor = setting("VISUAL") else setting("EDITOR") else "vi"

  // The editor replaces the shell, so that it's the one that is signaled if this program dies.
  line = "exec env {editor} \"$@\""
  command = exec.any_program("sh", ["-c", line, "editor", exec.path_argument(file)])
  options = exec.Start {
    input: :inherit,
    output: :inherit,
    error: :inherit,
    group: :inherit,
    parent_death_signal: :hup,  // An editor takes this as its cue to rescue unsaved text.
  }

  // Ctrl-C belongs to the editor, and mustn't end the claim behind its back.
  sockets.ignore_signals([:int, :quit], () => {
    (exec.run(command, options).status is :exited(0)) catch _ { false }
  })
}

fn setting(name: Literal) -> Text? {
  value = try Env.get(name)
  if value.is_blank() { none } else { "{value}" }
}
