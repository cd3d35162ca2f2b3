// Runs the real main on a simulated machine. The tests are in scenarios/, with a file for each
// rule, and these are the helpers that they share.
import io
import json
import system
import tasks
import extra/mime
import server/scenarios {
  CommandResult, HostProcess, becomes_true, main_host, read_file, run_command, start_command, wait,
  write_file,
}
import ./draft_file
import ./ledger { Ledger }
import ./message

// ---- The machine

// Stands in for the editor. It adds the text in TYPED to the file, and fails if EDITOR_FAILS is
// set and it hasn't been mended. With SAVES_ONLY, it leaves just that many bytes in the file, and
// then as many zeros as ZEROS says. With STAYS_OPEN, it waits.
fn fake_editor() -> u8 {
  file = system.any_path(Env.args().last() else panic("the editor is given a file"))
  {
    edited = concat([io.read(file), Env.get("TYPED") else ""])
    size = Env.get("SAVES_ONLY")?.to_int() else edited.size
    zeros = "\0".repeat(Env.get("ZEROS")?.to_int() else 0)
    io.save(file, concat([edited[..size], zeros]), durable: false)
  } catch _ {
    return 2
  }

  if Env.get("STAYS_OPEN") is not none { _ = tasks.sleep(1h) }
  is_mended = io.exists("mail/editor-is-mended") catch _ { return 2 }
  if Env.get("EDITOR_FAILS") is none or is_mended { 0 } else { 1 }
}

// Runs a test on a machine where the folder "mail" has been set up.
pub fn with_folder(scene: fn()) {
  scenarios.run(main, autostart: false, other_programs: _ => fake_editor(), () => {
    expect run_command("mail init 'Shop <help@shop.test>'") == CommandResult {}
    scene()
  })
}

// Returns the contents of the files in one of the Maildir's folders, in order of name.
pub fn files_in(folder: Str, suffix: Str = "") -> List<Text> {
  paths = main_host().edit_disk(disk => disk.files.keys()).sorted()
  paths
    .filter(path => path.starts_with("mail/{folder}/") and path.ends_with(suffix))
    .filter_map(path => read_file(path))
}

pub const ledger_path = "mail/one-reply/ledger.json"

// Returns all that's in the program's own folder.
pub fn own_files() -> (List<Text>, List<Text>) {
  names = main_host().run_function(() => {
    io.list_names("mail/one-reply") + io.list_names("mail/one-reply/drafts")
  })

  (names.sorted(), files_in("one-reply"))
}

pub fn no_close_is_left() -> Bool {
  not own_files().0.any(name => name.starts_with("closing"))
    and json.decode_saved<Ledger>(read_file(ledger_path) else "").jobs
      .all(job => job.kind is :draft)
}

// ---- Mail

// Delivers a message as a script would, with no lock, and returns its handle. Its name is also its
// ID, its subject and part of its text. `parents` are the names of the messages that it follows.
pub fn deliver(
  name: Str,
  parents: [Str] = [],
  sender: Str = "cy@a.test",
  fields: Str = "",
) -> Text {
  references = parents.map(parent => "<{parent}@test>").join(" ")
  contents = """
    From: {sender}
    Subject: {name}
    Message-ID: <{name}@test>
    References: {references}
    {fields}
    The text of {name}.
    """
  wait(1s)
  write_file("mail/new/{name}", contents)
  message.key_of_file(name, contents.size).first_bytes(8)
}

pub const automatic = "Auto-Submitted: auto-replied\n"

// Delivers a message with this text, in the conversation of the message "refund".
pub fn follow_up(name: Str, text: Str, fields: Str = "") -> Text {
  deliver(name, ["refund"], fields: "{fields}\n{text}")
}

pub const question = "From: cy@a.test\nSubject: Refund\nMessage-ID: <a@t>\n\nCan I have one?\n"
pub const login = "From: di@b.test\nSubject: login\n\nI can't log in"
pub const login_id = message.key_of_file("login", login.size)
pub const late_mail = "From: cy@a.test\nSubject: stop\nReferences: <refund@test>\n\nCancel that"

// Returns a long text in which every word is different, and the words.
pub fn long_text(lines: Int, words_per_line: Int) -> (Text, List<Text>) {
  words = List.filled_by(lines * words_per_line, n => "w{n}")
  (words.chunks(words_per_line).map(line => line.join(" ")).join("\n"), words)
}

// Returns the words of a long text that were printed, in order.
pub fn long_words_in(printed: Str) -> List<Text> {
  printed.words().filter(word => word.strip_prefix("w")?.to_u64() is not none).map(word => "{word}")
}

// These move a message out of the folder and back, which keeps its time.
pub fn archive(name: Str) {
  main_host().run_function(() => io.rename("mail/new/{name}", "mail/{name}"))
}

pub fn restore(name: Str) {
  main_host().run_function(() => io.rename("mail/{name}", "mail/new/{name}"))
}

// Makes everything that the ledger records look as if a clock that was far ahead had dated it.
pub fn date_ledger_ahead() {
  write_file(ledger_path, (read_file(ledger_path) else "").replace(`"2027-03-`, `"2099-03-`))
}

// ---- Founders

pub const close_prompt = "Close this conversation? [y]es or [n]o: "

pub fn prompts(founder: HostProcess) -> Int {
  founder.stdout().count("as a draft? ") + founder.stdout().count(close_prompt)
}

// Starts a command that opens the editor, types the text there, and leaves it at its prompt.
// `settings` are more variables for fake_editor.
pub fn begin(name: Str, command: Str, text: Str, settings: Str = "") -> HostProcess {
  founder = start_command("USER={name} TYPED='{text}' {settings} mail {command}")
  expect becomes_true(5s, () => prompts(founder) == 1)
  founder
}

// Answers the prompt, and returns what's printed until the next one or the end.
pub fn choose(founder: HostProcess, choice: Str) -> Text {
  (printed, asked) = (founder.stdout().size, prompts(founder))
  founder.type_text("{choice}\n")
  expect becomes_true(5s, () => prompts(founder) > asked or founder.exit_code() is not none)
  founder.stdout()[printed..] + founder.stderr()
}

pub fn answer(name: Str, command: Str) {
  expect run_command("TYPED=Done mail {command} --as {name}", input: "s\n").exit_code == 0
}

// Starts a close, and leaves it at its prompt.
pub fn begin_close(name: Str, id: Str) -> HostProcess { begin(name, "close {id}", "") }

pub fn close_as(name: Str, id: Str) { expect choose(begin_close(name, id), "y") == "Closed.\n" }

// Leaves Ann's draft 1 kept, so that `resume` can be run from start to end with its input piped.
pub fn keep_a_draft() {
  _ = choose(begin("ann", "reply {deliver("refund")}", "On its way"), "k")
}

// Leaves Ann's draft 1 kept, and Bob's draft 2 in another conversation.
pub fn keep_two_drafts() {
  keep_a_draft()
  write_file("mail/new/login", login)
  _ = choose(begin("bob", "reply {login_id}", "Try again"), "k")
}

pub type Turn = reply | close

pub fn Turn.begin(self, name: Str, id: Str) -> HostProcess {
  begin(name, "{@name} {id}", "From {name}")
}

pub fn Turn.state(self) -> Text {
  if self is :close { "closed" } else { "answered" }
}

pub fn Turn.confirm(self, founder: HostProcess) -> Text {
  choose(founder, if self is :close { "y" } else { "s" })
}

// ---- What commands print and save

pub fn refused(reason: Str) -> CommandResult {
  CommandResult { exit_code: 1, stderr: "one-reply: {reason}\n" }
}

pub const queued = "Queued the reply to cy@a.test.\n"

pub fn reopened(address: Str) -> CommandResult { CommandResult { stdout: "Reopened {address}.\n" } }

pub const nobody_waiting = refused("nobody in this conversation is waiting")

// Returns each listed conversation's state and subject.
pub fn states(options: Str = "--all") -> List<Text> {
  listed = run_command("mail list {options}")
  expect listed.exit_code == 0
  listed.stdout.lines()[1..].map(line => {
    cells = line.split_text("  ").map(cell => cell.trim()).filter(cell => not cell.is_empty())
    "{cells[1]}: {cells[5]}"
  })
}

// Returns the headings that were printed, without their times and IDs.
pub fn headings(printed: Str) -> List<Text> {
  printed.lines().filter_map(line => "{(try line.strip_prefix("--- ")).cut(',').0}")
}

pub fn indent(text: Str) -> Text {
  text.lines().map(line => if line.is_empty() { "\n" } else { "    {line}\n" }).join("")
}

pub fn draft_path(number: Int) -> Text { "mail/one-reply/drafts/{number}/reply.txt" }

pub fn draft_text(number: Int) -> Text? {
  draft_file.reply_in(try read_file(draft_path(number))).utf8_lossy()
}

// Returns the kept draft that `show` prints for the only conversation.
pub fn kept_draft() -> Text? {
  row = try run_command("mail list").stdout.lines().get(1)
  (_, text) = run_command("mail show {row.first_bytes(8)}").stdout.cut_text("not sent, kept\n")
  "{(try text).trim()}"
}

// Returns each queued reply's recipient and text.
pub fn outbox() -> List<Text> {
  files_in("outbox", ".eml").map(contents => {
    (root, _) = mime.parse(contents, mime.Limits {})
    "{root.headers.get_text("to") else ""}: {root.text_lossy().trim_end()}"
  })
}

// Returns the In-Reply-To and the References of the reply that was queued last.
pub fn last_references() -> (Text?, Text?) {
  headers = mime.Headers.parse(files_in("outbox", ".eml").last() else panic("a reply was queued"))
  (headers.get_text("in-reply-to"), headers.get_text("references"))
}

// ---- Commands to interrupt

// More than the number of file operations that sending takes, or any other command.
pub const operations = 150

// The commands that read the ledger and may save it. None is about Ann's conversation.
pub table OtherCommand | words: Text                        | exit_code: Int {
  list                 | "list"                             | 0
  show                 | "show {login_id}"                  | 0
  reply                | "reply {login_id} --as bob"        | 1
  resume               | "resume 2 --as bob"                | 1
  discard              | "discard 2"                        | 0
  close                | "close {login_id} --as bob"        | 1
  init                 | "init 'Our shop <help@shop.test>'" | 0
}

pub fn OtherCommand.start(self) -> HostProcess {
  start_command("mail {@words}", piped_input: "k\n".bytes)
}

pub type Marking = close | reopen

// Leaves a conversation of two customers and a draft ready for the command, and returns that.
pub fn Marking.prepare(self) -> Text {
  id = deliver("spam")
  _ = deliver("agreed", ["spam"], "di@b.test")
  _ = choose(begin("ann", "reply {id}", "No thanks"), "k")
  if self is :reopen { close_as("ann", id) }
  "{@name} {id} --why Because --as bob"
}

// Returns whether it has happened, and checks that it's then whole.
pub fn Marking.has_happened(self, command: Str) -> Bool {
  shown = run_command("mail show {command.words().get(1) else ""}").stdout
  happened = shown.contains("Because")
  expect shown.count(" by bob") == if happened { 1 } else { 0 }
  expect states().first() == match (self, happened) {
    (:close, false) => "waiting: spam"
    (:close, true) => "closed by bob: spam"
    (:reopen, false) => "closed by ann: spam"
    (:reopen, true) => "waiting: agreed"
  }

  expect shown.contains("No thanks") and no_close_is_left()
  happened
}
