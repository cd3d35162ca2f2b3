// These tests run the real main on a simulated machine.
import io
import json
import system
import tasks
import extra/mime
import server/scenarios {
  CommandResult, HostProcess, becomes_true, main_host, read_file, run_command, start_command, wait,
  write_file,
}
import ./draft_file
import ./ledger { Ledger }
import ./message

// ---- The machine

// Stands in for the editor. It adds the text in TYPED to the file, and fails if EDITOR_FAILS is
// set and it hasn't been mended. With SAVES_ONLY, it leaves just that many bytes in the file, and
// then as many zeros as ZEROS says. With STAYS_OPEN, it waits.
fn fake_editor() -> u8 {
  file = system.any_path(Env.args().last() else panic("the editor is given a file"))
  {
    edited = concat([io.read(file), Env.get("TYPED") else ""])
    size = Env.get("SAVES_ONLY")?.to_int() else edited.size
    zeros = "\0".repeat(Env.get("ZEROS")?.to_int() else 0)
    io.save(file, concat([edited[..size], zeros]), durable: false)
  } catch _ {
    return 2
  }

  if Env.get("STAYS_OPEN") is not none { _ = tasks.sleep(1h) }
  is_mended = io.exists("mail/editor-is-mended") catch _ { return 2 }
  if Env.get("EDITOR_FAILS") is none or is_mended { 0 } else { 1 }
}

// Runs a test on a machine where the folder "mail" has been set up.
pub fn with_folder(scene: fn()) {
  scenarios.run(main, autostart: false, other_programs: _ => fake_editor(), () => {
    expect run_command("mail init 'Shop <help@shop.test>'") == CommandResult {}
    scene()
  })
}

// Returns the contents of the files in one of the Maildir's folders, in order of name.
pub fn files_in(folder: Str, suffix: Str = "") -> List<Text> {
  paths = main_host().edit_disk(disk => disk.files.keys()).sorted()
  paths
    .filter(path => path.starts_with("mail/{folder}/") and path.ends_with(suffix))
    .filter_map(path => read_file(path))
}

pub const ledger_path = "mail/one-reply/ledger.json"

// Returns all that's in the program's own folder.
pub fn own_files() -> (List<Text>, List<Text>) {
  names = main_host().run_function(() => {
    io.list_names("mail/one-reply") + io.list_names("mail/one-reply/drafts")
  })

  (names.sorted(), files_in("one-reply"))
}

pub fn no_close_is_left() -> Bool {
  not own_files().0.any(name => name.starts_with("closing"))
    and json.decode_saved<Ledger>(read_file(ledger_path) else "").drafts
      .all(draft => not draft.is_close)
}

// ---- Mail

// Delivers a message as a script would, with no lock, and returns its handle. Its name is also its
// ID, its subject and part of its text. `parents` are the names of the messages that it follows.
pub fn deliver(
  name: Str,
  parents: [Str] = [],
  sender: Str = "cy@a.test",
  fields: Str = "",
) -> Text {
  references = parents.map(parent => "<{parent}@test>").join(" ")
  contents = """
    From: {sender}
    Subject: {name}
    Message-ID: <{name}@test>
    References: {references}
    {fields}
    The text of {name}.
    """
  wait(1s)
  write_file("mail/new/{name}", contents)
  message.key_of_file(name, contents.size).first_bytes(8)
}

pub const automatic = "Auto-Submitted: auto-replied\n"

// Delivers a message with this text, in the conversation of the message "refund".
pub fn follow_up(name: Str, text: Str, fields: Str = "") -> Text {
  deliver(name, ["refund"], fields: "{fields}\n{text}")
}

pub const question = "From: cy@a.test\nSubject: Refund\nMessage-ID: <a@t>\n\nCan I have one?\n"
pub const login = "From: di@b.test\nSubject: login\n\nI can't log in"
pub const login_id = message.key_of_file("login", login.size)
pub const late_mail = "From: cy@a.test\nSubject: stop\nReferences: <refund@test>\n\nCancel that"

// Returns a long text in which every word is different, and the words.
pub fn long_text(lines: Int, words_per_line: Int) -> (Text, List<Text>) {
  words = List.filled_by(lines * words_per_line, n => "w{n}")
  (words.chunks(words_per_line).map(line => line.join(" ")).join("\n"), words)
}

// Returns the words of a long text that were printed, in order.
pub fn long_words_in(printed: Str) -> List<Text> {
  printed.words().filter(word => word.strip_prefix("w")?.to_u64() is not none).map(word => "{word}")
}

// These move a message out of the folder and back, which keeps its time.
pub fn archive(name: Str) {
  main_host().run_function(() => io.rename("mail/new/{name}", "mail/{name}"))
}

pub fn restore(name: Str) {
  main_host().run_function(() => io.rename("mail/{name}", "mail/new/{name}"))
}

// Makes everything that the ledger records look as if a clock that was far ahead had dated it.
pub fn date_ledger_ahead() {
  write_file(ledger_path, (read_file(ledger_path) else "").replace(`"2027-03-`, `"2099-03-`))
}

// ---- Founders

pub const close_prompt = "Close this conversation? [y]es or [n]o: "

pub fn prompts(founder: HostProcess) -> Int {
  founder.stdout().count("as a draft? ") + founder.stdout().count(close_prompt)
}

// Starts a command that opens the editor, types the text there, and leaves it at its prompt.
// `settings` are more variables for fake_editor.
pub fn begin(name: Str, command: Str, text: Str, settings: Str = "") -> HostProcess {
  founder = start_command("USER={name} TYPED='{text}' {settings} mail {command}")
  expect becomes_true(5s, () => prompts(founder) == 1)
  founder
}

// Answers the prompt, and returns what's printed until the next one or the end.
pub fn choose(founder: HostProcess, choice: Str) -> Text {
  (printed, asked) = (founder.stdout().size, prompts(founder))
  founder.type_text("{choice}\n")
  expect becomes_true(5s, () => prompts(founder) > asked or founder.exit_code() is not none)
  founder.stdout()[printed..] + founder.stderr()
}

pub fn answer(name: Str, command: Str) {
  expect run_command("TYPED=Done mail {command} --as {name}", input: "s\n").exit_code == 0
}

// Starts a close, and leaves it at its prompt.
pub fn begin_close(name: Str, id: Str) -> HostProcess { begin(name, "close {id}", "") }

pub fn close_as(name: Str, id: Str) { expect choose(begin_close(name, id), "y") == "Closed.\n" }

// Leaves Ann's draft 1 kept, so that `resume` can be run from start to end with its input piped.
pub fn keep_a_draft() {
  _ = choose(begin("ann", "reply {deliver("refund")}", "On its way"), "k")
}

// Leaves Ann's draft 1 kept, and Bob's draft 2 in another conversation.
pub fn keep_two_drafts() {
  keep_a_draft()
  write_file("mail/new/login", login)
  _ = choose(begin("bob", "reply {login_id}", "Try again"), "k")
}

pub type Turn = reply | close

pub fn Turn.begin(self, name: Str, id: Str) -> HostProcess {
  begin(name, "{@name} {id}", "From {name}")
}

pub fn Turn.state(self) -> Text {
  if self is :close { "closed" } else { "answered" }
}

pub fn Turn.confirm(self, founder: HostProcess) -> Text {
  choose(founder, if self is :close { "y" } else { "s" })
}

// ---- What commands print and save

pub fn refused(reason: Str) -> CommandResult {
  CommandResult { exit_code: 1, stderr: "one-reply: {reason}\n" }
}

pub const queued = "Queued the reply to cy@a.test.\n"

pub fn reopened(address: Str) -> CommandResult { CommandResult { stdout: "Reopened {address}.\n" } }

pub const nobody_waiting = refused("nobody in this conversation is waiting")

// Returns each listed conversation's state and subject.
pub fn states(options: Str = "--all") -> List<Text> {
  listed = run_command("mail list {options}")
  expect listed.exit_code == 0
  listed.stdout.lines()[1..].map(line => {
    cells = line.split_text("  ").map(cell => cell.trim()).filter(cell => not cell.is_empty())
    "{cells[1]}: {cells[5]}"
  })
}

// Returns the headings that were printed, without their times and IDs.
pub fn headings(printed: Str) -> List<Text> {
  printed.lines().filter_map(line => "{(try line.strip_prefix("--- ")).cut(',').0}")
}

pub fn indent(text: Str) -> Text {
  text.lines().map(line => if line.is_empty() { "\n" } else { "    {line}\n" }).join("")
}

pub fn draft_path(number: Int) -> Text { "mail/one-reply/drafts/{number}/reply.txt" }

pub fn draft_text(number: Int) -> Text? {
  draft_file.reply_in(try read_file(draft_path(number))).utf8_lossy()
}

// Returns the kept draft that `show` prints for the only conversation.
pub fn kept_draft() -> Text? {
  row = try run_command("mail list").stdout.lines().get(1)
  (_, text) = run_command("mail show {row.first_bytes(8)}").stdout.cut_text("not sent, kept\n")
  "{(try text).trim()}"
}

// Returns each queued reply's recipient and text.
pub fn outbox() -> List<Text> {
  files_in("outbox", ".eml").map(contents => {
    (root, _) = mime.parse(contents, mime.Limits {})
    "{root.headers.get_text("to") else ""}: {root.text_lossy().trim_end()}"
  })
}

// Returns the In-Reply-To and the References of the reply that was queued last.
pub fn last_references() -> (Text?, Text?) {
  headers = mime.Headers.parse(files_in("outbox", ".eml").last() else panic("a reply was queued"))
  (headers.get_text("in-reply-to"), headers.get_text("references"))
}

// ---- Commands to interrupt

// More than the number of file operations that sending takes, or any other command.
pub const operations = 150

// The commands that read the ledger and may save it. None is about Ann's conversation.
pub table OtherCommand | words: Text                        | exit_code: Int {
  list                 | "list"                             | 0
  show                 | "show {login_id}"                  | 0
  reply                | "reply {login_id} --as bob"        | 1
  resume               | "resume 2 --as bob"                | 1
  discard              | "discard 2"                        | 0
  close                | "close {login_id} --as bob"        | 1
  init                 | "init 'Our shop <help@shop.test>'" | 0
}

pub fn OtherCommand.start(self) -> HostProcess {
  start_command("mail {@words}", piped_input: "k\n".bytes)
}

pub type Marking = close | reopen

// Leaves a conversation of two customers and a draft ready for the command, and returns that.
pub fn Marking.prepare(self) -> Text {
  id = deliver("spam")
  _ = deliver("agreed", ["spam"], "di@b.test")
  _ = choose(begin("ann", "reply {id}", "No thanks"), "k")
  if self is :reopen { close_as("ann", id) }
  "{@name} {id} --why Because --as bob"
}

// Returns whether it has happened, and checks that it's then whole.
pub fn Marking.has_happened(self, command: Str) -> Bool {
  shown = run_command("mail show {command.words().get(1) else ""}").stdout
  happened = shown.contains("Because")
  expect shown.count(" by bob") == if happened { 1 } else { 0 }
  expect states().first() == match (self, happened) {
    (:close, false) => "waiting: spam"
    (:close, true) => "closed by bob: spam"
    (:reopen, false) => "closed by ann: spam"
    (:reopen, true) => "waiting: agreed"
  }

  expect shown.contains("No thanks") and no_close_is_left()
  happened
}

// ---- Tests

// A model of the spec, which calls none of the program's rules. Mail is about one of a few topics,
// and a message that names two topics makes them one conversation.
type Topic = a | b | c
type Founder = ann | bob
type Sender = cy | di | robot

type Step =
  | mail(Topic, Topic, Sender)
  | start(Founder, Topic)
  | take_over(Founder, newest: Bool)
  | close(Founder, Topic)
  | reopen(Topic, Sender?)
  | send(Founder, archiving: u8)  // or say yes to a close, while some mail is moved out
  | kill(Founder)

type Steps = List<Step> where it.size <= 30

// A message, a reply, a close or a reopen.
data ModelMail {
  topic: Topic,
  text: Text,
  file: Text? = none,
  customer: Text? = none,
  is_waiting: Bool = false,
  state: Text? = none,  // what list says if this was done last and nobody waits
}

fn ModelMail.waiting(self) -> Text? {
  if @is_waiting { @customer } else { none }
}

// A close has no number and no customer, and its text is its reason.
data ModelDraft { number: Int, topic: Topic, to: Text?, text: Text }

fn ModelDraft.is_for(self, mail: ModelMail) -> Bool {
  mail.is_waiting and (@to is none or mail.customer == @to)
}

data ModelClaim {
  process: HostProcess,
  draft: ModelDraft,
  turn: Int,
  seen: List<Text>,
  is_beaten: Bool,
}

type Model {
  groups: List<Int> = [0, 1, 2],
  handles: List<Text> = [],
  mail: List<ModelMail> = [],
  claims: Map<Founder, ModelClaim> = Map(),
  kept: List<ModelDraft> = [],
  turns: Int = 0,
  has_begun_close: Bool = false,
  outbox: List<Text> = [],
}

fn Model.are_joined(self, a: Topic, b: Topic) -> Bool { @groups[Int(a)] == @groups[Int(b)] }

fn Model.about(self, topic: Topic) -> List<ModelMail> {
  @mail.filter(mail => @are_joined(mail.topic, topic))
}

fn Model.add_mail(edit self, topic: Topic, other: Topic, sender: Sender) -> Text {
  (name, address) = ("m{@mail.size}", "{sender.name}@a.test")
  handle =
    deliver(name, [topic.name, other.name], address, if sender is :robot { automatic } else { "" })
  @mail.push(ModelMail {
    topic,
    text: "The text of {name}.",
    file: name,
    customer: if sender is :robot { none } else { address },
    is_waiting: sender is not :robot,
  })

  (into, from) = (@groups[Int(topic)], @groups[Int(other)])
  @groups = @groups.map(group => if group == from { into } else { group })
  handle
}

fn Model.is_taken(self, topic: Topic) -> Bool {
  @claims.any((_, held) => not held.is_beaten and @are_joined(held.draft.topic, topic))
}

// Runs a command that should claim the draft's conversation if that's free and its customer waits.
fn Model.try_claim(
  edit self,
  founder: Founder,
  command: Str,
  take draft: ModelDraft,
  typed: Str,
) -> Bool {
  if @is_taken(draft.topic) or not @about(draft.topic).any(mail => draft.is_for(mail)) {
    result = run_command("mail {command} --as {founder.name}")
    expect result.exit_code == 1 and result.stdout == ""
    return false
  }

  @turns += 1
  seen = @about(draft.topic).map(mail => mail.text)
  process = begin(founder.name, command, typed)
  if draft.to is none { @has_begun_close = true }

  // Nothing says whether a close uses up a number.
  if @has_begun_close and command.starts_with("reply") {
    draft.number =
      List.filled_by(@turns, n => n + 1).first_where(n => draft_text(n) == typed) else 0
  }

  @claims[founder] = ModelClaim { process, draft, turn: @turns, seen, is_beaten: false }
  true
}

// Returns the files that these bits pick, of the mail that has been shown under an open claim. A
// claim keeps that mail, so moving it out changes nothing but what can be printed.
fn Model.shown_files(self, bits: u8) -> List<Text> {
  var files = List<Text>()
  for at, mail in @mail {
    is_shown = @claims.any((_, held) => held.seen.has(mail.text))
    is_picked = ((bits >> (at % 8)) & 1) == 1
    if is_shown and is_picked and mail.file is some(name) { files.push(name) }
  }

  files
}

fn Model.send(edit self, founder: Founder, archiving: u8) {
  archived = @shown_files(archiving)
  var held = @claims.swap_remove(founder) else return
  topic = held.draft.topic
  texts =
    @about(topic).filter(mail => not archived.any(name => mail.file == name)).map(mail => mail.text)
  rivals =
    @claims.filter((_, other) => not other.is_beaten and @are_joined(other.draft.topic, topic))
  for name in archived { archive(name) }
  _ = choose(held.process, if held.draft.to is none { "y" } else { "s" })
  for name in archived { restore(name) }
  for text in texts { expect held.process.stdout().contains(text) }

  if held.is_beaten or rivals.any((_, other) => other.turn < held.turn) {
    expect held.process.exit_code() == 1
    if held.draft.to is not none { @kept.push(held.draft) }
  } else if texts.any(text => not held.seen.has(text)) {
    expect held.process.exit_code() is none
    held.seen.extend(texts)
    @claims[founder] = held
  } else {
    expect held.process.exit_code() == 0
    for other, _ in rivals { @claims[other].is_beaten = true }
    for at in 0..@mail.size {
      if held.seen.has(@mail[at].text) and held.draft.is_for(@mail[at]) {
        @mail[at].is_waiting = false
      }
    }

    verb = if held.draft.to is none { "closed" } else { "answered" }
    @mail.push(ModelMail { topic, text: held.draft.text, state: "{verb} by {founder.name}" })
    to = held.draft.to else return
    @outbox.push("{to}: {held.draft.text}")
    latest = @mail.last_where(mail => mail.customer == to and held.seen.has(mail.text))
    expect last_references().0 == latest?.file.map(name => "<{name}@test>")
  }
}

fn Model.reopen(edit self, topic: Topic, named: Sender?) {
  (to, why) = (named.map(sender => "{sender.name}@a.test"), "Owed {@mail.size}.")
  waiting = @about(topic).filter_map(mail => mail.waiting())
  latest = @mail.find_last_where(mail => {
    @are_joined(mail.topic, topic)
      and mail.customer is some(customer)
      and not waiting.has(customer)
      and (to is none or to == customer)
  })

  option = to.map(address => "--to {address}") else ""
  result = run_command("mail reopen {@handles[Int(topic)]} {option} --why '{why}' --as ann")
  if latest is some(at) and not @is_taken(topic) {
    expect result == reopened(@mail[at].customer else "")
    @mail[at].is_waiting = true
    @mail.push(ModelMail { topic, text: why })
  } else {
    expect result.exit_code == 1 and result.stdout == ""
  }
}

// Returns the state of each conversation, when none is claimed.
fn Model.states(self) -> List<Text> {
  @mail.group_by(mail => @groups[Int(mail.topic)]).values().map(group => {
    if group.any(mail => mail.is_waiting) { return "waiting" }
    group.filter_map(mail => mail.state).last() else "no customer"
  })
}

fn Model.take_step(edit self, step: Step) {
  match step {
    :mail(topic, other, sender) => _ = @add_mail(topic, other, sender)
    :start(founder, topic) => if not @claims.has(founder) {
      to = @about(topic).filter_map(mail => mail.waiting()).first() else "nobody"
      draft = ModelDraft { number: @turns + 1, topic, to, text: "Answer {@turns + 1}." }
      _ = @try_claim(founder, "reply {@handles[Int(topic)]}", draft, draft.text)
    }
    :take_over(founder, newest) => if not @claims.has(founder) and not @kept.is_empty() {
      at = if newest { @kept.size - 1 } else { 0 }
      if @try_claim(founder, "resume {@kept[at].number}", @kept[at], "") { _ = @kept.remove(at) }
    }
    :close(founder, topic) => if not @claims.has(founder) {
      close = ModelDraft { number: 0, topic, to: none, text: "Settled {@turns + 1}." }
      _ = @try_claim(founder, "close {@handles[Int(topic)]} --why '{close.text}'", close, "")
    }
    :reopen(topic, named) => @reopen(topic, named)
    :send(founder, archiving) => @send(founder, archiving)
    :kill(founder) => if @claims.swap_remove(founder) is some(held) {
      held.process.signal(:kill)
      expect held.process.wait_for_exit(5s) is not none
      if held.draft.to is not none { @kept.push(held.draft) }
    }
  }
}

fn Turn.step(self, founder: Founder, topic: Topic) -> Step {
  if self is :close { :close(founder, topic) } else { :start(founder, topic) }
}

test "two founders and a delivery script match a simple model" (first: (Turn, Turn)?, steps: Steps)
    with scenarios {
  set_time_limit(120s)
  with_folder(() => {
    var model = Model {}
    for topic in Topic.all { model.handles.push(model.add_mail(topic, topic, :cy)) }
    var opening = List<Step>()
    if first is some((bob, ann)) { opening = [bob.step(:bob, :a), ann.step(:ann, :b)] }

    // The last steps bring any claims that are still open to a verdict.
    ending: List<Step> = [:send(:bob, 0), :send(:bob, 255), :send(:ann, 0), :send(:ann, 255)]
    for step in opening + steps + ending {
      model.take_step(step)
      expect outbox() == model.outbox
      for draft in model.kept { expect draft_text(draft.number) == draft.text }
    }

    for _, held in model.claims {
      _ = choose(held.process, if held.draft.to is none { "n" } else { "k" })
    }

    expect states().map(state => "{state.cut(':').0}").sorted() == model.states().sorted()
  })
}
