// Generated runs of two founders and a delivery script do what a model of the spec does.
import server/scenarios { HostProcess, run_command }
import /src/main {
  Turn, archive, automatic, begin, choose, deliver, draft_text, last_references, outbox, reopened,
  restore, states, with_folder,
}

// A model of the spec, which calls none of the program's rules. Mail is about one of a few topics,
// and a message that names two topics makes them one conversation.
type Topic = a | b | c
type Founder = ann | bob
type Sender = cy | di | robot

type Step =
  | mail(Topic, Topic, Sender)
  | start(Founder, Topic)
  | take_over(Founder, newest: Bool)
  | close(Founder, Topic)
  | reopen(Topic, Sender?)
  | send(Founder, archiving: u8)  // or say yes to a close, while some mail is moved out
  | kill(Founder)

type Steps = List<Step> where it.size <= 30

// A message, a reply, a close or a reopen.
data ModelMail {
  topic: Topic,
  text: Text,
  file: Text? = none,
  customer: Text? = none,
  is_waiting: Bool = false,
  state: Text? = none,  // what list says if this was done last and nobody waits
}

fn ModelMail.waiting(self) -> Text? {
  if @is_waiting { @customer } else { none }
}

// A close has no number and no customer, and its text is its reason.
data ModelDraft { number: Int, topic: Topic, to: Text?, text: Text }

fn ModelDraft.is_for(self, mail: ModelMail) -> Bool {
  mail.is_waiting and (@to is none or mail.customer == @to)
}

data ModelClaim {
  process: HostProcess,
  draft: ModelDraft,
  turn: Int,
  seen: List<Text>,
  is_beaten: Bool,
}

type Model {
  groups: List<Int> = [0, 1, 2],
  handles: List<Text> = [],
  mail: List<ModelMail> = [],
  claims: Map<Founder, ModelClaim> = Map(),
  kept: List<ModelDraft> = [],
  turns: Int = 0,
  has_begun_close: Bool = false,
  outbox: List<Text> = [],
}

fn Model.are_joined(self, a: Topic, b: Topic) -> Bool { @groups[Int(a)] == @groups[Int(b)] }

fn Model.about(self, topic: Topic) -> List<ModelMail> {
  @mail.filter(mail => @are_joined(mail.topic, topic))
}

fn Model.add_mail(edit self, topic: Topic, other: Topic, sender: Sender) -> Text {
  (name, address) = ("m{@mail.size}", "{sender.name}@a.test")
  handle =
    deliver(name, [topic.name, other.name], address, if sender is :robot { automatic } else { "" })
  @mail.push(ModelMail {
    topic,
    text: "The text of {name}.",
    file: name,
    customer: if sender is :robot { none } else { address },
    is_waiting: sender is not :robot,
  })

  (into, from) = (@groups[Int(topic)], @groups[Int(other)])
  @groups = @groups.map(group => if group == from { into } else { group })
  handle
}

fn Model.is_taken(self, topic: Topic) -> Bool {
  @claims.any((_, held) => not held.is_beaten and @are_joined(held.draft.topic, topic))
}

// Runs a command that should claim the draft's conversation if that's free and its customer waits.
fn Model.try_claim(
  edit self,
  founder: Founder,
  command: Str,
  take draft: ModelDraft,
  typed: Str,
) -> Bool {
  if @is_taken(draft.topic) or not @about(draft.topic).any(mail => draft.is_for(mail)) {
    result = run_command("mail {command} --as {founder.name}")
    expect result.exit_code == 1 and result.stdout == ""
    return false
  }

  @turns += 1
  seen = @about(draft.topic).map(mail => mail.text)
  process = begin(founder.name, command, typed)
  if draft.to is none { @has_begun_close = true }

  // Nothing says whether a close uses up a number.
  if @has_begun_close and command.starts_with("reply") {
    draft.number =
      List.filled_by(@turns, n => n + 1).first_where(n => draft_text(n) == typed) else 0
  }

  @claims[founder] = ModelClaim { process, draft, turn: @turns, seen, is_beaten: false }
  true
}

// Returns the files that these bits pick, of the mail that has been shown under an open claim. A
// claim keeps that mail, so moving it out changes nothing but what can be printed.
fn Model.shown_files(self, bits: u8) -> List<Text> {
  var files = List<Text>()
  for at, mail in @mail {
    is_shown = @claims.any((_, held) => held.seen.has(mail.text))
    is_picked = ((bits >> (at % 8)) & 1) == 1
    if is_shown and is_picked and mail.file is some(name) { files.push(name) }
  }

  files
}

fn Model.send(edit self, founder: Founder, archiving: u8) {
  archived = @shown_files(archiving)
  var held = @claims.swap_remove(founder) else return
  topic = held.draft.topic
  texts =
    @about(topic).filter(mail => not archived.any(name => mail.file == name)).map(mail => mail.text)
  rivals =
    @claims.filter((_, other) => not other.is_beaten and @are_joined(other.draft.topic, topic))
  for name in archived { archive(name) }
  _ = choose(held.process, if held.draft.to is none { "y" } else { "s" })
  for name in archived { restore(name) }
  for text in texts { expect held.process.stdout().contains(text) }

  if held.is_beaten or rivals.any((_, other) => other.turn < held.turn) {
    expect held.process.exit_code() == 1
    if held.draft.to is not none { @kept.push(held.draft) }
  } else if texts.any(text => not held.seen.has(text)) {
    expect held.process.exit_code() is none
    held.seen.extend(texts)
    @claims[founder] = held
  } else {
    expect held.process.exit_code() == 0
    for other, _ in rivals { @claims[other].is_beaten = true }
    for at in 0..@mail.size {
      if held.seen.has(@mail[at].text) and held.draft.is_for(@mail[at]) {
        @mail[at].is_waiting = false
      }
    }

    verb = if held.draft.to is none { "closed" } else { "answered" }
    @mail.push(ModelMail { topic, text: held.draft.text, state: "{verb} by {founder.name}" })
    to = held.draft.to else return
    @outbox.push("{to}: {held.draft.text}")
    latest = @mail.last_where(mail => mail.customer == to and held.seen.has(mail.text))
    expect last_references().0 == latest?.file.map(name => "<{name}@test>")
  }
}

fn Model.reopen(edit self, topic: Topic, named: Sender?) {
  (to, why) = (named.map(sender => "{sender.name}@a.test"), "Owed {@mail.size}.")
  waiting = @about(topic).filter_map(mail => mail.waiting())
  latest = @mail.find_last_where(mail => {
    @are_joined(mail.topic, topic)
      and mail.customer is some(customer)
      and not waiting.has(customer)
      and (to is none or to == customer)
  })

  option = to.map(address => "--to {address}") else ""
  result = run_command("mail reopen {@handles[Int(topic)]} {option} --why '{why}' --as ann")
  if latest is some(at) and not @is_taken(topic) {
    expect result == reopened(@mail[at].customer else "")
    @mail[at].is_waiting = true
    @mail.push(ModelMail { topic, text: why })
  } else {
    expect result.exit_code == 1 and result.stdout == ""
  }
}

// Returns the state of each conversation, when none is claimed.
fn Model.states(self) -> List<Text> {
  @mail.group_by(mail => @groups[Int(mail.topic)]).values().map(group => {
    if group.any(mail => mail.is_waiting) { return "waiting" }
    group.filter_map(mail => mail.state).last() else "no customer"
  })
}

fn Model.take_step(edit self, step: Step) {
  match step {
    :mail(topic, other, sender) => _ = @add_mail(topic, other, sender)
    :start(founder, topic) => if not @claims.has(founder) {
      to = @about(topic).filter_map(mail => mail.waiting()).first() else "nobody"
      draft = ModelDraft { number: @turns + 1, topic, to, text: "Answer {@turns + 1}." }
      _ = @try_claim(founder, "reply {@handles[Int(topic)]}", draft, draft.text)
    }
    :take_over(founder, newest) => if not @claims.has(founder) and not @kept.is_empty() {
      at = if newest { @kept.size - 1 } else { 0 }
      if @try_claim(founder, "resume {@kept[at].number}", @kept[at], "") { _ = @kept.remove(at) }
    }
    :close(founder, topic) => if not @claims.has(founder) {
      close = ModelDraft { number: 0, topic, to: none, text: "Settled {@turns + 1}." }
      _ = @try_claim(founder, "close {@handles[Int(topic)]} --why '{close.text}'", close, "")
    }
    :reopen(topic, named) => @reopen(topic, named)
    :send(founder, archiving) => @send(founder, archiving)
    :kill(founder) => if @claims.swap_remove(founder) is some(held) {
      held.process.signal(:kill)
      expect held.process.wait_for_exit(5s) is not none
      if held.draft.to is not none { @kept.push(held.draft) }
    }
  }
}

fn Turn.step(self, founder: Founder, topic: Topic) -> Step {
  if self is :close { :close(founder, topic) } else { :start(founder, topic) }
}

test "two founders and a delivery script match a simple model" (first: (Turn, Turn)?, steps: Steps)
    with scenarios {
  set_time_limit(120s)
  with_folder(() => {
    var model = Model {}
    for topic in Topic.all { model.handles.push(model.add_mail(topic, topic, :cy)) }
    var opening = List<Step>()
    if first is some((bob, ann)) { opening = [bob.step(:bob, :a), ann.step(:ann, :b)] }

    // The last steps bring any claims that are still open to a verdict.
    ending: List<Step> = [:send(:bob, 0), :send(:bob, 255), :send(:ann, 0), :send(:ann, 255)]
    for step in opening + steps + ending {
      model.take_step(step)
      expect outbox() == model.outbox
      for draft in model.kept { expect draft_text(draft.number) == draft.text }
    }

    for _, held in model.claims {
      _ = choose(held.process, if held.draft.to is none { "n" } else { "k" })
    }

    expect states().map(state => "{state.cut(':').0}").sorted() == model.states().sorted()
  })
}
