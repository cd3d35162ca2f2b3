// Words and lays out what a founder reads. Mail is untrusted, so none of it gets to a terminal with
// its control characters.
import printf
import time
import unicode
import ./conversation { Conversation, last_ending }
import ./failed_edit { SavedDraft }
import ./inbox { Contents }
import ./ledger { Draft }
import ./message { Key, Message }
import ./readable { Readable }

// What a founder types to name a message's conversation. It still works after a join.
pub fn handle(message: Message) -> Text { message.key.first_bytes(8) }

fn minute(moment: Moment) -> Text { time.format(moment).first_bytes(16).replace("T", " ") }

fn state(conversation: Conversation) -> Text {
  if conversation.holder() is some(job) { return "claimed by {job.author}" }
  if not conversation.waiting().is_empty() { return "waiting" }
  match last_ending(conversation.messages)?.kind {
    some(:reply(action)) => "answered by {action.author}"
    some(:close(action)) => "closed by {action.author}"
    else => "no customer"
  }
}

pub fn list(conversations: [Conversation]) -> Text {
  if conversations.is_empty() { return "Nobody is waiting.\n" }
  var rows: List<List<Text>> = [["ID", "STATE", "SINCE (UTC)", "CUSTOMER", "DRAFTS", "SUBJECT"]]
  for conversation in conversations { rows.push(row(conversation)) }
  unicode.format_table(rows, [])
}

// A row describes the message that has waited longest, or else the first.
fn row(conversation: Conversation) -> List<Text> {
  numbers = conversation.drafts().map(draft => "{draft.number}").join(",")
  drafts: Str = if numbers.is_empty() { "-" } else { numbers }
  first_mail = conversation.messages.first_where(message => not message.is_mark())
  first = first_mail else conversation.messages.first() else {
    job = conversation.jobs.first() else panic("a conversation has a message or a job")
    return ["-", state(conversation), "-", customer(job.to), drafts, job.subject]
  }

  waiting = conversation.waiting()
  about = waiting.first() else first
  [
    handle(first),
    state(conversation),
    minute(about.arrived),
    customer(about.address),
    drafts,
    about.subject,
  ]
}

// Every row is padded to the widest address, so one that's longer than SMTP allows is cut.
fn customer(address: Str) -> Text { unicode.truncate(address, max_address_size) }

const max_address_size = 254

pub fn reopened(address: Str) -> Text {
  if address.is_empty() { return "Reopened.\n" }
  unicode.format_table([["Reopened {customer(address)}."]], [])  // It's escaped as in a row.
}

pub fn safe(text: Str) -> Text {
  // Only tabs and control characters are changed, and nothing is cut off.
  claim result.chars.remaining()
    == text.replace("\t", "    ").chars
      .remaining()
      .map(c => if c.is_unsafe_to_print() { '\u{fffd}' } else { c })

  printf.replace_control_chars(text.replace("\t", "    "))
}

// Everything under the heading is indented, so that no mail can pass for this program's words.
fn section(heading: Str, lines: [Text]) -> Text {
  claim result.bytes.ends_with(lines.flat_map(line => indented(line).bytes) + ['\n'])

  var body = ""
  for line in lines { body.add(indented(line)) }
  "--- {safe(heading)}\n{body}\n"
}

fn indented(line: Str) -> Text {
  claim line.is_empty() or result == "    {safe(line)}\n"

  if line.is_empty() { "\n" } else { "    {safe(line)}\n" }
}

// Puts messages that are in order of time into the order to print them in. That's the same unless a
// clock has been wrong: an action stays after the earlier ones, and a mark after what it followed.
pub fn in_order(messages: [Message]) -> List<Message> {
  claim result.size == messages.size and every mail in messages { result.has(mail) }

  var index_of = Map<Key, Int>()
  for at, mail in messages { index_of[mail.key] = at }

  indexes = List.filled_by(messages.size, at => at)
  var ranks = indexes.map(at => (at, 0)), latest = 0
  for at in indexes.sorted_by(at => messages[at].action()?.place else 0) {
    action = messages[at].action() else continue
    latest = max(latest, at)
    if messages[at].is_mark() and action.follows is some(key) {
      latest = max(latest, index_of.get(key) else at)
    }

    ranks[at] = (latest, action.place + 1)
  }

  indexes.sorted_by(at => ranks[at]).map(at => messages[at])
}

pub fn message(mail: Message, lines: [Text]) -> Text {
  // However long a message is, every line of it is there, to its end.
  claim result.bytes.ends_with(lines.flat_map(line => indented(line).bytes) + ['\n'])

  title: Text = match mail.kind {
    :customer => "Customer's message"
    :automatic => "Automatic reply"
    :own => "From our address, by another program"
    :reply(answer) => "Reply by {answer.author}"
    :close(mark) => "Closed by {mark.author}"
    :reopen(mark) if mail.address.is_empty() => "Reopened by {mark.author}"
    :reopen(mark) => "Reopened by {mark.author} for {customer(mail.address)}"
  }

  heading = "{title}, {minute(mail.arrived)} UTC, {handle(mail)}"
  section(heading, lines)
}

// A mark's contents are its reason, which isn't mail.
pub fn body(mail: Message, contents: Contents) -> Readable {
  claim mail.kind is :close(_) | :reopen(_)
    or result == readable.of(contents.bytes, contents.path.display())

  if mail.is_mark() {
    return Readable { lines: plain_lines(contents.bytes.trim_end()) }
  }

  readable.of(contents.bytes, contents.path.display())
}

fn plain_lines(text: [u8]) -> List<Text> { text.utf8_lossy().lines().map(line => "{line}") }

pub fn draft(conversation: Conversation, draft: Draft, saved: SavedDraft) -> Text {
  draft_section(conversation, draft, saved.recovered_text()) + older_sections(draft.number, saved)
}

fn draft_section(conversation: Conversation, draft: Draft, text: [u8]) -> Text {
  status = if conversation.open_jobs.has(draft.number) { "open now" } else { "kept" }
  lines = plain_lines(text)
  section("Draft {draft.number} by {draft.author} to {draft.to}, not sent, {status}", lines)
}

pub fn older_sections(number: Int, saved: SavedDraft) -> Text {
  saved.older_texts()
    .map(text => section("Older text of draft {number}", plain_lines(text)))
    .join("")
}
