// Words and lays out what a founder reads. Mail is untrusted, so none of it gets to a terminal with
// its control characters.
import printf
import time
import unicode
import ./conversation { Conversation }
import ./inbox { Contents }
import ./message { Message }
import ./readable

// What a founder types to name a message's conversation. It still works after a join.
pub fn handle(message: Message) -> Text { message.key.first_bytes(8) }

fn minute(moment: Moment) -> Text { time.format(moment).first_bytes(16).replace("T", " ") }

fn state(conversation: Conversation) -> Text {
  if conversation.holder() is some(draft) { return "claimed by {draft.author}" }
  if not conversation.waiting().is_empty() { return "waiting" }
  for _, message in reverse conversation.messages {
    if message.kind is :reply(answer) { return "answered by {answer.author}" }
  }

  "no customer"
}

// One line for each conversation, about its longest-waiting message, or else its first.
pub fn list(conversations: [Conversation]) -> Text {
  var rows = List<List<Text>>()
  for conversation in conversations {
    first = conversation.messages.first() else continue
    waiting = conversation.waiting()
    about = waiting.first() else first
    rows.push([
      handle(first),
      state(conversation),
      minute(about.arrived),
      about.address,
      about.subject,
    ])
  }

  if rows.is_empty() { return "Nobody is waiting.\n" }
  rows.insert(0, ["ID", "STATE", "SINCE (UTC)", "CUSTOMER", "SUBJECT"])
  unicode.format_table(rows, [])
}

pub fn safe(text: Str) -> Text { printf.replace_control_chars(text.replace("\t", "    ")) }

// Everything under the heading is indented, so that no mail can pass for this program's words.
fn section(heading: Str, lines: [Text]) -> Text {
  var text = "--- {safe(heading)}\n"
  for line in lines {
    text.add(if line.is_empty() { "\n" } else { "    {safe(line)}\n" })
  }

  text + "\n"
}

pub fn message(mail: Message, contents: Contents) -> Text {
  title: Text = match mail.kind {
    :customer => "Customer's message"
    :automatic => "Automatic reply"
    :own => "From our address, by another program"
    :reply(answer) => "Reply by {answer.author}"
  }

  heading = "{title}, {minute(mail.arrived)} UTC, {handle(mail)}"
  section(heading, readable.lines(contents.bytes, contents.path.display()))
}
