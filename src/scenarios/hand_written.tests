// Helpers that write a folder's files by hand, as some version of the program saved them.
import server/scenarios { CommandResult, run_command, write_file }
import /src/main { draft_path, indent, ledger_path, question }

// Returns the JSON of a folder's first, second or third reply. `fields` are those that depend on
// the test, or on the version that saved it.
pub fn saved_reply(
  number: Int,
  key: Str,
  author: Str,
  fields: Str,
  to: Str = "cy@a.test",
  references: Str = `"a@t"`,
) -> Text {
  """
    \{"key":"{key}","author":"{author}","queued":"2027-01-05T10:0{number}:00Z",
    "id":"r{number}@shop.test","references":[{references}],"to":"{to}","subject":"Re: Refund",
    {fields}}
    """
}

// The JSON is spelled out, so that it stays as it was saved even if the program's types change.
// `more` is any other fields, each after a comma.
pub fn write_ledger(last_turn: Int, drafts: Str, replies: [Text], more: Str = "") {
  ledger = """
    \{"name":"Shop","address":"help@shop.test","last_turn":{last_turn},"drafts":[{drafts}],
    "replies":[{replies.join(",")}]{more}}
    """
  write_file(ledger_path, ledger)
}

// The fields of a reply that answers just the message with this key.
pub fn answering(key: Str) -> Text { "\"answered\":[\"{key}\"],\"follows\":\"{key}\"" }

// Makes a folder from before there were closes and reopens, in which Bob has answered Cy, and
// perhaps Di.
pub fn write_old_folder(has_di: Bool) {
  (cy, di) = ("c829d0769f5e4cb8c9a73898d3052cd1", "42b003a574c0c2f6a89f72128db1ec8f")
  var replies: List<Text> = [
    saved_reply(1, "82f3e9c695dc6b8d1b11818d5701919e", "bob", answering(cy)),
  ]
  write_file("mail/new/1", question)
  if has_di {
    key = "db77fd01af957221a4989b64b3770a83"
    replies.push(saved_reply(2, key, "bob", answering(di), "di@b.test", `"a@t","b@t"`))
    write_file(
      "mail/new/2",
      "From: di@b.test\nSubject: Re: Refund\nMessage-ID: <b@t>\nReferences: <a@t>\n\nAnd can I?\n",
    )
  }

  write_ledger(last_turn: replies.size, drafts: "", replies: replies)
}

// The key and the author of each reply in the threads below.
pub const own_replies: List<(Text, Text)> = [
  ("fde46a3d985f53a8a5007fad0ee64736", "ann"),
  ("7289ce0398e65d0f09b3368357fab9e9", "bob"),
  ("bb8cac5bdd9181ea0517fe54ad40244e", "ann"),
]

pub const own_header = "From: Shop <help@shop.test>\nTo: cy@a.test\nSubject: Re: Refund\n\n"

// Makes a thread that has only our own replies left, with these texts.
pub fn write_own_thread(texts: [Str], drafts: Str = "") {
  var replies = List<Text>()
  for at, text in texts {
    (key, author) = own_replies[at]
    write_file("mail/one-reply/sent/{key}.eml", "{own_header}{text}\n")
    replies.push(saved_reply(at + 1, key, author, "\"answered\":[],\"place\":{at + 1}"))
  }

  write_ledger(4, drafts, replies)
}

// Returns what's printed of that thread, if its replies are printed with these texts.
pub fn own_thread(texts: [Str]) -> Text {
  var printed = ""
  for at, text in texts {
    (key, author) = own_replies[at]
    printed.add("--- Reply by {author}, 2027-01-05 10:0{at + 1} UTC, {key.first_bytes(8)}\n")
    printed.add("{indent("{own_header}{text}")}\n")
  }

  printed
}

pub fn expect_shown(stdout: Str, options: Str = "") {
  expect run_command("mail show fde46a3d {options}") == CommandResult { stdout }
}

pub const own_draft = """
  \{"number":4,"author":"ann","to":"cy@a.test","subject":"Re: Refund","links":["<a@t>"],
  "turn":4,"lost_to":null}
  """

// Makes a thread of one reply and a kept draft, whose editor left this in its file.
pub fn write_own_draft(file: Str) {
  write_own_thread(["Hello Cy."], own_draft)
  write_file(draft_path(4), file)
}

// Returns what's printed of that thread, if the draft is printed with this text.
pub fn own_thread_and_draft(text: Str) -> Text {
  "{own_thread(["Hello Cy."])}--- Draft 4 by ann to cy@a.test, not sent, kept\n{indent(text)}\n"
}

pub const private_notes = """
  #| Write to cy@a.test above. Lines that begin with #| aren't sent.
  #|
  #| --- Closed by ann, 2027-01-05 10:00 UTC, fbe8bfaf
  #|     Looks like fraud
  #|
  """
