// A folder that was saved earlier still opens, even if a crash or a kill left it half way.
import server/scenarios { CommandResult, read_file, run_command, write_file }
import /src/main { draft_path, ledger_path, with_folder }
import ./hand_written {
  answering, expect_shown, own_header, own_replies, own_thread, saved_reply, write_ledger,
}

// This is the key of Cy's question, which has since been archived.
const asked = "c829d0769f5e4cb8c9a73898d3052cd1"

const bobs_draft = """
  \{"number":4,"author":"bob","to":"cy@a.test","subject":"Refund","links":["{asked}","<a@t>"],
  "turn":4,"is_close":false,"question":\{"key":"{asked}","kind":"customer",
  "arrived":"2027-01-05T09:00:00Z","id":"a@t","references":[],"address":"cy@a.test",
  "subject":"Refund"}}
  """

// Returns the JSON of Ann's reply, which is the first, or of Bob's.
fn reply_to_cy(number: Int) -> Text {
  (key, author) = own_replies[number - 1]
  saved_reply(number, key, author, "{answering(asked)},\"place\":{number},\"links\":[]")
}

// Makes a folder in which Ann has answered Cy, and Bob has kept a draft.
fn write_folder(more: Str = `,"marks":[]`, last_turn: Int = 4, drafts: Str = bobs_draft) {
  write_ledger(last_turn, drafts, [reply_to_cy(1)], more)
  write_file("mail/one-reply/sent/{own_replies[0].0}.eml", "{own_header}Hello Cy.\n")
  write_file(draft_path(4), "It has left.\n")
}

const draft_heading = "--- Draft 4 by bob to cy@a.test, not sent, kept\n"

fn expect_listed(options: Str, heading: Str, row: Str) {
  expect run_command("mail list {options}") == CommandResult { stdout: "{heading}\n{row}\n" }
}

test "a saved reopen and close stay in order after the clock went back, and a draft is discarded"
    with scenarios {
  with_folder(() => {
    about_cy = `"references":["a@t"],"address":"cy@a.test","subject":"Refund"`
    marks = """
      ,"marks":[\{"key":"e94927a9af79a9cd8921056e0bd51c95","kind":"reopen",
      "made":"2027-01-05T11:00:00Z","action":\{"author":"bob","place":2,"about":["{asked}"],
      "follows":"fde46a3d985f53a8a5007fad0ee64736","why":"We promised to check","links":[]},
      {about_cy}},
      \{"key":"903796b5861d9b8b420d3b227f552687","kind":"close",
      "made":"2027-01-05T08:00:00Z","action":\{"author":"ann","place":3,"about":["{asked}"],
      "follows":"e94927a9af79a9cd8921056e0bd51c95","why":"Settled by phone","links":[]},
      {about_cy}}]
      """
    write_folder(marks)
    expect_shown(
      own_thread(["Hello Cy."]) + """
        --- Reopened by bob for cy@a.test, 2027-01-05 11:00 UTC, e94927a9
            We promised to check

        --- Closed by ann, 2027-01-05 08:00 UTC, 903796b5
            Settled by phone

        {draft_heading}    It has left.


        """
    )

    heading = "ID        STATE          SINCE (UTC)       CUSTOMER   DRAFTS  SUBJECT"
    start = "fde46a3d  closed by ann  2027-01-05 10:01  cy@a.test"
    expect_listed("", heading, "{start}  4       Re: Refund")
    expect run_command("mail discard 4") == CommandResult {}
    expect_listed("--all", heading, "{start}  -       Re: Refund")
  })
}

test "a reply that a crash left on its way is a draft if it's still staged, and is queued if not"
    with scenarios {
  with_folder(() => {
    write_folder("""
      ,"marks":[],"queuing":\{"reply":{reply_to_cy(2)},"draft":4,"rivals":[]}
      """)
    mail = "{own_header}It has left.\n"
    write_file("mail/one-reply/sent/{own_replies[1].0}.eml", mail)
    if each("staged", "gone") == "staged" {
      write_file("mail/outbox/.staged", mail)
      expect_shown("{own_thread(["Hello Cy."])}{draft_heading}    It has left.\n\n")
    } else {
      expect_shown(own_thread(["Hello Cy.", "It has left."]))
    }
  })
}

test "a close that was killed is dropped, and the rest is saved as it was" with scenarios {
  with_folder(() => {
    write_folder()

    // The program saves one line, and gives times to the millisecond.
    without_close = read_file(ledger_path)?.replace("\n", "").replace(":00Z", ":00.000Z")
    close = """
      \{"number":5,"author":"ann","to":"cy@a.test","subject":"Refund","links":["{asked}","<a@t>"],
      "turn":5,"is_close":true}
      """
    write_folder(last_turn: 5, drafts: "{bobs_draft},{close}")
    expect_listed(
      "",
      "ID        STATE            SINCE (UTC)       CUSTOMER   DRAFTS  SUBJECT",
      "fde46a3d  answered by ann  2027-01-05 10:01  cy@a.test  4       Re: Refund",
    )

    expect read_file(ledger_path) == without_close
  })
}

test "the text from before each of two failed edits is shown" with scenarios {
  with_folder(() => {
    write_folder()
    write_file(draft_path(4), "Dear Cy, it")
    backup = "We will refund you.\nBob\n#|\nHi. It has left."
    write_file("mail/one-reply/drafts/4/before-editing.txt", backup)
    expect_shown(
      own_thread(["Hello Cy."]) + """
        {draft_heading}    Dear Cy, it

        --- Older text of draft 4
            We will refund you.
            Bob

        --- Older text of draft 4
            Hi. It has left.


        """
    )
  })
}
