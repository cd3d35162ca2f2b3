// `list` has one short row for each conversation.
import server/scenarios { CommandResult, run_command, write_file }
import /src/main { deliver, states, with_folder }

test "list has a line for each conversation" with scenarios {
  with_folder(() => {
    expect run_command("mail list") == CommandResult { stdout: "Nobody is waiting.\n" }
    first = deliver("refund")
    _ = deliver("more", ["refund"])
    second = deliver("login", sender: "di@b.test")
    expect run_command("mail list").stdout.lines() == [
      "ID        STATE    SINCE (UTC)       CUSTOMER   DRAFTS  SUBJECT",
      "{first}  waiting  2027-03-01 09:00  cy@a.test  -       refund",
      "{second}  waiting  2027-03-01 09:00  di@b.test  -       login",
    ]
  })
}

test "conversations join through a later message, or a parent that never arrived" with scenarios {
  with_folder(() => {
    _ = (deliver("a"), deliver("b"), deliver("c", ["lost"]), deliver("d", ["lost"]))
    expect states() == ["waiting: a", "waiting: b", "waiting: c"]
    _ = deliver("both", ["b", "a"])
    expect states() == ["waiting: a", "waiting: c"]
  })
}

test "one huge address doesn't pad every row of the list" with scenarios {
  with_folder(() => {
    _ = (deliver("refund"), deliver("spam", sender: "{"x".repeat(100_000)}@b.test"))
    expect run_command("mail list").stdout.lines()[1].size < 400
    expect states() == ["waiting: refund", "waiting: spam"]
  })
}

test "however long a field of one message is, the other rows stay short" with scenarios {
  with_folder(() => {
    field = each("From", "Reply-To", "To", "Subject", "Date", "Message-ID", "References")
    value = "{each("x", "語", "x y", "\u{301}").repeat(5000)}@b.test"
    _ = deliver("refund")
    write_file("mail/new/spam", "{field}: {value}\n\nBuy now")
    rows = run_command("mail list").stdout.lines().map(row => row.size)
    expect rows.size == 3 and rows.count(size => size >= 400) <= 1
  })
}

test "the longest address that mail can have is listed whole" with scenarios {
  with_folder(() => {
    address = "{"x".repeat(247)}@b.test"
    _ = deliver("refund", sender: address)
    expect run_command("mail list").stdout.contains(address)
  })
}
