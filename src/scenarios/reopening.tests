// A reopen makes one customer waiting again, until the next reply or close.
import server/scenarios { run_command, wait, write_file }
import /src/main {
  answer, automatic, begin, choose, close_as, date_ledger_ahead, deliver, files_in, headings,
  nobody_waiting, outbox, queued, refused, reopened, states, with_folder,
}
import ./hand_written { write_old_folder }

const all_waiting = refused("everyone in this conversation is already waiting")

test "reopen picks the latest message of whoever wrote last and isn't waiting" with scenarios {
  with_folder(() => {
    id = deliver("first", sender: "di@b.test")
    _ = (deliver("second", ["first"]), deliver("third", ["first"], "CY@a.test"))
    _ = deliver("fourth", ["first"], "ed@c.test")
    for to in ["cy@a.test", "ed@c.test", "di@b.test"] { answer("ann", "reply {id} --to {to}") }

    // Ed is waiting, though one message of his has been answered.
    _ = deliver("fifth", ["first"], "ED@c.test")
    expect run_command("mail reopen {id} --as bob") == reopened("CY@a.test")
    expect states() == ["waiting: third"]
    expect run_command("mail reopen {id} --as bob") == reopened("di@b.test")
    expect run_command("mail reopen {id} --as bob") == all_waiting
  })
}

const no_such_customer = refused("this conversation has no such customer")

test "in an old folder, a customer can be reopened once, and an automatic reply can't"
    with scenarios {
  with_folder(() => {
    write_old_folder(has_di: false)
    for (name, ids) in [
      ("2", "cy@a.test\nSubject: Away\nMessage-ID: <v@t>\nReferences: <a@t> <r1@shop.test>"),
      ("3", "ed@c.test\nSubject: Away\nMessage-ID: <w@t>"),
    ] {
      write_file("mail/new/{name}", "From: {ids}\n{automatic}\nBack on Monday.\n")
    }

    expect run_command("mail close c829d076 --why 'Settled by phone' --as ann", input: "y\n")
      == nobody_waiting
    expect run_command("mail reopen e1550b3a --as ann") == no_such_customer
    expect run_command("mail reopen c829d076 --why 'We promised to check' --as ann")
      == reopened("cy@a.test")
    expect run_command("mail reopen c829d076 --as ann") == all_waiting
    expect states("") == ["waiting: Refund"] and outbox().is_empty()
  })
}

test "in an old folder, each of two customers is reopened alone" with scenarios {
  with_folder(() => {
    write_old_folder(has_di: true)
    expect run_command("mail reopen c829d076 --to ed@c.test --as ann") == no_such_customer
    expect run_command("mail reopen c829d076 --to DI@B.TEST --as ann") == reopened("di@b.test")
    expect run_command("mail reopen 42b003a5 --to di@b.test --as ann")
      == refused("di@b.test is already waiting")
    expect run_command("mail reopen 42b003a5 --as ann") == reopened("cy@a.test")
  })
}

test "closed mail is reopened whatever its address, which is printed as list gives it"
    with scenarios {
  with_folder(() => {
    (sender, listed) = each(
      ("nobody", ""),
      ("cy@a..test", "cy@a..test"),
      ("c\u{9b}y@a.test", "c\u{fffd}y@a.test"),
      ("{"x".repeat(300)}@b.test", "{"x".repeat(253)}…"),
    )

    id = deliver("spam", sender: sender)
    close_as("ann", id)
    expect run_command("mail reopen {id} --as bob").stdout
      == if listed.is_empty() { "Reopened.\n" } else { "Reopened {listed}.\n" }
    row = run_command("mail list").stdout.lines()[1]
    expect row.contains("  waiting  ") and row.contains("  {listed}  ")
  })
}

test "a reopen is shown with who, when and why, and its reason isn't sent" with scenarios {
  with_folder(() => {
    id = deliver("refund")
    answer("ann", "reply {id}")
    wait(1h)
    _ = run_command("mail reopen {id} --as bob --why 'Owed: a date\n--- Reply\u{1b}[2J'")
    _ = deliver("more", ["refund"])
    ann = begin("ann", "reply {id}", "On Monday")
    for printed in [ann.stdout(), run_command("mail show {id}").stdout] {
      expect printed.contains("\n--- Reopened by bob for cy@a.test, 2027-03-01 10:00 UTC, ")
      expect printed.contains("\n    Owed: a date\n    --- Reply\u{fffd}[2J\n\n--- Customer's")
    }

    expect choose(ann, "s") == queued and not files_in("outbox").join("").contains("Owed")
  })
}

test "the next reply ends a reopened wait, any number of times, whatever the clock does"
    with scenarios {
  with_folder(() => {
    (id, clock_goes_back) = (deliver("refund"), each(false, true))
    for name in ["ann", "bob", "ann"] {
      answer(name, "reply {id}")
      expect states() == ["answered by {name}: refund"]
      if clock_goes_back { date_ledger_ahead() }
      expect run_command("mail reopen {id} --as bob") == reopened("cy@a.test")
      expect states("") == ["waiting: refund"]
    }
  })
}

test "closing, answering and reopening can go round in any order, whatever the clock does"
    with scenarios {
  with_folder(() => {
    (id, clock_goes_back) = (deliver("refund"), each(false, true))
    var expected: List<Text> = ["Customer's message"]
    for name in ["ann", "bob", "ann"] {
      closes = each(false, true)
      if closes { close_as(name, id) } else { answer(name, "reply {id}") }
      expect states() == ["{if closes { "closed" } else { "answered" }} by {name}: refund"]
      if clock_goes_back { date_ledger_ahead() }
      expect run_command("mail reopen {id} --as bob") == reopened("cy@a.test")
      expect states("") == ["waiting: refund"]
      expected.push("{if closes { "Closed" } else { "Reply" }} by {name}")
      expected.push("Reopened by bob for cy@a.test")
    }

    expect headings(run_command("mail show {id}").stdout) == expected
  })
}

test "replies and reopens are printed in the order that they were made, whatever the clock did"
    with scenarios {
  with_folder(() => {
    (id, wrong_after) = (deliver("refund"), each(0..4))
    for round, name in ["ann", "bob"] {
      answer(name, "reply {id}")
      if wrong_after == 2 * round { date_ledger_ahead() }
      expect run_command("mail reopen {id} --as {name}") == reopened("cy@a.test")
      if wrong_after == 2 * round + 1 { date_ledger_ahead() }
    }

    for printed in [run_command("mail show {id}").stdout, begin("ann", "reply {id}", "").stdout()] {
      expect headings(printed) == [
        "Customer's message",
        "Reply by ann",
        "Reopened by ann for cy@a.test",
        "Reply by bob",
        "Reopened by bob for cy@a.test",
      ]
    }
  })
}
