// These tests run the real main on a simulated machine.
import server/scenarios { CommandResult, main_host, read_file, run_command, wait, write_file }
import ./message

// Runs a test on a machine where the folder "mail" has been set up.
fn with_folder(scene: fn()) {
  scenarios.run(main, autostart: false, () => {
    expect run_command("mail init 'Shop <help@shop.test>'") == CommandResult {}
    scene()
  })
}

fn refused(reason: Str) -> CommandResult {
  CommandResult { exit_code: 1, stderr: "one-reply: {reason}\n" }
}

// Returns the contents of the files in one of the Maildir's folders.
fn files_in(folder: Str) -> List<Text> {
  main_host().edit_disk(disk => {
    disk.files.filter_map((path, contents) => {
      if path.starts_with("mail/{folder}/") { contents.utf8_lossy() } else { none }
    })
  })
}

// Delivers a message as a script would, with no lock, and returns its handle. Its name is also its
// ID, its subject and part of its text. `parents` are the names of the messages that it follows.
fn deliver(name: Str, parents: [Str] = [], sender: Str = "cy@a.test", fields: Str = "") -> Text {
  references = parents.map(parent => "<{parent}@test>").join(" ")
  contents = """
    From: {sender}
    Subject: {name}
    Message-ID: <{name}@test>
    References: {references}
    {fields}
    The text of {name}.
    """
  wait(1s)
  write_file("mail/new/{name}", contents)
  message.key_of_file(name, contents.size).first_bytes(8)
}

const automatic = "Auto-Submitted: auto-replied\n"

// Returns each listed conversation's state and subject.
fn states(options: Str = "--all") -> List<Text> {
  listed = run_command("mail list {options}")
  expect listed.exit_code == 0
  listed.stdout.lines()[1..].map(line => {
    cells = line.split_text("  ").map(cell => cell.trim()).filter(cell => not cell.is_empty())
    "{cells[1]}: {cells[4]}"
  })
}

test "a delivered message is in new/, byte for byte" with scenarios {
  with_folder(() => {
    expect run_command("mail deliver", input: "Subject: Hi\r\n\r\nHello") == CommandResult {}
    expect files_in("new") == ["Subject: Hi\r\n\r\nHello"] and files_in("tmp").is_empty()
    expect run_command("mail deliver") == refused("there's no message on standard input")
  })
}

test "a folder has to be set up, with one usable address" with scenarios {
  with_folder(() => {
    expect run_command("other deliver") == refused("other isn't set up yet, so run init first")
    expect run_command("other init nobody") == refused("mail can't be sent from nobody")
    expect run_command("other init a@b.test,c@d.test") == refused("give one address to send from")
  })
}

test "a damaged ledger is reported, and isn't replaced" with scenarios {
  with_folder(() => {
    write_file("mail/one-reply/ledger.json", "[")
    expect run_command("mail init help@shop.test").stderr.contains("ledger.json is damaged")
    expect read_file("mail/one-reply/ledger.json") == "["
  })
}

test "list has a line for each conversation" with scenarios {
  with_folder(() => {
    expect run_command("mail list") == CommandResult { stdout: "Nobody is waiting.\n" }
    first = deliver("refund")
    _ = deliver("more", ["refund"])
    second = deliver("login", sender: "di@b.test")
    expect run_command("mail list").stdout.lines() == [
      "ID        STATE    SINCE (UTC)       CUSTOMER   SUBJECT",
      "{first}  waiting  2027-03-01 09:00  cy@a.test  refund",
      "{second}  waiting  2027-03-01 09:00  di@b.test  login",
    ]
  })
}

test "conversations join through a later message, or a parent that never arrived" with scenarios {
  with_folder(() => {
    _ = (deliver("a"), deliver("b"), deliver("c", ["lost"]), deliver("d", ["lost"]))
    expect states() == ["waiting: a", "waiting: b", "waiting: c"]
    _ = deliver("both", ["b", "a"])
    expect states() == ["waiting: a", "waiting: c"]
  })
}

test "an acknowledgment doesn't answer a customer, even if it isn't marked" with scenarios {
  with_folder(() => {
    _ = deliver("refund")
    _ = deliver("ack", ["refund"], "help@shop.test", each(automatic, ""))
    _ = deliver("away", fields: automatic)
    expect states("") == ["waiting: refund"]
    expect states() == ["waiting: refund", "no customer: away"]
  })
}

test "show prints a conversation, by the ID of any of its messages" with scenarios {
  with_folder(() => {
    (first, _, ack) =
      (deliver("refund"), deliver("other"), deliver("ack", ["refund"], fields: automatic))
    expect run_command("mail show {each(first, ack, first.first_bytes(5))}").stdout == """
      --- Customer's message, 2027-03-01 09:00 UTC, {first}
          From: cy@a.test
          Subject: refund

          The text of refund.

      --- Automatic reply, 2027-03-01 09:00 UTC, {ack}
          From: cy@a.test
          Subject: ack

          The text of ack.


      """
    expect run_command("mail show xyz") == refused("there's no conversation xyz")
  })
}

test "an ID that fits two conversations is refused" with scenarios {
  with_folder(() => {
    var starts = Set<Text>(), start = ""
    for n in 0..17 {
      start = deliver("m{n}").first_bytes(1)
      if not starts.add(start) { break }
    }

    expect run_command("mail show {start}").stderr.contains("could be any of these")
  })
}

test "mail can't control the terminal, or forge a heading" with scenarios {
  with_folder(() => {
    id = deliver(
      "a",
      fields: "To: =?utf-8?Q?=1B[2J=0A---_Reply?=\n\n\u{1b}[2J\r--- Reply\n--- Reply\n",
    )
    shown = run_command("mail show {id}").stdout
    expect not shown.has(0x1b) and not shown.has('\r') and not shown.contains("\n--- Reply")
    expect shown.count("--- Reply") == 3
  })
}
