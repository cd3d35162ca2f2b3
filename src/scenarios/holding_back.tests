// No reply is queued, and no close is made, until its author has been shown every message.
import sim
import server/scenarios { remove_file, run_command, start_command, write_file }
import /src/main {
  Turn, answer, automatic, begin, begin_close, choose, close_as, close_prompt, deliver, draft_path,
  draft_text, files_in, headings, late_mail, operations, outbox, queued, reopened, states,
  with_folder,
}

test "new mail holds a reply back each time, and the claim is kept meanwhile" with scenarios {
  with_folder(() => {
    ann = begin("ann", "reply {deliver("refund")}", "On its way")
    for name in ["wait", "stop"] {
      _ = deliver(name, ["refund"], fields: each("", automatic))
      printed = choose(ann, "s")
      expect printed.count("The text of") == 1 and printed.contains("The text of {name}.")
      expect printed.contains("Held back, because of the 1 message above.")
      expect outbox().is_empty() and states() == ["claimed by ann: refund"]
    }

    expect choose(ann, "s") == queued and states() == ["answered by ann: refund"]
  })
}

test "new mail holds a close back each time, and the claim is kept meanwhile" with scenarios {
  with_folder(() => {
    ann = begin_close("ann", deliver("refund"))
    for name in ["wait", "stop"] {
      _ = deliver(name, ["refund"], "di@b.test", each("", automatic))
      printed = choose(ann, "y")
      expect printed.count("The text of") == 1 and printed.contains("The text of {name}.")
      expect printed.ends_with(close_prompt) and states() == ["claimed by ann: refund"]
    }

    expect choose(ann, "y") == "Closed.\n" and states() == ["closed by ann: refund"]
  })
}

test "new mail holds a reply back even if its references are in encoded words" with scenarios {
  with_folder(() => {
    ann = begin("ann", "reply {deliver("refund")}", "On its way")
    _ = deliver("stop", fields: "In-Reply-To: =?utf-8?q?=3Crefund=40?=\n =?utf-8?q?test=3E?=\n")
    expect choose(ann, "s").contains("The text of stop.") and outbox().is_empty()
  })
}

test "a message is new even if it's backdated, reuses an ID or has only now been finished"
    with scenarios {
  with_folder(() => {
    ann = begin("ann", "reply {deliver("refund")}", "On its way")
    contents = "Message-ID: <refund@test>\nDate: 1 Jan 1999 00:00 +0000\n\nCancel that"
    write_file(each("mail/new/0", "mail/cur/0:2,S", "mail/new/refund"), contents)
    expect choose(ann, "s").contains("Cancel that") and outbox().is_empty()
  })
}

test "a message isn't hidden by another whose name has the same start, up to a colon"
    with scenarios {
  with_folder(() => {
    ann = begin("ann", "reply {deliver("refund")}", "On its way")
    write_file("mail/new/2027-03-01T09:04:33", "References: <refund@test>\n\nSend the red one")
    expect choose(ann, "s").contains("Send the red one")
    write_file("mail/new/2027-03-01T09:40:10", "References: <refund@test>\n\nNo, the blue one")
    expect choose(ann, "s").contains("No, the blue one") and outbox().is_empty()
  })
}

test "a reopen that a join brings holds a reply back" with scenarios {
  with_folder(() => {
    other = deliver("login")
    answer("bob", "reply {other}")
    ann = begin("ann", "reply {deliver("refund")}", "On its way")
    expect run_command("mail reopen {other} --as bob") == reopened("cy@a.test")
    _ = deliver("both", ["refund", "login"])
    expect headings(choose(ann, "s")).has("Reopened by bob for cy@a.test")
    expect choose(ann, "s") == queued and states() == ["answered by ann: login"]
  })
}

test "a close or a reopen that I haven't been shown holds my reply or close back" with scenarios {
  with_folder(() => {
    (turn, other) = (each(Turn.all), deliver("login"))
    ann = turn.begin("ann", deliver("refund"))
    close_as("bob", other)
    _ = run_command("mail reopen {other} --as bob")
    _ = deliver("both", ["refund", "login"])
    expect headings(turn.confirm(ann)) == [
      "Customer's message",
      "Closed by bob",
      "Reopened by bob for cy@a.test",
      "Customer's message",
    ]

    // Her claim now has all of that, so nobody can slip another close in.
    remove_file("mail/new/both")
    expect run_command("mail close {other} --as bob", input: "y\n").stderr.contains("ann")
    _ = turn.confirm(ann)
    expect ann.exit_code() == 0
  })
}

test "a reply isn't queued if new mail can't be printed" with scenarios {
  with_folder(() => {
    ann = begin("ann", "reply {deliver("refund")}", "On its way")
    write_file("mail/new/stop", late_mail)
    ann.close_output()
    ann.type_text("s\ns\n")
    expect ann.wait_for_exit(5s) == 3 and outbox().is_empty() and draft_text(1) == "On its way"
  })
}

test "a conversation isn't closed if new mail can't be printed" with scenarios {
  with_folder(() => {
    ann = begin_close("ann", deliver("refund"))
    write_file("mail/new/stop", late_mail)
    ann.close_output()
    ann.type_text("y\ny\n")
    expect ann.wait_for_exit(5s) == 3 and states() == ["waiting: refund"]
  })
}

// Either the late mail held the reply back, or it came afterward and its sender is still waiting.
fn expect_late_mail_handled(printed: Str, came_first: Bool) {
  if outbox().is_empty() {
    expect printed.contains("Cancel that") and states() == ["claimed by ann: refund"]
  } else {
    expect not came_first and states() == ["waiting: stop"]
  }
}

test "mail that deliver adds before a reply is queued always holds it back" with scenarios {
  set_time_limit(300s)
  with_folder(() => {
    ann = begin("ann", "reply {deliver("refund")}", "On its way")
    operation = each(1..=operations)
    (printed, delivery) = sim.pause_at_file_operation(
      operation,
      1m,
      () => choose(ann, "s"),
      _ => {
        process = start_command("mail deliver", piped_input: late_mail.bytes)
        (process, process.wait_for_exit(1s) == 0 and outbox().is_empty())
      },
    )

    (process, came_first) = delivery else return
    expect operation < operations and process.wait_for_exit(5s) == 0
    expect_late_mail_handled(printed, came_first)
  })
}

test "mail that's added with no lock holds a reply back until the reply is fully staged"
    with scenarios {
  set_time_limit(300s)
  with_folder(() => {
    ann = begin("ann", "reply {deliver("refund")}", "On its way")
    (printed, delivery) = sim.pause_at_file_operation(
      each(1..=operations),
      1m,
      () => choose(ann, "s"),
      _ => {
        write_file("mail/new/stop", late_mail)
        files_in("one-reply/sent").is_empty()
      },
    )

    expect_late_mail_handled(printed, delivery else return)
  })
}

test "the sender never sees a reply that the last check holds back, however long it is"
    with scenarios {
  set_time_limit(300s)
  with_folder(() => {
    ann = begin("ann", "reply {deliver("refund")}", "")
    text = "On its way, with our apologies.\n".repeat(each(1, 2500)).trim_end()[..]
    write_file(draft_path(1), text)
    operation = each(1..=operations)
    (_, visible) = sim.pause_at_file_operation(
      operation,
      1m,
      () => choose(ann, "s"),
      _ => {
        write_file("mail/new/stop", late_mail)
        (outbox(), files_in("one-reply/sent").is_empty())
      },
    )

    if operation == operations { expect visible is none }
    (at_pause, is_early) = visible else return
    if is_early or outbox().is_empty() {
      expect at_pause.is_empty() and outbox().is_empty() and draft_text(1) == text
      expect files_in("outbox").is_empty() and files_in("one-reply/sent").is_empty()
    } else {
      expect outbox() == ["cy@a.test: {text}"] and (at_pause.is_empty() or at_pause == outbox())
    }
  })
}

test "mail that a mail program moves during the check still holds a reply back" with scenarios {
  set_time_limit(300s)
  with_folder(() => {
    ann = begin("ann", "reply {deliver("refund")}", "On its way")
    (from, to) = each(
      ("new/stop", "cur/stop:2,"),
      ("cur/stop:2,", "cur/stop:2,S"),
      ("cur/stop:2,", "new/stop"),
    )
    write_file("mail/{from}", late_mail)
    operation = each(1..=50)
    (printed, moved) = sim.pause_at_file_operation(
      operation,
      1m,
      () => choose(ann, "s"),
      _ => {
        remove_file("mail/{from}")
        write_file("mail/{to}", late_mail)
      },
    )

    if operation == 50 { expect moved is none }
    expect_late_mail_handled(printed, came_first: true)
  })
}

test "mail that comes at any point of a close is shown first, or is still waiting" with scenarios {
  set_time_limit(300s)
  with_folder(() => {
    (ann, operation) = (begin_close("ann", deliver("refund")), each(1..=operations / 2))
    (printed, delivery) = sim.pause_at_file_operation(
      operation,
      1m,
      () => choose(ann, "y"),
      _ => write_file("mail/new/stop", late_mail),
    )

    if delivery is none { return }
    expect operation < operations / 2
    is_shown = printed.contains("Cancel that")
    expect states() == [if is_shown { "claimed by ann: refund" } else { "waiting: stop" }]
  })
}
