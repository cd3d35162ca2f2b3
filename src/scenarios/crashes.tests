// Whatever crashes, a reply is queued once or is still a draft, and a close or a reopen happens
// whole or not at all.
import io
import json
import sim
import server/scenarios { main_host, power_loss, read_file, run_command, start_command }
import /src/ledger { Ledger }
import /src/main {
  Marking, OtherCommand, begin, begin_close, choose, deliver, draft_text, files_in, keep_a_draft,
  keep_two_drafts, kept_draft, ledger_path, login_id, operations, outbox, refused, states,
  with_folder,
}

// Plays the sender, which may empty the outbox before anyone has recovered from a crash.
fn send_outbox() -> List<Text> {
  sent = outbox()
  main_host().run_function(() => {
    for name in io.list_names("mail/outbox") {
      if name.ends_with(".eml") { io.remove("mail/outbox/{name}") }
    }
  })

  sent
}

test "whatever fails, a reply is queued once or is still a draft" with scenarios {
  set_time_limit(300s)
  with_folder(() => {
    keep_a_draft()
    result = simulate(() => run_command("mail resume 1 --as ann", input: "s\n"))
    sent = send_outbox()
    if result.exit_code == 0 { expect sent.size == 1 }

    if sent.is_empty() {
      expect states() == ["waiting: refund"] and kept_draft() == "On its way"
      expect outbox().is_empty()
      expect run_command("mail resume 1 --as bob", input: "s\n").exit_code == 0
    } else {
      expect run_command("mail resume 1 --as bob", input: "s\n") == refused("there's no draft 1")
    }

    power_loss()
    expect sent + outbox() == ["cy@a.test: On its way"]
    expect states() == ["answered by {if sent.is_empty() { "bob" } else { "ann" }}: refund"]
  })
}

test "a kill at any point, and then a power cut, leaves a reply or a draft" with scenarios {
  set_time_limit(300s)
  with_folder(() => {
    keep_a_draft()
    ann = begin("ann", "resume 1", "")
    operation = each(1..=operations)
    (_, killed) =
      sim.pause_at_file_operation(operation, 1m, () => choose(ann, "s"), _ => ann.signal(:kill))
    if operation == operations { expect killed is none }

    is_queued = not outbox().is_empty()
    expected = if is_queued { "answered by ann: refund" } else { "waiting: refund" }
    expect states() == [expected]
    power_loss()
    expect states() == [expected] and outbox().is_empty() != is_queued
    expect draft_text(1) == if is_queued { none } else { "On its way" }
  })
}

test "whatever fails in the recovery from a crash, a reply is queued once or is still a draft"
    with scenarios {
  set_time_limit(300s)
  with_folder(() => {
    keep_a_draft()
    ann = begin("ann", "resume 1", "")
    operation = 6 * each(1..=operations / 6)  // Points that are closer leave much the same files.
    _ = sim.pause_at_file_operation(operation, 1m, () => choose(ann, "s"), _ => ann.signal(:kill))
    saved = json.decode_saved<Ledger>(read_file(ledger_path) else "")
    if saved.queuing is none { return }

    // The ledger says that a reply is on its way, so the next command has to settle it.
    sent = send_outbox()
    _ = simulate(() => run_command("mail list"))
    power_loss()
    expect outbox().is_empty()
    if sent.is_empty() {
      expect states() == ["waiting: refund"] and draft_text(1) == "On its way"
    } else {
      expect states() == ["answered by ann: refund"] and draft_text(1) is none
    }
  })
}

test "whatever fails in another command, no draft is lost but the one that's discarded"
    with scenarios {
  set_time_limit(300s)
  with_folder(() => {
    keep_two_drafts()
    command = each(OtherCommand.all)
    result = simulate(() => run_command("mail {command.words}", input: "k\n"))
    power_loss()
    expect states() == ["waiting: refund", "waiting: login"] and outbox().is_empty()
    expect draft_text(1) == "On its way"

    // A discard that was interrupted leaves the whole draft or none of it.
    shown = run_command("mail show {login_id}").stdout
    is_kept = shown.contains("--- Draft 2")
    expect shown.contains("Try again") == is_kept
    if command is not :discard {
      expect is_kept
    } else if result.exit_code == 0 {
      expect not is_kept
    }
  })
}

test "whatever fails, a close or a reopen happens whole or not at all" with scenarios {
  set_time_limit(300s)
  with_folder(() => {
    marking = each(Marking.all)
    command = marking.prepare()
    result = simulate(() => run_command("mail {command}", input: "y\n"))
    power_loss()
    if not marking.has_happened(command) {
      expect result.exit_code != 0 and result.stdout.count("Closed.") == 0
      expect run_command("mail {command}", input: "y\n").exit_code == 0
    }

    expect marking.has_happened(command) and files_in("outbox").is_empty()
  })
}

test "a kill at any point of a close or a reopen leaves all of it or nothing" with scenarios {
  set_time_limit(300s)
  with_folder(() => {
    (marking, operation) = (each(Marking.all), each(1..=operations))
    (command, before) = (marking.prepare(), read_file(ledger_path))
    bob = start_command("mail {command}", piped_input: "y\n".bytes)
    (_, killed) = sim.pause_at_file_operation(
      operation,
      1m,
      () => bob.wait_for_exit(5s),
      _ => bob.signal(:kill),
    )
    if operation == operations { expect killed is none }
    if operation == 1 { expect killed is not none }
    if not marking.has_happened(command) {
      expect killed is not none and read_file(ledger_path) == before
    }
  })
}

test "a close that's killed at any point beats a later reply just if it went through"
    with scenarios {
  set_time_limit(300s)
  with_folder(() => {
    ann = begin_close("ann", deliver("refund"))
    bob = begin("bob", "reply {deliver("login")}", "From Bob")
    _ = deliver("both", ["refund", "login"])
    _ = choose(ann, "y")
    operation = each(1..=operations / 2)
    (_, killed) =
      sim.pause_at_file_operation(operation, 1m, () => choose(ann, "y"), _ => ann.signal(:kill))
    if operation == operations / 2 { expect killed is none }

    has_lost = choose(bob, "s").contains("one that ann claimed first")
    expect states() == [if has_lost { "closed by ann: refund" } else { "claimed by bob: refund" }]
    expect draft_text(2) == "From Bob" and outbox().is_empty()
  })
}
