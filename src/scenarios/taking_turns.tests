// Commands that run at the same time don't upset one another.
import io
import sim
import server/scenarios { HostProcess, main_host, read_file, run_command, start_command }
import /src/main {
  Marking, OtherCommand, begin, choose, deliver, draft_text, files_in, keep_two_drafts, late_mail,
  ledger_path, login_id, operations, outbox, states, with_folder,
}

test "every command waits for a script that holds the folder's lock" with scenarios {
  with_folder(() => {
    keep_two_drafts()
    (command, ledger) = (each(OtherCommand.all), read_file(ledger_path))
    (other, delivery) = main_host().run_function(() => {
      _lock = io.lock("mail/")
      started = (command.start(), start_command("mail deliver", piped_input: late_mail.bytes))
      expect started.0.wait_for_exit(5s) is none and started.0.stdout() == ""
      expect read_file(ledger_path) == ledger and files_in("new").size == 2
      started
    })

    expect other.wait_for_exit(5s) == command.exit_code and delivery.wait_for_exit(5s) == 0
  })
}

// Both Ann's reply and the other command have done all that they would have done alone.
fn expect_both_finished(ann: HostProcess, command: OtherCommand, other: HostProcess) {
  expect ann.wait_for_exit(5s) == 0 and other.wait_for_exit(5s) == command.exit_code
  expect outbox() == ["cy@a.test: On its way"] and draft_text(1) is none
  expect states() == ["answered by ann: refund", "waiting: login"]

  shown = run_command("mail show {login_id}").stdout
  drafts = if command is :discard { 0 } else { 1 }
  expect shown.count("--- Draft") == drafts and shown.count("Try again") == drafts
  expect read_file(ledger_path)?.contains("Our shop") == (command is :init)
}

test "another command can't upset a reply that's being sent" with scenarios {
  set_time_limit(300s)
  with_folder(() => {
    keep_two_drafts()
    ann = begin("ann", "resume 1", "")
    (command, operation) = (each(OtherCommand.all), each(1..=operations))
    (_, other) = sim.pause_at_file_operation(
      operation,
      1m,
      () => choose(ann, "s"),
      _ => {
        process = command.start()
        _ = process.wait_for_exit(1s)
        process
      },
    )

    if operation == operations { expect other is none }
    expect_both_finished(ann, command, other else return)
  })
}

test "a reply that's sent in the middle of another command isn't forgotten" with scenarios {
  set_time_limit(300s)
  with_folder(() => {
    keep_two_drafts()
    (command, operation) = (each(OtherCommand.all), each(1..=operations))
    (other, ann) = sim.pause_at_file_operation(
      operation,
      1m,
      () => {
        process = command.start()
        _ = process.wait_for_exit(5s)
        process
      },
      _ => {
        process = start_command("mail resume 1 --as ann", piped_input: "s\n".bytes)
        _ = process.wait_for_exit(1s)
        process
      },
    )

    if operation == operations { expect ann is none }
    expect_both_finished(ann else return, command, other)
  })
}

test "a close or a reopen and a reply that's sent in the middle of it both go through"
    with scenarios {
  set_time_limit(300s)
  with_folder(() => {
    (marking, operation) = (each(Marking.all), each(1..=operations))
    command = marking.prepare()
    ann = begin("ann", "reply {deliver("refund")}", "On its way")
    (bob, sent) = sim.pause_at_file_operation(
      operation,
      1m,
      () => {
        process = start_command("mail {command}", piped_input: "y\n".bytes)
        _ = process.wait_for_exit(5s)
        process
      },
      _ => {
        ann.type_text("s\n")
        _ = ann.wait_for_exit(1s)
      },
    )

    if sent is none { return }
    expect operation < operations and ann.wait_for_exit(5s) == 0 and bob.wait_for_exit(5s) == 0
    expect marking.has_happened(command) and states().last() == "answered by ann: refund"
    expect outbox() == ["cy@a.test: On its way"]
  })
}
