// A close ends every customer's wait in its conversation, or leaves nothing behind.
import server/scenarios { CommandResult, run_command, wait }
import /src/main {
  answer, begin, begin_close, choose, close_as, close_prompt, deliver, draft_text, files_in,
  nobody_waiting, own_files, refused, states, with_folder,
}

test "a close shows the conversation and its drafts, and ends every customer's wait"
    with scenarios {
  with_folder(() => {
    id = deliver("refund")
    _ = (deliver("agreed", ["refund"], "di@b.test"), deliver("spam", ["refund"], "nobody"))
    _ = choose(begin("bob", "reply {id}", "From Bob"), "k")
    (before, mail) = (run_command("mail show {id}").stdout, files_in("new"))
    wait(1h)
    expect run_command("mail close {id} --why 'By phone' --as ann", input: each("y\n", " YES"))
      == CommandResult { stdout: "{before}{close_prompt}Closed.\n" }
    expect states("") == ["closed by ann: refund"] and draft_text(1) == "From Bob"
    expect files_in("outbox").is_empty() and files_in("new") == mail

    shown = run_command("mail show {id}").stdout
    expect shown.contains("\n--- Closed by ann, 2027-03-01 10:00 UTC, ")
    expect shown.contains("\n    By phone\n\n--- Draft 1")
    expect run_command("mail close {id} --as bob", input: "y\n") == nobody_waiting
    expect run_command("mail discard 1") == CommandResult {}
    expect run_command("mail list").stdout == "Nobody is waiting.\n"
  })
}

test "a close that's declined or killed leaves nothing behind" with scenarios {
  with_folder(() => {
    (id, before) = (deliver("refund"), own_files())
    ann = begin_close("ann", id)
    ending = each("n", "NO", "hang up", "kill")
    match ending {
      "kill" => ann.signal(:kill)
      "hang up" => ann.close_input()
      else => expect choose(ann, ending) == "one-reply: not closed\n"
    }

    code = ann.wait_for_exit(5s)
    if ending != "kill" { expect code == 1 and own_files() == before }
    expect states() == ["waiting: refund"] and own_files() == before
  })
}

test "a closed customer is written to only with --again, and the refusal says who closed it"
    with scenarios {
  with_folder(() => {
    id = deliver("first", sender: "di@b.test")
    _ = deliver("refund", ["first"])
    _ = choose(begin("bob", "reply {id} --to cy@a.test", "From Bob"), "k")
    close_as("ann", id)
    command: Text = each("reply {id}", "resume 1")
    expect run_command("mail {command} --as bob") == refused(
      "cy@a.test isn't waiting for an answer, since their mail was closed by ann. "
        + "To write anyway, add --again"
    )

    answer("bob", "{command} --again")
    expect states() == ["answered by bob: first"]
    expect not run_command("mail reply {id} --as bob").stderr.contains("closed")
    expect run_command("mail reply {id} --to di@b.test --as bob").stderr.contains("closed by ann")
  })
}
