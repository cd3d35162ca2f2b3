// One founder at a time holds a conversation, and after a join the earlier claim wins.
import tasks
import server/scenarios { run_command }
import /src/main {
  Turn, answer, begin, begin_close, choose, close_as, close_prompt, deliver, draft_text,
  no_close_is_left, outbox, queued, refused, reopened, states, with_folder,
}

test "a reply claims the whole conversation, until its program ends" with scenarios {
  with_folder(() => {
    (first, other) = (deliver("refund"), deliver("login"))
    ann = begin("ann", "reply {first}", "On its way")
    later = deliver("more", ["refund"])
    expect states() == ["claimed by ann: refund", "waiting: login"]
    expect run_command("mail reply {each(first, later)} --as bob")
      == refused("ann is answering this conversation, in draft 1")
    _ = begin("bob", "reply {other}", "Try again")

    match each("keep", "kill", "hang up") {
      "keep" => expect choose(ann, "k") == "one-reply: not queued, but kept as draft 1\n"
      "kill" => ann.signal(:kill)
      else => ann.close_input()
    }

    expect ann.wait_for_exit(5s) is not none
    expect states() == ["waiting: refund", "claimed by bob: login"]
    expect draft_text(1) == "On its way"
  })
}

test "a close holds the conversation while it asks, and isn't a draft" with scenarios {
  with_folder(() => {
    id = deliver("refund")
    _ = choose(begin("bob", "reply {id}", "From Bob"), "k")
    shown = run_command("mail show {id}")
    ann = begin_close("ann", id)
    expect choose(ann, each("", "s", "yes please")) == close_prompt
    expect states("") == ["claimed by ann: refund"] and run_command("mail show {id}") == shown
    expect run_command("mail list").stdout.ends_with("  1       refund\n")
    for command in ["reply {id}", "resume 1", "close {id}", "reopen {id}"] {
      expect run_command("mail {command} --as bob", input: "y\n")
        == refused("this conversation is claimed by ann, to close it")
    }

    for command in ["resume 2 --as bob", "discard 2"] {
      expect run_command("mail {command}") == refused("there's no draft 2")
    }
  })
}

test "a conversation that's being answered can't be closed" with scenarios {
  with_folder(() => {
    id = deliver("refund")
    _ = begin("ann", "reply {id}", "On its way")
    expect run_command("mail close {id} --as bob", input: "y\n")
      == refused("ann is answering this conversation, in draft 1")
  })
}

test "a claimed conversation can't be reopened, but one with a kept draft can" with scenarios {
  with_folder(() => {
    id = deliver("refund")
    answer("ann", "reply {id}")
    ann = begin("ann", "reply {id} --again", "Also")
    expect run_command("mail reopen {id} --as bob")
      == refused("ann is answering this conversation, in draft 2")
    _ = choose(ann, "k")
    expect run_command("mail reopen {id} --as bob") == reopened("cy@a.test")
    expect draft_text(2) == "Also"
    answer("ann", "resume 2")
  })
}

test "of three founders who reply at once, just one answers" with scenarios {
  set_time_limit(300s)
  with_folder(() => {
    id = deliver("refund")
    results = simulate(only: [], () => tasks.map_index(3, n => {
      run_command("TYPED=Hi mail reply {id} --as founder{n}", input: "s\n")
    }))

    expect results.map(result => result.exit_code).sorted() == [0, 1, 1]
    expect outbox() == ["cy@a.test: Hi"]
  })
}

test "of three founders who close or reply at once, just one does, and so with reopening"
    with scenarios {
  set_time_limit(300s)
  with_folder(() => {
    (id, commands) = (deliver("refund"), each(["close", "close", "reply"], ["reopen"; 3]))
    if commands[0] == "reopen" { close_as("ann", id) }
    results = simulate(only: [], () => tasks.map_index(3, n => {
      run_command("TYPED=Hi mail {commands[n]} {id} --as founder{n}", input: "y\ns\n")
    }))

    expect results.map(result => result.exit_code).sorted() == [0, 1, 1]
    expect run_command("mail show {id}").stdout.count(" by founder") == 1
  })
}

test "when claimed conversations join, the earlier claim wins and both drafts survive"
    with scenarios {
  with_folder(() => {
    (first, second) = (deliver("refund"), deliver("login"))
    ann = begin("ann", "reply {each(first, second)}", "From Ann")
    free = if ann.stdout().contains("refund") { second } else { first }
    bob = begin("bob", "reply {free}", "From Bob")
    _ = deliver("both", ["refund", "login"])
    bob_goes_first = each(true, false)
    if bob_goes_first {
      expect choose(bob, "s").contains("one that ann claimed first")
    }

    changes = choose(ann, "s")
    expect changes.contains("Held back, because of the 2 messages above.")
      and changes.contains("From Bob")
    expect draft_text(1) == "From Ann" and draft_text(2) == "From Bob"
    expect choose(ann, "s") == queued
    if not bob_goes_first {
      printed = choose(bob, "s")
      expect printed.contains("From Ann") and printed.contains("one that ann claimed first")
    }

    expect bob.exit_code() == 1 and draft_text(2) == "From Bob"
    expect outbox() == ["cy@a.test: From Ann"] and states() == ["answered by ann: refund"]
  })
}

test "after a join the earlier claim wins, whether each is a close or a reply" with scenarios {
  with_folder(() => {
    (earlier, later, bob_goes_first) = (each(Turn.all), each(Turn.all), each(true, false))
    (ann, bob) = (earlier.begin("ann", deliver("refund")), later.begin("bob", deliver("login")))
    id = deliver("both", ["refund", "login"])
    if bob_goes_first {
      expect later.confirm(bob).contains("one that ann claimed first")
      expect states() == ["claimed by ann: refund"]
    }

    changes = earlier.confirm(ann)
    expect changes.contains("Held back") and changes.contains("--- Draft") == (later is :reply)
    _ = earlier.confirm(ann)
    state = "{earlier.state()} by ann: refund"
    expect ann.exit_code() == 0 and states() == [state]
    expect states("").size == if later is :reply { 1 } else { 0 }
    if not bob_goes_first {
      expect later.confirm(bob).contains("one that ann claimed first")
    }

    expect bob.exit_code() == 1 and states() == [state]
    expect outbox().size == if earlier is :reply { 1 } else { 0 }
    expect draft_text(2) == if later is :reply { "From bob" } else { none }
    expect not run_command("mail show {id}").stdout.contains("Closed by bob")
    expect no_close_is_left()
  })
}

test "a resumed draft's claim is later than one that was made meanwhile" with scenarios {
  with_folder(() => {
    _ = choose(begin("ann", "reply {deliver("refund")}", "From Ann"), "k")
    _ = begin("bob", "reply {deliver("login")}", "From Bob")
    ann = begin("ann", "resume 1", "")
    _ = deliver("both", ["refund", "login"])
    expect choose(ann, "s").contains("one that bob claimed first")
  })
}

test "a close that was given up beats nobody" with scenarios {
  with_folder(() => {
    later = each(Turn.all)
    (ann, bob) = (begin_close("ann", deliver("refund")), later.begin("bob", deliver("login")))
    _ = deliver("both", ["refund", "login"])
    if each("n", "kill") == "n" { _ = choose(ann, "n") } else { ann.signal(:kill) }
    expect ann.wait_for_exit(5s) is not none and later.confirm(bob).contains("Held back")
    _ = later.confirm(bob)
    expect bob.exit_code() == 0
  })
}
