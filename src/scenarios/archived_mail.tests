// Moving mail out of the folder never shrinks a claim, or cuts a reply or a close off from its
// conversation.
import server/scenarios { CommandResult, remove_file, run_command }
import /src/main {
  Turn, archive, automatic, begin, choose, close_as, deliver, draft_text, headings, last_references,
  outbox, queued, refused, restore, states, with_folder,
}
import ./hand_written { own_draft, write_own_thread }

test "a claim still covers a conversation whose linking message has been moved away"
    with scenarios {
  with_folder(() => {
    (first, second) = (deliver("refund"), deliver("login"))
    _ = deliver("both", ["refund", "login"])
    _ = begin("ann", "reply {first}", "From Ann")
    remove_file("mail/new/both")
    expect run_command("mail reply {second} --as bob").stderr.contains("ann is answering")
  })
}

test "the earlier claim still wins once the mail that joined them has been shown and archived"
    with scenarios {
  with_folder(() => {
    (earlier, later, bob_goes_first) = (each(Turn.all), each(Turn.all), each(true, false))
    (ann, bob) = (earlier.begin("ann", deliver("refund")), later.begin("bob", deliver("login")))
    _ = deliver("both", ["refund", "login"])
    expect earlier.confirm(ann).contains("Held back")
    archive("both")

    if not bob_goes_first { _ = earlier.confirm(ann) }
    expect later.confirm(bob).contains("one that ann claimed first")
    if bob_goes_first { _ = earlier.confirm(ann) }

    expect ann.exit_code() == 0 and bob.exit_code() == 1
    expect outbox() == if earlier is :reply { ["cy@a.test: From ann"] } else { [] }
    expect draft_text(2) == if later is :reply { "From bob" } else { none }
  })
}

test "a draft that has lost stays with the mail that its author was shown" with scenarios {
  with_folder(() => {
    ann = begin("ann", "reply {deliver("refund")}", "From Ann")
    bob = begin("bob", "reply {deliver("login")}", "From Bob")
    _ = deliver("both", ["refund", "login"])
    expect choose(bob, "s").contains("one that ann claimed first")
    archive("both")
    expect run_command("mail resume 2 --as bob")
      == refused("ann is answering this conversation, in draft 1")
    expect choose(ann, "s").contains("The text of login.")
  })
}

test "a reply is queued and shown even if its customer's mail has been moved away" with scenarios {
  with_folder(() => {
    (id, other) = (deliver("refund"), deliver("agreed", ["refund"], "di@b.test"))
    ann = begin("ann", "reply {id}", "On its way")
    remove_file("mail/new/refund")
    expect choose(ann, "s") == queued and states() == ["waiting: agreed"]
    expect begin("bob", "reply {other}", "").stdout().contains("On its way")
  })
}

test "a reply or a close stays with a message that was archived meanwhile, and ends its wait"
    with scenarios {
  with_folder(() => {
    turn = each(Turn.all)
    ann = turn.begin("ann", deliver("refund"))
    archive("refund")
    _ = turn.confirm(ann)
    if turn is :reply {
      expect last_references() == ("<refund@test>", "<refund@test>")
    }

    expect run_command("mail list --all").stdout.contains("  cy@a.test  ")

    if each(false, true) {
      restore("refund")
      expect states() == ["{turn.state()} by ann: refund"]
    } else {
      bob = begin("bob", "reply {deliver("more", ["refund"])}", "")
      ending = if turn is :close { "Closed by ann" } else { "Reply by ann" }
      expect headings(bob.stdout()) == [ending, "Customer's message"]
    }
  })
}

test "a reply stays with archived mail that its header can't name" with scenarios {
  with_folder(() => {
    _ = (deliver("café"), deliver("agreed", sender: "di@b.test"))
    id = deliver("both", ["café", "agreed"], fields: automatic)
    ann = begin("ann", "reply {id}", "On its way")
    is_resumed = each(false, true)
    if is_resumed { _ = choose(ann, "k") }
    for name in ["café", "both"] { archive(name) }
    founder = if is_resumed { begin("ann", "resume 1 --again", "") } else { ann }
    expect choose(founder, "s") == queued and states() == ["waiting: agreed"]
    expect begin("bob", "reply {deliver("more", ["café"])}", "").stdout().contains("On its way")
  })
}

test "a close stays with its conversation once the closed mail has been moved away" with scenarios {
  with_folder(() => {
    close_as("ann", deliver("refund"))
    remove_file("mail/new/refund")
    id = deliver("more", ["refund"])
    expect run_command("mail list --all").stdout.lines()[1..].map(row => row.first_bytes(8)) == [id]
    expect headings(run_command("mail show {id}").stdout) == ["Closed by ann", "Customer's message"]
  })
}

test "mail that came and was archived before I was shown it is still waiting" with scenarios {
  with_folder(() => {
    turn = each(Turn.all)
    ann = turn.begin("ann", deliver("refund"))
    _ = deliver("more", ["refund"])
    for name in ["refund", "more"] { archive(name) }
    _ = turn.confirm(ann)
    for name in ["refund", "more"] { restore(name) }
    expect ann.exit_code() == 0 and states() == ["waiting: more"]
  })
}

test "a draft is listed until it's discarded, even if its mail has been moved away" with scenarios {
  with_folder(() => {
    _ = choose(begin("ann", "reply {deliver("refund")}", "From Ann"), "k")
    remove_file("mail/new/refund")
    expect states("") == ["no customer: refund"]
    expect run_command("mail discard 1") == CommandResult {} and draft_text(1) is none
    expect run_command("mail list").stdout == "Nobody is waiting.\n"
  })
}

test "a draft that's resumed after its mail was archived follows that mail, but doesn't answer it"
    with scenarios {
  with_folder(() => {
    (id, comes_late) = (deliver("refund"), each(false, true))
    if not comes_late { _ = deliver("more", ["refund"]) }
    ann = begin("ann", "reply {id}", "On its way")
    if comes_late {
      _ = deliver("more", ["refund"])
      expect choose(ann, "s").contains("Held back")
    }

    _ = choose(ann, "k")
    archive("more")
    if each(false, true) { archive("refund") }
    expect choose(begin("bob", "resume 1 --again", ""), "s") == queued
    expect last_references() == ("<more@test>", "<refund@test> <more@test>")
    restore("more")
    expect states() == ["waiting: more"]
  })
}

test "a draft from an older version stays with its archived mail, and follows it if it was alone"
    with scenarios {
  with_folder(() => {
    (links, references) = each(
      (`"c829d076","<b@test>","<a@test>"`, ("<b@test>", "<a@test> <b@test>")),
      (`"c829d076","<a@test>","42b003a5","<b@test>"`, (none, none)),
    )

    write_own_thread([], own_draft.replace(`"<a@t>"`, links))
    expect choose(begin("ann", "resume 4 --again", "On its way"), "s") == queued
    expect last_references() == references
    expect begin("bob", "reply {deliver("more", ["b"])}", "").stdout().contains("On its way")
  })
}
