// A draft is kept until it's queued or discarded, and either founder can resume it.
import server/scenarios { power_loss, run_command, write_file }
import /src/main {
  begin, choose, deliver, draft_text, outbox, queued, refused, states, with_folder,
}

test "either founder can resume a draft, and is shown the whole conversation" with scenarios {
  with_folder(() => {
    id = deliver("refund")
    ann = begin("ann", "reply {id}", "Dear Cy,")
    expect run_command("mail resume 1 --as bob") == refused("ann has draft 1 open")
    expect run_command("mail discard 1") == refused("ann has draft 1 open")
    ann.signal(:kill)
    _ = deliver("more", ["refund"])
    expect run_command("mail show {id}").stdout
      .ends_with("--- Draft 1 by ann to cy@a.test, not sent, kept\n    Dear Cy,\n\n")

    name = each("ann", "bob")
    founder = begin(name, "resume 1", "Done.")
    expect founder.stdout().count("The text of") == 2 and choose(founder, "s") == queued
    expect outbox() == ["cy@a.test: Dear Cy,\n\nDone."]
      and states() == ["answered by {name}: refund"]
    expect run_command("mail resume 1 --as ann") == refused("there's no draft 1")
  })
}

test "a draft outlives another's answer, but only goes out with --again" with scenarios {
  with_folder(() => {
    id = deliver("refund")
    _ = choose(begin("ann", "reply {id}", "From Ann"), "k")
    bob = begin("bob", "reply {id}", "From Bob")
    expect bob.stdout().contains("From Ann")
    expect run_command("mail resume 1 --as ann")
      == refused("bob is answering this conversation, in draft 2")
    expect choose(bob, "s") == queued and states("") == ["answered by bob: refund"]
    expect run_command("mail resume 1 --as ann").stderr.contains("add --again")

    ann = begin("ann", "resume 1 --again", "")
    expect ann.stdout().contains("From Bob") and choose(ann, "s") == queued
    expect outbox() == ["cy@a.test: From Bob", "cy@a.test: From Ann"]
  })
}

test "a draft survives a power cut once the editor has closed" with scenarios {
  with_folder(() => {
    _ = begin("ann", "reply {deliver("refund")}", "On its way")
    power_loss()
    expect draft_text(1) == "On its way" and states() == ["waiting: refund"]
  })
}

test "an empty draft is dropped, unless the editor has left a file beside it" with scenarios {
  with_folder(() => {
    id = deliver("refund")
    expect choose(begin("ann", "reply {id}", ""), "k").contains("nothing is queued or kept")
    expect draft_text(1) is none

    ann = begin("ann", "reply {id}", "")
    write_file("mail/one-reply/drafts/2/.reply.txt.swp", "Unsaved")
    expect choose(ann, "k").contains("kept as draft 2")
  })
}
