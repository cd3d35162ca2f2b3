// Who is waiting: a customer is until they're answered or closed, and an automatic reply never is.
import io
import extra/mime
import server/scenarios { CommandResult, main_host, run_command, write_file }
import /src/main {
  answer, automatic, begin, choose, close_as, date_ledger_ahead, deliver, draft_text, files_in,
  late_mail, outbox, queued, refused, states, with_folder,
}

test "a queued reply answers the customer, until they write again" with scenarios {
  with_folder(() => {
    id = deliver("refund")
    ann = begin("ann", "reply {id}", "On its way")
    _ = deliver("unrelated")
    expect choose(ann, "s") == queued and ann.exit_code() == 0
    expect outbox() == ["cy@a.test: On its way"] and draft_text(1) is none
    expect run_command("mail show {id}").stdout.contains("--- Reply by ann")
    expect run_command("mail reply {id} --as bob")
      == refused("cy@a.test isn't waiting for an answer. To write anyway, add --again")

    // These name only our reply, and not the customer's first message.
    sent_id = mime.Headers.parse(files_in("outbox", ".eml")[0]).get_text("message-id") else ""
    _ = deliver("away", fields: "In-Reply-To: {sent_id}\n{automatic}")
    expect states() == ["answered by ann: refund", "waiting: unrelated"]
    _ = deliver("where", fields: "In-Reply-To: {sent_id}\n")
    expect states() == ["waiting: where", "waiting: unrelated"]
  })
}

test "two customers in one conversation each get their own reply" with scenarios {
  with_folder(() => {
    id = deliver("first", ["newsletter"], "di@b.test")
    _ = deliver("second", ["newsletter"])
    expect choose(begin("ann", "reply {id} --to CY@a.test", "Hi Cy"), "s") == queued
    expect states() == ["waiting: first"]
    _ = choose(begin("bob", "reply {id}", "Hi Di"), "s")
    expect outbox() == ["cy@a.test: Hi Cy", "di@b.test: Hi Di"]
    expect states() == ["answered by bob: first"]
  })
}

test "a conversation is answered by whoever replied last, even if the clock has gone back"
    with scenarios {
  with_folder(() => {
    id = deliver("refund")
    expect choose(begin("ann", "reply {id}", "On its way"), "s") == queued
    date_ledger_ahead()
    expect choose(begin("bob", "reply {id} --again", "It has left"), "s") == queued
    expect run_command("mail show {id}").stdout.contains("Reply by ann, 2099-")
    expect states() == ["answered by bob: refund"]
  })
}

test "after a close, a customer's later message is waiting, and an automatic one isn't"
    with scenarios {
  with_folder(() => {
    // This file is older than the closed one, but it's moved into place afterward.
    write_file("mail/tmp/0", "Date: 1 Jan 1999 00:00 +0000\n{late_mail}")
    id = deliver("refund")
    close_as("ann", id)
    _ = deliver("away", ["refund"], fields: automatic)
    expect states() == ["closed by ann: refund"]

    if each(false, true) { date_ledger_ahead() }
    main_host().run_function(() => io.rename("mail/tmp/0", "mail/new/0"))
    expect states("") == ["waiting: stop"]
    answer("bob", "reply {id}")
    expect states() == ["answered by bob: stop"]
  })
}

test "an acknowledgment doesn't answer a customer, even if it isn't marked" with scenarios {
  with_folder(() => {
    _ = deliver("refund")
    _ = deliver("ack", ["refund"], "help@shop.test", each(automatic, ""))
    _ = deliver("away", fields: automatic)
    expect states("") == ["waiting: refund"]
    expect states() == ["waiting: refund", "no customer: away"]
  })
}

test "a customer whose mail says that it isn't an automatic reply is waiting" with scenarios {
  with_folder(() => {
    _ = deliver("away", fields: "X-Autoreply: true\n")
    _ = deliver("gone", fields: "X-Autoreply: off\n{automatic}")
    expect run_command("mail list") == CommandResult { stdout: "Nobody is waiting.\n" }

    id = deliver("refund", fields: "X-Autoreply: {each("false", "False")}\n")
    expect states("") == ["waiting: refund"]
    expect choose(begin("ann", "reply {id}", "On its way"), "s") == queued
    expect run_command("mail reply {id} --as bob")
      == refused("cy@a.test isn't waiting for an answer. To write anyway, add --again")
  })
}

test "mail that gives no usable address is still waiting, even if its From is ours" with scenarios {
  with_folder(() => {
    id = deliver("refund", [], each("help@shop.test", "cy@"), "Reply-To: cy@a..test\n")
    expect states("") == ["waiting: refund"]
    expect run_command("mail reply {id} --as ann")
      == refused("this conversation has no such customer, or none with a usable address")
  })
}
