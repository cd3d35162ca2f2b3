// A quote is folded only if it repeats mail that has been printed, and only in what's printed.
import server/scenarios { read_file, remove_file, run_command, write_file }
import /src/main {
  Turn, automatic, begin, choose, deliver, draft_path, draft_text, files_in, follow_up, indent,
  outbox, queued, with_folder,
}
import ./hand_written { expect_shown, own_draft, own_thread, write_own_thread }

const refund = "Hello Cy,\n\nYour refund is on its way.\nIt takes five days."
const refund_quote = "> Hello Cy,\n>\n> Your refund is on its way.\n> It takes five days."
const went_out = "It went out today.\n\nOn Tuesday, Shop wrote:\n"

test "show folds a quote of earlier mail, unless it's given --full" with scenarios {
  with_folder(() => {
    write_own_thread([refund, "{went_out}{refund_quote}"])
    expect_shown(own_thread([refund, "{went_out}[4 quoted lines]"]))
    expect_shown(own_thread([refund, "{went_out}{refund_quote}"]), "--full")
  })
}

test "a quote of a quote is folded with it" with scenarios {
  with_folder(() => {
    asking = "Has it arrived?\n\nOn Tuesday, Shop wrote:\n"
    quote = """
      > It went out today.
      >
      > On Tuesday, Shop wrote:
      >> Hello Cy,
      >>
      >> Your refund is on its way.
      >> It takes five days.
      """
    write_own_thread([refund, "{went_out}{refund_quote}", "{asking}{quote}\n\nAnn"])
    expect_shown(own_thread([
      refund,
      "{went_out}[4 quoted lines]",
      "{asking}[7 quoted lines]\n\nAnn",
    ]))
  })
}

test "each quote in a message gets its own line, and two quoted lines stay" with scenarios {
  with_folder(() => {
    first = "> Pack the kettle.\n> Print the label.\n> Post the parcel."
    short = "> Keep the receipt.\n> Wait five days."
    last = "> Check your card.\n> Write if it's late.\n> Quote your order number."
    steps = "{first}\n{short}\n{last}".replace("> ", "")
    between = "\nWe'll collect it instead.\n{short}\n\n"
    write_own_thread([steps, "{first}{between}{last}\nIt's 1234."])
    expect_shown(own_thread([steps, "[3 quoted lines]{between}[3 quoted lines]\nIt's 1234."]))
  })
}

test "a quote that was wrapped afresh is folded" with scenarios {
  with_folder(() => {
    text = """
      Your refund is on its way, and it will go to the card that you paid with.
      It takes five days.
      """
    quote = """
      > Your refund is on its way, and it will
      > go to the card that you paid with. It
      > takes five days.
      """
    write_own_thread([text, "{went_out}{quote}"])
    expect_shown(own_thread([text, "{went_out}[3 quoted lines]"]))
  })
}

test "a draft's quote isn't folded" with scenarios {
  with_folder(() => {
    text = "One more thing.\n{refund_quote}\n"
    write_own_thread([refund, "{went_out}{refund_quote}"], own_draft)
    write_file(draft_path(4), text)
    kept = "--- Draft 4 by ann to cy@a.test, not sent, kept\n{indent(text)}\n"
    expect_shown(own_thread([refund, "{went_out}[4 quoted lines]"]) + kept)
  })
}

test "a quote that has no > isn't folded" with scenarios {
  with_folder(() => {
    text = "It went out today.\n\n-----Original Message-----\n{refund}"
    write_own_thread([refund, text])
    expect_shown(own_thread([refund, text]))
  })
}

const folded_refund = "    Shop wrote:\n    [4 quoted lines]\n    The text of again.\n"

test "reply, resume and close fold quotes, and so does the editor's copy" with scenarios {
  with_folder(() => {
    id = follow_up("refund", refund)
    _ = follow_up("again", "Shop wrote:\n{refund_quote}")
    _ = choose(begin("bob", "reply {id}", "On its way"), "k")
    printed = begin("ann", each("reply {id}", "resume 1", "close {id}"), "").stdout()
    expect printed.contains(folded_refund) and not printed.contains("> ")

    file = read_file(draft_path(1)) else panic("the draft is kept")
    expect file.contains("#|     [4 quoted lines]\n") and not file.contains("> ")
  })
}

test "mail that holds me back is folded, except for a quote with something new in it"
    with scenarios {
  with_folder(() => {
    turn = each(Turn.all)
    ann = turn.begin("ann", follow_up("refund", refund))
    _ = follow_up("again", "Shop wrote:\n{refund_quote}")
    printed = turn.confirm(ann)
    expect printed.contains(folded_refund) and printed.contains("Held back")

    answered_inside = refund_quote.replace(">\n", "> No, cancel it.\n")
    _ = follow_up("stop", answered_inside)
    _ = follow_up("more", answered_inside)
    printed_next = turn.confirm(ann)
    expect printed_next.contains("{indent(answered_inside)}    The text of stop.\n")
    expect printed_next.contains("    [4 quoted lines]\n    The text of more.\n")
    expect turn.confirm(ann) == if turn is :reply { queued } else { "Closed.\n" }
  })
}

test "a quote is printed if what it quotes hasn't been" with scenarios {
  with_folder(() => {
    id = deliver("refund")
    match each("elsewhere", "moved out", "draft", "reason", "later") {
      "elsewhere" => _ = deliver("other", fields: "\n{refund}")
      "moved out" => {
        _ = follow_up("source", refund)
        remove_file("mail/new/source")
      }
      "draft" => _ = choose(begin("bob", "reply {id}", refund), "k")
      "reason" => _ = choose(begin("bob", "close {id} --why '{refund}'", ""), "y")
      else => {}
    }

    _ = follow_up("again", refund_quote)
    _ = follow_up("last", refund)
    expect run_command("mail show {id}").stdout.contains(indent(refund_quote))
    expect begin("ann", "reply {id}", "").stdout().contains(indent(refund_quote))
  })
}

test "a reason and a malformed message are printed with their quotes" with scenarios {
  with_folder(() => {
    id = follow_up("refund", refund)
    _ = choose(begin("bob", "close {id} --why '{refund_quote}'", ""), "y")
    expect run_command("mail reopen {id} --as bob --why '{refund_quote}'").exit_code == 0
    _ = follow_up("cut", "--x\n\n{refund_quote}", "Content-Type: multipart/mixed; boundary=x\n")
    _ = follow_up("garbled", refund_quote, "Content-Transfer-Encoding: base64\n")

    shown = run_command("mail show {id}").stdout
    expect shown == run_command("mail show {id} --full").stdout
    expect shown.count(indent(refund_quote)) == 5
  })
}

test "a quote is folded whatever its encoding, and whoever sent it" with scenarios {
  with_folder(() => {
    id = follow_up("refund", "Un café,\ndeux\nthés.")
    fields =
      "Content-Type: text/plain; charset=iso-8859-1\nContent-Transfer-Encoding: quoted-printable\n"
    quote = "=3E Un caf=\r\n=E9,\r\n> deux\r\n> th=E9s.\r"
    (sender, kind) = each(("cy@a.test", ""), ("help@shop.test", ""), ("cy@a.test", automatic))
    _ = deliver("again", ["refund"], sender, "{kind}{fields}\n{quote}")
    expect run_command("mail show {id}").stdout.contains("\n\n    [3 quoted lines]\n")
  })
}

test "delivered mail, a draft and a queued reply keep their quotes" with scenarios {
  with_folder(() => {
    id = follow_up("refund", refund)
    _ = follow_up("again", refund_quote)
    (delivered, text) = (files_in("new"), "Yes.\n{refund_quote}")
    _ = choose(begin("ann", "reply {id}", text), "k")
    expect draft_text(1) == text
    expect choose(begin("bob", "resume 1", ""), "s") == queued
    expect run_command("mail show {id}").stdout.contains("    Yes.\n    [4 quoted lines]\n")
    expect outbox() == ["cy@a.test: {text}"] and files_in("new") == delivered
    expect files_in("one-reply/sent") == files_in("outbox", ".eml")
  })
}
