// What a reply says, whom it goes to, and which message it follows.
import io
import extra/mime
import server/scenarios { main_host, read_file, run_command, write_file }
import /src/main {
  automatic, begin, choose, deliver, draft_path, draft_text, files_in, login, login_id, long_text,
  long_words_in, outbox, queued, refused, states, with_folder,
}

test "the conversation is on the screen and in the editor, and editing again keeps the text"
    with scenarios {
  with_folder(() => {
    ann = begin("ann", "reply {deliver("refund")}", "Yes")
    expect ann.stdout().contains("The text of refund.")
    expect choose(ann, "") == "Reply to cy@a.test: [s]end, [e]dit or [k]eep as a draft? "
    _ = choose(ann, "e")
    expect draft_text(1) == "Yes\n\nYes"
    expect read_file(draft_path(1))?.count("#|     The text of refund.") == 1
  })
}

test "a long reply is queued whole, and is printed to its end for the other founder"
    with scenarios {
  with_folder(() => {
    (text, words) = each(long_text(5000, 1), long_text(1, 20_000))
    id = deliver("refund")
    expect choose(begin("ann", "reply {id}", text), "s") == queued
    expect outbox() == ["cy@a.test: {text}"]
    expect long_words_in(begin("bob", "reply {id} --again", "").stdout()) == words
  })
}

test "a draft that's empty or isn't UTF-8 is left for its author to mend" with scenarios {
  with_folder(() => {
    ann = begin("ann", "reply {deliver("refund")}", "")
    expect choose(ann, "s").starts_with("The draft is empty.")
    write_file(draft_path(1), [0xe9])
    expect choose(ann, "s").starts_with("The draft isn't in UTF-8.") and outbox().is_empty()
  })
}

test "a draft with only invisible characters isn't queued" with scenarios {
  with_folder(() => {
    ann = begin("ann", "reply {deliver("refund")}", "")
    write_file(draft_path(1), each("\u{feff}\n\n", "\u{a0}"))
    expect choose(ann, "s").starts_with("The draft is empty.") and outbox().is_empty()
  })
}

test "a reply needs an author, and a customer who can be reached" with scenarios {
  with_folder(() => {
    expect run_command("USER= mail reply {deliver("a")}").stderr.contains("--as NAME")
    for id in [deliver("b", fields: automatic), deliver("c", sender: "nobody")] {
      expect run_command("mail reply {id} --as ann")
        == refused("this conversation has no such customer, or none with a usable address")
    }
  })
}

test "a customer whose Reply-To is mistyped is listed and answered by their From" with scenarios {
  with_folder(() => {
    id = deliver("refund", fields: "Reply-To: {each("cy@", "cy@a..test")}\n")
    expect run_command("mail list").stdout.contains("  cy@a.test  ")
    expect choose(begin("ann", "reply {id}", "On its way"), "s") == queued
    expect outbox() == ["cy@a.test: On its way"] and states() == ["answered by ann: refund"]
    expect run_command("mail reply {id} --as bob")
      == refused("cy@a.test isn't waiting for an answer. To write anyway, add --again")
  })
}

test "a reply follows the latest message of the customer that it goes to" with scenarios {
  with_folder(() => {
    id = deliver("a")
    wrote_again = each(false, true)
    if wrote_again { _ = deliver("more", ["a"], "CY@a.test") }
    _ = (deliver("b", ["a"], "di@b.test"), deliver("away", ["a"], fields: automatic))
    expect choose(begin("ann", "reply {id}", "Hi Cy"), "s") == queued

    [sent] = files_in("outbox", ".eml") else panic("one reply was queued")
    headers = mime.Headers.parse(sent)
    expect headers.get_text("in-reply-to") == if wrote_again { "<more@test>" } else { "<a@test>" }
    expect not sent.contains("<b@test>") and not sent.contains("<away@test>")
  })
}

test "a second reply stays with a message that has no ID, and is shown before a third"
    with scenarios {
  with_folder(() => {
    write_file("mail/new/login", login)
    _ = choose(begin("ann", "reply {login_id}", "Try again"), "s")
    _ = choose(begin("bob", "reply {login_id} --again", "Mended now"), "s")
    expect states() == ["answered by bob: login"]
    expect begin("ann", "reply {login_id} --again", "").stdout().contains("Mended now")
  })
}

test "a reply whose copy has been removed still counts, and is shown as removed" with scenarios {
  with_folder(() => {
    id = deliver("refund")
    _ = choose(begin("ann", "reply {id}", "On its way"), "s")
    main_host().run_function(
      () => for name in io.list_names("mail/one-reply/sent") {
        io.remove("mail/one-reply/sent/{name}")
      }
    )

    bob = begin("bob", "reply {id} --again", "Any news?")
    expect bob.stdout().contains("[Its copy has been removed.]") and choose(bob, "s") == queued
  })
}
