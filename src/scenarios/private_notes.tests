// The editor's copy of the conversation, with its reasons and other drafts, isn't sent.
import server/scenarios { HostProcess, read_file, write_file }
import /src/main {
  begin, choose, deliver, draft_path, follow_up, outbox, queued, states, with_folder,
}
import ./hand_written { expect_shown, own_thread_and_draft, private_notes, write_own_draft }

test "a draft whose lines end in CR is shown without the editor's copy" with scenarios {
  with_folder(() => {
    (above, below, text) = each(
      ("We are looking into it.", "", "We are looking into it."),
      (
        "Hello Cy,\n\nWe are looking into it.",
        "Ann\n",
        "Hello Cy,\n\nWe are looking into it.\n\nAnn",
      ),
    )

    write_own_draft("{above}\n\n{private_notes}\n{below}".replace("\n", "\r"))
    expect_shown(own_thread_and_draft(text))
  })
}

// Leaves Ann at her prompt with draft 2, whose file has a reason and Bob's draft. Returns her, and
// what's in that file.
fn begin_beside_private_notes() -> (HostProcess, Text) {
  id = deliver("refund")
  _ = choose(begin("bob", "reply {id}", "Bob would refuse"), "k")
  _ = choose(begin("ann", "close {id} --why 'Looks like fraud'", ""), "y")
  _ = follow_up("again", "vim: ff=mac")
  ann = begin("ann", "reply {id}", "")
  file = read_file(draft_path(2)) else panic("the editor was given a file")
  for text in ["Looks like fraud", "Bob would refuse", "vim: ff=mac"] { expect file.contains(text) }
  (ann, "We are looking into it.{file}")
}

test "only the founder's words are sent, however the editor ends its lines" with scenarios {
  with_folder(() => {
    (ann, file) = begin_beside_private_notes()
    write_file(draft_path(2), "Hello Cy,\n{file}".replace("\n", each("\r", "\r\n", "\n")))
    expect choose(ann, "s") == queued
    expect outbox() == ["cy@a.test: Hello Cy,\nWe are looking into it."]
  })
}

test "a file that was reflowed isn't sent, and its claim and draft are kept" with scenarios {
  with_folder(() => {
    (ann, file) = begin_beside_private_notes()
    reflowed = file.words().list().chunks(12).map(line => line.join(" ")).join("\n")
    write_file(draft_path(2), reflowed)
    expect choose(ann, "s").contains("has #| after its first word") and outbox().is_empty()
    expect states() == ["claimed by ann: again"] and read_file(draft_path(2)) == reflowed

    write_file(draft_path(2), "Use this:\n  #| echo: false\nor a#|b")
    expect choose(ann, "s") == queued
    expect outbox() == ["cy@a.test: Use this:\n  #| echo: false\nor a#|b"]
  })
}
