// A founder is shown all the text of a message, and no message can control the terminal.
import server/scenarios { run_command, write_file }
import /src/main {
  automatic, begin, choose, deliver, long_text, long_words_in, queued, refused, with_folder,
}
import ./hand_written { expect_shown, own_thread, write_own_thread }

test "show prints a conversation, by the ID of any of its messages" with scenarios {
  with_folder(() => {
    (first, _, ack) =
      (deliver("refund"), deliver("other"), deliver("ack", ["refund"], fields: automatic))
    expect run_command("mail show {each(first, ack, first.first_bytes(5))}").stdout == """
      --- Customer's message, 2027-03-01 09:00 UTC, {first}
          From: cy@a.test
          Subject: refund

          The text of refund.

      --- Automatic reply, 2027-03-01 09:00 UTC, {ack}
          From: cy@a.test
          Subject: ack

          The text of ack.


      """
    expect run_command("mail show xyz") == refused("there's no conversation xyz")
  })
}

test "an ID that fits two conversations is refused" with scenarios {
  with_folder(() => {
    var starts = Set<Text>(), start = ""
    for n in 0..17 {
      start = deliver("m{n}").first_bytes(1)
      if not starts.add(start) { break }
    }

    expect run_command("mail show {start}").stderr.contains("could be any of these")
  })
}

test "mail can't control the terminal, or forge a heading" with scenarios {
  with_folder(() => {
    id = deliver(
      "a",
      fields: "To: =?utf-8?Q?=1B[2J=0A---_Reply?=\n\n\u{1b}[2J\r--- Reply\n--- Reply\n",
    )
    shown = run_command("mail show {id}").stdout
    expect not shown.has(0x1b) and not shown.has('\r') and not shown.contains("\n--- Reply")
    expect shown.count("--- Reply") == 3
  })
}

test "HTML that says more than its plain version is printed before a reply is queued"
    with scenarios {
  with_folder(() => {
    contents = """
      References: <refund@test>
      Content-Type: multipart/alternative; boundary=x

      --x

      Please view this message as HTML.
      --x
      Content-Type: text/html

      <p>Cancel my order.</p>
      --x--
      """
    (id, comes_late) = (deliver("refund"), each(false, true))
    if not comes_late { write_file("mail/new/cancel", contents) }
    ann = begin("ann", "reply {id}", "On its way")
    if comes_late {
      write_file("mail/new/cancel", contents)
      expect choose(ann, "s").contains("Held back")
    }

    both = "    Please view this message as HTML.\n\n    Cancel my order.\n"
    expect ann.stdout().contains(both) and run_command("mail show {id}").stdout.contains(both)
    expect choose(ann, "s") == queued
  })
}

test "a long message is printed to its end before a reply can be queued" with scenarios {
  with_folder(() => {
    (text, words) = each(long_text(5000, 1), long_text(1, 20_000))
    contents = "References: <refund@test>\n" + each(
      "\n{text}",
      "Content-Type: text/html\n\n{text.replace("\n", "<br>")}",
      "Content-Type: multipart/mixed; boundary=x\n\n--x\n\n{text.replace("\n", "\n--x\n\n")}\n--x--\n",
      "Content-Type: multipart/mixed; boundary=missing\n\n{text}",
    )

    (id, comes_late) = (deliver("refund"), each(false, true))
    if not comes_late { write_file("mail/new/long", contents) }
    ann = begin("ann", "reply {id}", "On its way")
    if comes_late {
      write_file("mail/new/long", contents)
      expect choose(ann, "s").contains("Held back")
    }

    expect long_words_in(ann.stdout()) == words
    expect long_words_in(run_command("mail show {id}").stdout) == words
    expect choose(ann, "s") == queued
  })
}

test "plain text is printed as it stands, even if it looks uuencoded or really is" with scenarios {
  with_folder(() => {
    start = "We would like to\nbegin 2027 with the small plan.\n"
    text: Text = each(
      "{start}1. CANCEL A\n2. KEEP B\nend",
      "{start}MY ORDER NUMBER IS 12345 AND I WANT IT CANCELLED RIGHT NOW OK",
      "Here it is.\nbegin 644 cat.txt\n#0V%T\n`\nend\nAnn",
    )

    write_own_thread([text])
    expect_shown(own_thread([text]), each("", "--full"))
  })
}
