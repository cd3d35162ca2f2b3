// A failed edit loses no text, and nothing is queued until an edit ends well.
import io
import system
import server/scenarios {
  main_host, power_loss, read_file, remove_file, run_command, start_command, wait, write_file,
}
import /src/main {
  begin, choose, deliver, draft_path, draft_text, indent, keep_a_draft, kept_draft, outbox, prompts,
  queued, states, with_folder,
}
import ./hand_written { expect_shown, own_thread_and_draft, private_notes, write_own_draft }

test "a draft is kept if the editor fails" with scenarios {
  with_folder(() => {
    result = run_command("EDITOR_FAILS=1 TYPED=Yes mail reply {deliver("refund")} --as ann")
    expect result.stdout.contains("The editor ended with an error.") and draft_text(1) == "Yes"
  })
}

test "an editor that fails as it saves doesn't lose what had been kept" with scenarios {
  with_folder(() => {
    keep_a_draft()
    _ = run_command("SAVES_ONLY=0 EDITOR_FAILS=1 mail resume 1 --as bob", input: "k\n")
    expect kept_draft() == "On its way"
  })
}

// Resumes draft 1, and ends the program while the editor is open and has left this in its file.
fn interrupt_editor(left: Str?) {
  bob = start_command("STAYS_OPEN=1 mail resume 1 --as bob")
  wait(5s)
  main_host().run_function(() => {
    file = system.any_path(draft_path(1))
    if left is some(contents) { io.save(file, contents) } else { io.remove(file) }
  })

  if each("kill", "power cut") == "kill" { bob.signal(:kill) } else { power_loss() }
  expect bob.wait_for_exit(5s) is not none
}

test "wherever an editor's save is cut off, the draft can still be sent whole" with scenarios {
  with_folder(() => {
    keep_a_draft()
    start = "On its way".first_bytes(each(0..10))
    match each("cut", "zeroed", "removed", "failed") {
      "cut" => interrupt_editor(start)
      "zeroed" => interrupt_editor(start + "\0".repeat(100))
      "removed" => interrupt_editor(none)
      else => _ = run_command("SAVES_ONLY={start.size} EDITOR_FAILS=1 mail resume 1 --as bob")
    }

    expect kept_draft() == "On its way"
    expect run_command("mail resume 1 --as ann", input: "s\n").exit_code == 0
    expect outbox() == ["cy@a.test: On its way"]
  })
}

// Resumes draft 1 with an editor that leaves this in its file and exits 0, and then keeps it.
fn finish_editor(left: Str) -> Text {
  bob = start_command("STAYS_OPEN=1 mail resume 1 --as bob")
  wait(5s)
  write_file(draft_path(1), left)
  wait(1h)
  choose(bob, "k")
}

test "what an editor saved whole is the draft, even if it's shorter or empty" with scenarios {
  with_folder(() => {
    keep_a_draft()
    match each("interrupted", "closed", "emptied") {
      "interrupted" => {
        interrupt_editor("On\n\n#| Write to cy@a.test above.\n")
        expect kept_draft() == "On\n\n--- Older text of draft 1\n    On its way"
      }
      "closed" => expect finish_editor("On\n").contains("kept as draft 1") and kept_draft() == "On"
      else => expect finish_editor("\n").contains("nothing was written")
    }
  })
}

test "text that a failed editor removed isn't sent unless it's been opened again" with scenarios {
  with_folder(() => {
    keep_a_draft()
    result = run_command("SAVES_ONLY=0 EDITOR_FAILS=1 mail resume 1 --as bob", input: "s\n")
    expect result.stdout.contains("cut off") and outbox().is_empty()
  })
}

const refund_terms = "We will refund you only if the item is unused."

test "half a reply isn't queued, and the draft is still kept whole" with scenarios {
  with_folder(() => {
    _ = choose(begin("ann", "reply {deliver("refund")}", refund_terms), "k")
    ann = begin("ann", "resume 1", "", "EDITOR_FAILS=1 SAVES_ONLY=18 ZEROS={each(0, 28)}")
    printed = choose(ann, "s")
    expect outbox() == []
    expect printed.contains("cut off") and prompts(ann) == 2
    expect states() == ["claimed by ann: refund"]
    expect choose(ann, "k").contains("kept as draft 1") and kept_draft() == refund_terms
  })
}

test "whoever replies is shown the other drafts whole, even one that was cut off" with scenarios {
  with_folder(() => {
    (id, joins_late) = (deliver("refund"), each(false, true))
    _ = choose(begin("ann", "reply {id}", refund_terms), "k")
    _ = choose(begin("ann", "resume 1", "", "EDITOR_FAILS=1 SAVES_ONLY=18"), "k")
    expect draft_text(1) == "We will refund you"

    bob = begin("bob", "reply {if joins_late { deliver("login") } else { id }}", "From Bob")
    if joins_late {
      _ = deliver("both", ["refund", "login"])
      expect choose(bob, "s").contains("Held back")
      _ = choose(bob, "e")
    }

    expect bob.stdout().contains("not sent, kept\n    {refund_terms}\n")
    expect read_file(draft_path(3))?.contains(refund_terms) == true
  })
}

fn mend_editor() { write_file("mail/editor-is-mended", "") }

test "wherever a save is cut off, only the whole reply is ever queued" with scenarios {
  with_folder(() => {
    text = "Sí,\nif new."
    _ = choose(begin("ann", "reply {deliver("refund")}", text), "k")
    ann = begin("ann", "resume 1", "", "EDITOR_FAILS=1")

    // The last of these cuts are in the conversation that's below the text.
    (file, size) = (draft_path(1), each(0..text.size + 6))
    start = (read_file(file) else "").bytes[..size]
    write_file(file, concat([start, each("", "\0\0\0")]))
    printed = choose(ann, "s")
    expect printed.contains("cut off") or (size >= text.size and printed.contains("edit again"))
    expect outbox() == []

    mend_editor()
    _ = choose(ann, "e")
    expect choose(ann, "s") == queued and outbox() == ["cy@a.test: {text}"]
  })
}

test "a save that ends in zeros isn't queued, even if its text is new" with scenarios {
  with_folder(() => {
    keep_a_draft()
    command: Text = each("resume 1", "reply {deliver("login")}")
    ann = begin("ann", command, "", "EDITOR_FAILS=1")
    number = if command == "resume 1" { 1 } else { 2 }
    text = each("On its way, unless", "It's on", "\n\n#| Write\n")
    write_file(draft_path(number), "{text}\0\0\0")
    expect choose(ann, "s").contains("cut off") and outbox() == []
  })
}

test "a save that's cut off is a failure, even if the editor exits 0" with scenarios {
  with_folder(() => {
    _ = choose(begin("ann", "reply {deliver("refund")}", refund_terms), "k")
    result = run_command("SAVES_ONLY={each(18, 0)} mail resume 1 --as bob", input: "s\nk\n")
    expect outbox() == [] and result.stdout.contains("cut off")
    expect result.stderr.contains("kept as draft 1") and kept_draft() == refund_terms
  })
}

test "what a failed editor saved whole is queued only once an edit has ended well" with scenarios {
  with_folder(() => {
    keep_a_draft()
    (ann, text) =
      (begin("ann", "resume 1", "", "EDITOR_FAILS=1"), each("On", "On its way", "Sent\n#"))
    write_file(draft_path(1), "{text}\n\n#| Write to cy@a.test above.\n")
    for _ in 0..2 {
      expect choose(ann, "s").contains("edit again") and choose(ann, "s").contains("edit again")
      expect outbox() == [] and states() == ["claimed by ann: refund"]
      _ = choose(ann, "e")
    }

    mend_editor()
    _ = choose(ann, "e")
    expect choose(ann, "s") == queued and outbox() == ["cy@a.test: {text}"]
  })
}

test "after the editor has failed on a new draft, whatever it left has to be edited again"
    with scenarios {
  with_folder(() => {
    ann = begin("ann", "reply {deliver("refund")}", "", "EDITOR_FAILS=1")
    write_file(draft_path(1), "Sí, we will".bytes[..each(0, 2, 7)])
    printed = choose(ann, "s")
    expect printed.contains("edit again") and not printed.contains("cut off")
    expect outbox() == [] and states() == ["claimed by ann: refund"]
  })
}

test "an edit that ended well doesn't excuse a later one that fails" with scenarios {
  with_folder(() => {
    mend_editor()
    ann = begin("ann", "reply {deliver("refund")}", "Yes", "EDITOR_FAILS=1")
    remove_file("mail/editor-is-mended")
    _ = choose(ann, "e")
    expect choose(ann, "s").contains("edit again") and outbox() == []
  })
}

// Returns the older texts of draft 1 that `show` prints.
fn shown_as_older(id: Str) -> List<Text> {
  sections = run_command("mail show {id}").stdout.split_text("--- Older text of draft 1\n").list()
  sections[1..].map(text => text.trim().replace("\n    ", "\n"))
}

test "the text from before a failed edit is shown until an edit ends well, and isn't sent"
    with scenarios {
  with_folder(() => {
    id = deliver("refund")
    _ = choose(begin("ann", "reply {id}", refund_terms), "k")
    ann = begin("ann", "resume 1", "", "EDITOR_FAILS=1")
    write_file(draft_path(1), "Hi. We")
    for mends in [false, true] {
      expect shown_as_older(id) == [refund_terms]
      if mends { mend_editor() }
      _ = choose(ann, "e")
      expect read_file(draft_path(1))
          ?.contains("#| --- Older text of draft 1\n#|     {refund_terms}\n")
        == true
    }

    expect shown_as_older(id) == [] and choose(ann, "s") == queued
    expect outbox() == ["cy@a.test: Hi. We"]
  })
}

test "show gives the text from before a failed edit, unless the draft has all of it"
    with scenarios {
  with_folder(() => {
    older = "We will refund you unless the item was opened."
    (file, text, rest) = each(
      ("Hi. We", "Hi. We", "--- Older text of draft 4\n    {older}\n\n"),
      ("Hi. {older}\nAnn\n\n{private_notes}\n", "Hi. {older}\nAnn", ""),
      ("We will refund you", older, ""),
    )

    write_own_draft(file)
    write_file("mail/one-reply/drafts/4/before-editing.txt", older)
    expect_shown(own_thread_and_draft(text) + rest)
  })
}

// What an editor leaves in its file. Only `start` leaves out the conversation.
type Save = start(size: u8) | unchanged | extended | rewritten | cleared
type Ending = exits_0 | exits_1 | killed
type Edits = List<(Save, Ending)> where it.size <= 6

test "whatever editors do, no text is lost until an edit ends well, and no failed edit is sent" (
  edits: Edits,
) with scenarios {
  with_folder(() => {
    id = deliver("refund")
    var text = "Hi Cy,\n\nYes,\nif new.", older = List<Text>()
    _ = choose(begin("ann", "reply {id}", text), "k")
    for round, (save, ending) in edits {
      failing = if ending is :exits_1 { "EDITOR_FAILS=1" } else { "" }
      bob = start_command("STAYS_OPEN=1 {failing} mail resume 1 --as bob")
      wait(5s)
      file = read_file(draft_path(1)) else panic("the editor was given a file")
      for lost in older.filter(earlier => not text.contains(earlier)) {
        expect file.contains(lost.lines().map(line => "#|     {line}".trim_end() + "\n").join(""))
      }

      left: Text = match save {
        :start(size) => text.first_bytes(size % (text.size + 1))
        :unchanged => text
        :extended => "{text}More {round}."
        :rewritten => "New {round}.\nBye."
        :cleared => ""
      }

      write_file(draft_path(1), if save is :start(_) { left } else { left + file[text.size..] })
      is_whole_lines = "{text}\n".starts_with("{left}\n") or left.ends_with("\n")
      is_cut_off = save is :start(_) and not text.is_empty() and not is_whole_lines
      has_failed = is_cut_off or ending is not :exits_0

      // The edit that's under way hasn't failed yet.
      so_far = if save is :start(_) { text } else { left }
      expect shown_as_older(id) == older.filter(earlier => not so_far.contains(earlier))

      if has_failed { older.push_unique(text) } else { older = [] }
      text = if has_failed { so_far } else { left.trim_end() }
      expected = older.filter(earlier => not text.contains(earlier))
      if ending is :killed {
        bob.signal(:kill)
      } else {
        wait(1h)
        expect shown_as_older(id) == expected
        if has_failed { _ = choose(bob, "s") }
        _ = choose(bob, "k")
      }

      expect bob.wait_for_exit(5s) is not none and outbox().is_empty()
      if not has_failed and text.is_empty() { return }
      expect run_command("mail show {id}").stdout.contains("not sent, kept\n{indent(text)}\n")
      expect shown_as_older(id) == expected
    }
  })
}
