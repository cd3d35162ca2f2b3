// These tests run the real main on a simulated machine.
import server/scenarios { CommandResult, main_host, read_file, run_command, write_file }

// Runs a test on a machine where the folder "mail" has been set up.
fn with_folder(scene: fn()) {
  scenarios.run(main, autostart: false, () => {
    expect run_command("mail init 'Shop <help@shop.test>'") == CommandResult {}
    scene()
  })
}

fn refused(reason: Str) -> CommandResult {
  CommandResult { exit_code: 1, stderr: "one-reply: {reason}\n" }
}

// Returns the contents of the files in one of the Maildir's folders.
fn files_in(folder: Str) -> List<Text> {
  main_host().edit_disk(disk => {
    disk.files.filter_map((path, contents) => {
      if path.starts_with("mail/{folder}/") { contents.utf8_lossy() } else { none }
    })
  })
}

test "a delivered message is in new/, byte for byte" with scenarios {
  with_folder(() => {
    expect run_command("mail deliver", input: "Subject: Hi\r\n\r\nHello") == CommandResult {}
    expect files_in("new") == ["Subject: Hi\r\n\r\nHello"] and files_in("tmp").is_empty()
    expect run_command("mail deliver") == refused("there's no message on standard input")
  })
}

test "a folder has to be set up, with one usable address" with scenarios {
  with_folder(() => {
    expect run_command("other deliver") == refused("other isn't set up yet, so run init first")
    expect run_command("other init nobody") == refused("mail can't be sent from nobody")
    expect run_command("other init a@b.test,c@d.test") == refused("give one address to send from")
  })
}

test "a damaged ledger is reported, and isn't replaced" with scenarios {
  with_folder(() => {
    write_file("mail/one-reply/ledger.json", "[")
    expect run_command("mail init help@shop.test").stderr.contains("ledger.json is damaged")
    expect read_file("mail/one-reply/ledger.json") == "["
  })
}
