// `deliver` stores a message whole, or tells the mail server to try again.
import io
import server/scenarios { CommandResult, main_host, power_loss, run_command, write_file }
import /src/main { files_in, late_mail, question, refused, with_folder }

test "a delivered message is in new/, byte for byte" with scenarios {
  with_folder(() => {
    expect run_command("mail deliver", input: "Subject: Hi\r\n\r\nHello") == CommandResult {}
    expect files_in("new") == ["Subject: Hi\r\n\r\nHello"] and files_in("tmp").is_empty()
    expect run_command("{each("mail", "other")} deliver")
      == refused("there's no message on standard input")
  })
}

// Puts a file in the place of one of the Maildir's empty folders.
fn spoil_folder(name: Str) {
  main_host().run_function(() => io.remove("mail/{name}"))
  write_file("mail/{name}", "not a folder\n")
}

test "a file that fails makes deliver say to try again later, and other commands exit 3"
    with scenarios {
  with_folder(() => {
    (folder, command, code) =
      each(("tmp", "deliver", 75), ("new", "deliver", 75), ("new", "list", 3))
    spoil_folder(folder)
    result = run_command("mail {command}", input: question)
    expect result.exit_code == code and result.stdout == ""
    expect result.stderr.contains("mail/{folder}")
  })
}

test "whatever fails, a message is delivered whole or not at all" with scenarios {
  set_time_limit(300s)
  with_folder(() => {
    result = simulate(() => run_command("mail deliver", input: late_mail))
    power_loss()
    expect files_in("new") == [late_mail] or (files_in("new").is_empty() and result.exit_code != 0)

    // If it ends by itself, with a complaint, then the mail server is told to try again.
    expect (result.exit_code == 75) == result.stderr.starts_with("one-reply: ")
  })
}
