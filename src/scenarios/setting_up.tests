// A folder that isn't set up, or whose ledger is damaged or lost, does no harm.
import server/scenarios { CommandResult, read_file, remove_file, run_command, write_file }
import /src/main {
  Turn, answer, begin, choose, deliver, draft_text, ledger_path, outbox, question, refused, states,
  with_folder,
}

test "a folder has to be set up, with one usable address" with scenarios {
  with_folder(() => {
    not_set_up = refused("other isn't set up yet, so run init first")
    expect run_command("other list") == not_set_up
    expect run_command("other deliver", input: question)
      == CommandResult { ..not_set_up, exit_code: 75 }
    expect run_command("other init nobody") == refused("mail can't be sent from nobody")
    expect run_command("other init a@b.test,c@d.test") == refused("give one address to send from")
  })
}

test "a damaged ledger is reported and isn't replaced, and mail is still delivered" with scenarios {
  with_folder(() => {
    write_file(ledger_path, "[")
    expect run_command("mail init help@shop.test").stderr.contains("ledger.json is damaged")
    expect read_file(ledger_path) == "["
    expect run_command("mail deliver", input: "Subject: Hi\n") == CommandResult {}
  })
}

test "a ledger whose count can't go any higher is reported as damaged" with scenarios {
  with_folder(() => {
    id = deliver("refund")
    answer("ann", "reply {id}")
    expect run_command("mail reopen {id} --as ann").exit_code == 0
    (count, value) = each((`"last_turn":`, 1), (`"place":`, 1), (`"place":`, 2))
    damaged = (read_file(ledger_path) else "").replace("{count}{value}", "{count}{Int.max_value()}")
    write_file(ledger_path, damaged)
    result = run_command("TYPED=Hi mail reply {id} --as bob", input: "s\n")
    expect result.stderr.contains("ledger.json is damaged") and read_file(ledger_path) == damaged
  })
}

test "a draft that the ledger has lost isn't sent to another customer" with scenarios {
  with_folder(() => {
    _ = choose(begin("ann", "reply {deliver("refund")}", "Cy, your code is 1234"), "k")
    remove_file(ledger_path)
    expect run_command("mail init help@shop.test") == CommandResult {}
    _ = choose(begin("bob", "reply {deliver("login", sender: "di@b.test")}", "Try again"), "s")
    expect outbox() == ["di@b.test: Try again"] and draft_text(1) == "Cy, your code is 1234"
  })
}

test "a claim that the ledger has lost isn't taken for a new one" with scenarios {
  with_folder(() => {
    (lost, new) = (each(Turn.all), each(Turn.all))
    ann = lost.begin("ann", deliver("refund"))
    remove_file(ledger_path)
    expect run_command("mail init help@shop.test") == CommandResult {}
    _ = new.begin("bob", deliver("login", sender: "di@b.test"))
    expect lost.confirm(ann).contains("is no longer in the ledger") and outbox().is_empty()
    expect states() == ["waiting: refund", "claimed by bob: login"]
  })
}
