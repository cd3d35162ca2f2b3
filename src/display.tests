import ./message { Action, Kind }

fn at_second(second: Int, key: Str, kind: Kind = :customer) -> Message {
  arrived = Moment.epoch() + second * 1s
  Message { key, kind, arrived, id: none, references: [], address: "", subject: "" }
}

fn action(place: Int, follows: Str) -> Action { Action { author: "", place, about: [], follows } }

fn printed_keys(messages: [Message]) -> List<Text> {
  in_order(messages.sorted_by(mail => mail.arrived)).map(mail => mail.key)
}

test "a mark is printed after what it followed, even if that's dated far in the future" {
  mark = at_second(5, "mark", :reopen(action(1, "future")))
  expect printed_keys([at_second(1, "old"), at_second(9000, "future"), mark])
    == ["old", "future", "mark"]
  expect printed_keys([at_second(1, "old"), mark, at_second(6, "new")]) == ["old", "mark", "new"]
}

type Happening = mail | reply | reopen
type History = List<(Happening, u8)> where it.size <= 10

test "whatever the times, all is printed once, mail by its time and actions by their order" (
  history: History,
) {
  var messages = List<Message>()
  for at, (happening, second) in history {
    done = action(at + 1, messages.max_by(mail => mail.arrived)?.key else "")
    messages.push(at_second(second, "{at}", match happening {
      :mail => :customer
      :reply => :reply(done)
      :reopen => :reopen(done)
    }))
  }

  by_time = messages.sorted_by(mail => mail.arrived)
  printed = in_order(by_time)
  expect printed.filter(mail => mail.action() is none)
    == by_time.filter(mail => mail.action() is none)
  expect printed.filter(mail => mail.action() is not none)
    == messages.filter(mail => mail.action() is not none)
  if messages == by_time { expect printed == messages }
}
