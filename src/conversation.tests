import ./ledger { Ledger, Queuing, Reply }
import ./message { Action, Kind }

fn mail(key: Str, kind: Kind = :customer, address: Str = "cy@a.test") -> Message {
  Message { key, kind, arrived: Moment.epoch(), id: none, references: [], address, subject: "" }
}

fn reply(answered: [Key]) -> Reply {
  Reply {
    key: "r",
    author: "ann",
    queued: Moment.epoch(),
    id: "r@shop.test",
    references: [],
    to: "cy@a.test",
    subject: "",
    answered,
  }
}

fn draft(number: Int, author: Str) -> Job {
  Job { number, author, to: "cy@a.test", subject: "", links: [], turn: number, lost_to: none }
}

fn of(messages: [Message], drafts: [Job] = [], open: [Int] = []) -> Conversation {
  Conversation { messages, jobs: drafts, open_jobs: Set.of(open) }
}

test "a reply answers only the messages that it names, whichever came last" {
  conversation = of([mail("1"), mail("2"), reply(["1"]).as_message()])
  expect conversation.waiting() == [mail("2")]
}

test "automatic replies neither answer a customer nor need an answer" {
  kind = each(Kind.automatic, Kind.own)
  expect of([mail("1"), mail("2", kind)]).waiting() == [mail("1")]
  expect of([mail("1"), reply(["1"]).as_message(), mail("2", kind)]).waiting().is_empty()
}

test "a reply to one customer doesn't answer another" {
  conversation = of([mail("1"), mail("2", address: "di@b.test"), mail("3", address: "CY@a.test")])
  expect conversation.answered_by_reply_to("cy@a.test") == ["1", "3"]
}

test "any unseen message holds a draft back" {
  close = mail("2", :close(Action { author: "bob", place: 1, about: ["1"], follows: "1" }))
  late = each(mail("2"), mail("2", :automatic), reply(["1"]).as_message(), close)
  conversation = of([mail("1"), late], [draft(1, "ann")], [1])
  expect conversation.verdict(draft(1, "ann"), Set.of(["1"])) == :unseen([late])
  expect conversation.verdict(draft(1, "ann"), Set.of(["1", late.key])) == :clear
}

test "the earlier claim wins, unless it has been abandoned" {
  (ann, bob) = (draft(1, "ann"), draft(2, "bob"))
  expect of([], [bob, ann], [1, 2]).holder() == ann
  expect of([], [bob, ann], [1, 2]).verdict(bob, Set()) == :lost(to: "ann")
  expect of([], [bob, ann], [2]).verdict(bob, Set()) == :clear
}

test "the later claim has still lost once the earlier one has sent, and its draft survives" {
  var ledger = Ledger { name: "", address: "help@shop.test" }
  ledger.add_claim(draft(1, "ann"))
  ledger.add_claim(draft(2, "bob"))
  ledger.record_queued(Queuing { reply: reply([]), draft: 1, rivals: [2] })
  expect ledger.jobs == [Job { ..draft(2, "bob"), lost_to: "ann" }]

  conversation = of([], ledger.jobs, [2])
  expect conversation.verdict(ledger.jobs[0], Set()) == :lost(to: "ann")
  expect conversation.holder() is none
}
