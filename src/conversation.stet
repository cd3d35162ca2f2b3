// The rules: who is waiting, who holds a conversation, and whether a reply may be queued.
import ./ledger { Draft, Job }
import ./message { Key, Message, is_same_address, is_usable, sort_by_time }
import ./refusal { refuse }

pub data Conversation {
  messages: List<Message>,  // oldest first, with the replies and marks that were made here
  jobs: List<Job>,
  open_jobs: Set<Int>,  // the numbers of the jobs that a running program has locked
}

pub type Verdict = clear | lost(to: Text) | unseen(List<Message>)

// A reopen that came after the action at this place names this message.
spec fn is_reopened_after(messages: [Message], key: Key, place: Int) -> Bool {
  any message in messages {
    message.kind is :reopen(action) and action.about.has(key) and action.place > place
  }
}

// One of `endings` is a reply or a close that names this message, which hasn't been reopened since.
spec fn is_settled_by(endings: [Message], messages: [Message], key: Key) -> Bool {
  any ending in endings {
    ending.kind is :reply(action) | :close(action)
      and action.about.has(key)
      and not is_reopened_after(messages, key, action.place)
  }
}

// Returns the place of the last reopen of each message that has had one.
fn Conversation.last_reopens(self) -> Map<Key, Int> {
  claim every key: Key, place: Int {
    is_later(result.get(key), place) == is_reopened_after(@messages, key, place)
  }

  var places = Map<Key, Int>()
  for message in @messages {
    :reopen(action) = message.kind else continue
    spec before = places
    for done, key in action.about {
      invariant every other: Key, place: Int {
        is_later(places.get(other), place)
          == (is_later(before.get(other), place)
            or (action.about[..done].has(other) and action.place > place))
      }

      places[key] = max(places.get(key) else action.place, action.place)
    }
  }

  places
}

// Returns the customers' messages that still need an answer, oldest first.
pub fn Conversation.waiting(self) -> List<Message> {
  claim every message in result { @messages.has(message) }
  claim every message in @messages {
    result.has(message)
      == (message.kind is :customer and not is_settled_by(@messages, @messages, message.key))
  }

  reopens = @last_reopens()
  var settled = Set<Key>()
  for at, message in @messages {
    invariant every key: Key {
      settled.has(key) == is_settled_by(@messages[..at], @messages, key)
    }

    :reply(action) | :close(action) = message.kind else continue
    settled.extend(action.about.filter(key => not is_later(reopens.get(key), action.place)))
  }

  @messages.filter(message => message.kind is :customer and not settled.has(message.key))
}

fn is_later(place: Int?, than: Int) -> Bool { place is some(known) and known > than }

pub fn Conversation.needs_attention(self) -> Bool {
  not @waiting().is_empty() or not @drafts().is_empty() or @holder() is not none
}

pub fn Conversation.drafts(self) -> List<Draft> { @jobs.filter_map(job => Draft.of(job)) }

// Returns the reply or the close that was made last.
pub fn last_ending(messages: [Message]) -> Message? {
  endings = messages.filter(message => message.kind is :reply(_) | :close(_))
  endings.sorted_by(ending => ending.action()?.place else 0).last()
}

// Returns who closed this customer's mail, unless a reply has gone to them since.
fn Conversation.closer_of(self, address: Str) -> Text? {
  theirs = Set.of(@messages.filter(mail => is_from_customer(mail, address)).map(mail => mail.key))
  about_them = @messages.filter(message => {
    message.action() is some(action)
      and (is_same_address(message.address, address) or action.about.any(key => theirs.has(key)))
  })

  if last_ending(about_them)?.kind is some(:close(action)) { action.author } else { none }
}

// Returns the messages that a reply to this address would answer. Anyone else goes on waiting.
pub fn Conversation.answered_by_reply_to(self, address: Str) -> List<Key> {
  claim every key in result {
    any message in @messages {
      message.key == key and is_same_address(message.address, address)
    }
  }

  claim every message in @waiting() {
    if is_same_address(message.address, address) { result.has(message.key) }
  }

  @waiting()
    .filter(message => is_same_address(message.address, address))
    .map(message => message.key)
}

// A claim lasts until its program ends, or an earlier claim has been used to answer or close.
pub fn Conversation.is_claimed_by(self, job: Job) -> Bool {
  @open_jobs.has(job.number) and job.lost_to is none
}

// Returns the job with the earliest claim, or none if the conversation is free.
pub fn Conversation.holder(self) -> Job? {
  claim (result is none) == @jobs.all(job => not @is_claimed_by(job))
  claim if result is some(first) {
    @jobs.has(first) and @is_claimed_by(first) and every job in @jobs {
      if @is_claimed_by(job) { first.turn <= job.turn }
    }
  }

  @jobs.filter(job => @is_claimed_by(job)).min_by(job => job.turn)
}

// Returns the numbers of the other jobs that have a claim on this conversation.
pub fn Conversation.rivals_of(self, number: Int) -> List<Int> {
  claim every job in @jobs {
    if job.number != number and @is_claimed_by(job) { result.has(job.number) }
  }

  @jobs.filter(job => job.number != number and @is_claimed_by(job)).map(job => job.number)
}

// Returns the message that a new draft should answer: that of the customer who has waited longest,
// or else of the one who wrote last. `to` picks the customer instead.
pub fn Conversation.message_to_answer(self, to: Str?) -> Message {
  claim if succeeds { result.kind is :customer and @messages.has(result) }

  @waiting().first_where(message => can_answer(message, to))
    else @messages.last_where(message => can_answer(message, to))
    else fail refuse("this conversation has no such customer, or none with a usable address")
}

pub fn Conversation.latest_from(self, customer: Str) -> Message? {
  @messages.last_where(message => is_from_customer(message, customer))
}

fn can_answer(message: Message, to: Str?) -> Bool {
  is_from_customer(message, to) and is_usable(message.address)
}

fn is_from_customer(message: Message, to: Str?) -> Bool {
  message.kind is :customer
    and (if to is some(address) { is_same_address(message.address, address) } else { true })
}

// Returns the latest message of the customer who wrote last, of those who aren't waiting. `to`
// picks the customer instead.
pub fn Conversation.message_to_reopen(self, to: Str?) -> Message {
  claim if succeeds {
    @messages.has(result)
      and result.kind is :customer
      and not @waiting().has(result)
      and (if to is some(address) { is_same_address(result.address, address) } else { true })
  }

  theirs = @messages.filter(message => is_from_customer(message, to))
  if theirs.is_empty() { fail refuse("this conversation has no such customer") }

  waiting = Set.of(@waiting().map(message => message.address.lower_ascii()))
  theirs.last_where(message => not waiting.has(message.address.lower_ascii()))
    else fail refuse("{to else "everyone in this conversation"} is already waiting")
}

pub fn Conversation.check_free(self) {
  claim succeeds == @jobs.all(job => not @is_claimed_by(job))

  job = @holder() else return
  match job.kind {
    :draft => fail refuse("{job.author} is answering this conversation, in draft {job.number}")
    :close => fail refuse("this conversation is claimed by {job.author}, to close it")
  }
}

// Fails unless a founder may now start or resume a draft to this customer.
pub fn Conversation.check_claim(self, to: Str, again: Bool) {
  claim succeeds
    == (@jobs.all(job => not @is_claimed_by(job))
      and (again or @waiting().any(message => is_same_address(message.address, to))))

  @check_free()
  if not again and not @waiting().any(message => is_same_address(message.address, to)) {
    since = @closer_of(to).map(name => ", since their mail was closed by {name}") else ""
    fail refuse("{to} isn't waiting for an answer{since}. To write anyway, add --again")
  }
}

// Returns all the names that tie this conversation together.
pub fn Conversation.links(self) -> List<Text> {
  claim every name: Text {
    result.has(name)
      == (@messages.any(message => message.links().has(name))
        or @jobs.any(job => job.links.has(name)))
  }

  var links = Set<Text>()
  for at, message in @messages {
    invariant every name: Text {
      links.has(name) == @messages[..at].any(done => done.links().has(name))
    }

    links.extend(message.links())
  }

  spec of_messages = links
  for at, job in @jobs {
    invariant every name: Text {
      links.has(name) == (of_messages.has(name) or @jobs[..at].any(done => done.links.has(name)))
    }

    links.extend(job.links)
  }

  links.keys()
}

// Decides whether a draft may be queued, or a close made, given what its author has been shown.
pub fn Conversation.verdict(self, job: Job, shown: Set<Key>) -> Verdict {
  claim (result is :clear)
    == (job.lost_to is none
      and @messages.all(message => shown.has(message.key))
      and @jobs.all(other => not @beats(other, job)))

  // What the author is then shown is just what they've missed.
  claim if result is :unseen(missed) {
    missed == @messages.filter(message => not shown.has(message.key))
  }

  if job.lost_to is some(winner) { return :lost(to: winner) }
  if @jobs.filter(other => @beats(other, job)).min_by(other => other.turn) is some(winner) {
    return :lost(to: winner.author)
  }

  missed = @messages.filter(message => not shown.has(message.key))
  if missed.is_empty() { :clear } else { :unseen(missed) }
}

// Turns are never equal, unless the ledger has been edited. Then neither job may go through.
fn Conversation.beats(self, rival: Job, job: Job) -> Bool {
  rival.number != job.number and @is_claimed_by(rival) and rival.turn <= job.turn
}

// Of two founders who have jobs open in one conversation, the later can't send, whatever they've
// seen, and the earlier isn't held up by the later.
pub proof fn the_earlier_claim_wins(
  conversation: Conversation,
  earlier: Job,
  later: Job,
  shown: Set<Key>,
) {
  require conversation.jobs == [earlier, later] or conversation.jobs == [later, earlier]
  require earlier.number != later.number and earlier.turn < later.turn
  require conversation.open_jobs.has(earlier.number) and earlier.lost_to is none
  claim conversation.verdict(later, shown) is :lost(_)
  claim conversation.verdict(earlier, shown) is not :lost(_)
}

// However many jobs are open in a conversation, no two of them may both send.
pub proof fn only_one_may_send(
  conversation: Conversation,
  a: Job,
  b: Job,
  shown_a: Set<Key>,
  shown_b: Set<Key>,
) {
  require conversation.jobs.has(a) and conversation.open_jobs.has(a.number)
  require conversation.jobs.has(b) and conversation.open_jobs.has(b.number)
  claim a.number == b.number
    or conversation.verdict(a, shown_a) is not :clear
    or conversation.verdict(b, shown_b) is not :clear
}

// No mail that's delivered, automatic or not, ends a customer's wait.
pub proof fn no_delivery_answers(before: Conversation, after: Conversation, delivered: Message) {
  require after.messages == before.messages + [delivered]
    and delivered.kind is :customer | :automatic | :own
  claim every message in before.waiting() { after.waiting().has(message) }
}

// Nor does any amount of customers' mail, wherever it's put among the rest.
pub proof fn no_customer_mail_answers(before: Conversation, after: Conversation) {
  require every message in before.messages { after.messages.has(message) }
  require every message in after.messages {
    before.messages.has(message) or message.kind is :customer
  }

  claim every message in before.waiting() { after.waiting().has(message) }
}

// A close leaves every message that it doesn't name as it was, so nobody is dropped unread.
pub proof fn a_close_ends_no_other_wait(before: Conversation, after: Conversation, close: Message) {
  require after.messages == before.messages + [close] and close.kind is :close(_)
  claim every message in before.waiting() {
    after.waiting().has(message) or (close.kind is :close(action) and action.about.has(message.key))
  }
}

// Whatever the times are, the last action that names a customer's message decides whether it waits.
pub proof fn the_last_action_decides(conversation: Conversation, question: Message, last: Message) {
  require conversation.messages.has(question) and question.kind is :customer
  require conversation.messages.has(last)
  require last.action() is some(action) and action.about.has(question.key)
  require every other in conversation.messages {
    if other != last and other.action() is some(earlier) and last.action() is some(action) {
      earlier.place < action.place
    }
  }

  claim conversation.waiting().has(question) == (last.kind is :reopen(_))
}
