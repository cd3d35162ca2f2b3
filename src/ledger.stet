// All that the program saves, apart from the text of drafts and replies.
import json { Json }
import ./message { Action, Key, Message }

// Something that a founder has begun in a conversation, and hasn't finished. It has a claim on the
// conversation while its program runs.
pub data Job {
  number: Int,
  author: Text,  // who claimed it last
  to: Text,      // the customer whom it's for, which a join doesn't change
  subject: Text,
  links: List<Text>,  // its conversation's, as archived.stet explains
  turn: Int,          // the place of its latest claim among all claims, which no clock can upset
  lost_to: Text?,     // who has answered or closed under an earlier claim since this one was made
  kind: JobKind = :draft,
  question: Message? = none,  // for a draft, its customer's latest message under its claims
}

pub type JobKind =
  | draft  // This has a text, and is kept after its program has ended.
  | close  // This is a close that's waiting for its answer, and is dropped once its program ends.

pub type Draft = Job where it.kind is :draft

// A new job's number is also its first turn. Its claim fills in what it keeps of the conversation.
pub fn Job.new(kind: JobKind, number: Int, author: Str, question: Message) -> Job {
  Job {
    number,
    author,
    to: question.address,
    subject: question.subject,
    links: [],
    turn: number,
    lost_to: none,
    kind,
  }
}

// The ledger's file still has the names that it had when every job was a draft.
pub Job is Json { kind as "is_close" }

pub JobKind is StandIn {
  fn stand_in(self) -> Bool { self is :close }

  fn from_stand_in(take is_close: Bool) -> JobKind? {
    if is_close { :close } else { :draft }
  }
}

pub data Reply {
  key: Key,
  author: Text,
  queued: Moment,
  id: Text,
  references: List<Text>,
  to: Text,
  subject: Text,
  answered: List<Key>,
  // This keeps it in its conversation, even if it answers nothing and has no references.
  follows: Key? = none,
  place: Int = 0,          // as in an Action, or 0 if it was queued before places were recorded
  links: List<Text> = [],  // as in an Action
}

pub type MarkKind = close | reopen

// A close or a reopen. It's kept here alone, so one save makes all of it.
pub data Mark {
  key: Key,
  kind: MarkKind,
  made: Moment,
  action: Action,
  references: List<Text>,  // these keep it in its conversation, even if mail is moved away
  address: Text,
  subject: Text,
}

// A reply on its way to the outbox, with the draft that it replaces and the jobs that it beats.
pub data Queuing { reply: Reply, draft: Int, rivals: List<Int> }

pub data Ledger {
  name: Text,  // the name and the address that replies come from
  address: Text,
  last_turn: Int = 0,
  jobs: List<Job> = [],
  replies: List<Reply> = [],
  marks: List<Mark> = [],
  queuing: Queuing? = none,
}

pub Ledger is Json {
  is_saved = true
  jobs as "drafts"
}

pub fn Reply.as_message(self) -> Message {
  claim result.key == @key and result.id == @id and result.references == @references
  claim result.kind is :reply(answer)
    and answer.about == @answered
    and answer.follows == @follows
    and answer.place == @place
    and answer.links == @links

  Message {
    key: @key,
    kind: :reply(Action {
      author: @author,
      place: @place,
      about: @answered,
      follows: @follows,
      links: @links,
    }),
    arrived: @queued,
    id: @id,
    references: @references,
    address: @to,
    subject: @subject,
  }
}

pub fn Mark.as_message(self) -> Message {
  claim result.key == @key and result.references == @references
  claim result.kind == if @kind is :close { :close(@action) } else { :reopen(@action) }

  Message {
    key: @key,
    kind: if @kind is :close { :close(@action) } else { :reopen(@action) },
    arrived: @made,
    id: none,
    references: @references,
    address: @address,
    subject: @subject,
  }
}

// Returns all that the founders have added to conversations.
pub fn Ledger.messages(self) -> List<Message> {
  claim result.size == @replies.size + @marks.size
  claim every reply in @replies { result.has(reply.as_message()) }
  claim every mark in @marks { result.has(mark.as_message()) }

  @replies.map(reply => reply.as_message()) + @marks.map(mark => mark.as_message())
}

// Only damage can take a count this far, where adding to it could overflow.
const max_count = 1 << 62

pub fn Ledger.has_sound_counts(self) -> Bool {
  -max_count <= @last_turn <= max_count
    and @replies.all(reply => reply.place <= max_count)
    and @marks.all(mark => mark.action.place <= max_count)
}

// Returns the place of an action that comes after all the others.
pub fn Ledger.next_place(self) -> Int {
  claim every reply in @replies { reply.place < result }
  claim every mark in @marks { mark.action.place < result }

  last_reply = @replies.map(reply => reply.place).max() else 0
  last_mark = @marks.map(mark => mark.action.place).max() else 0
  max(last_reply, last_mark) + 1
}

// Returns the index of a job.
pub fn Ledger.find_job(self, kind: JobKind, number: Int) -> Size? {
  claim if result is some(at) {
    at < @jobs.size and @jobs[at].kind == kind and @jobs[at].number == number
  }

  @jobs.find_where(job => job.kind == kind and job.number == number)
}

// Records a claim that comes after all the others. A draft that's resumed keeps its number.
pub fn Ledger.add_claim(edit self, take job: Job) {
  proved require job.turn > @last_turn
  claim @last_turn == old job.turn and @jobs.has(old job)
  claim every other in old @jobs { other.number == old job.number or @jobs.has(other) }
  claim @replies == old @replies and @marks == old @marks

  @last_turn = job.turn
  @remove_draft(job.number)
  @jobs.push(job)
}

pub fn Ledger.remove_draft(edit self, number: Int) {
  claim self == Ledger { ..old self, jobs: (old @jobs).filter(job => job.number != number) }

  @jobs.retain(job => job.number != number)
}

// Records that a reply has reached the outbox.
pub fn Ledger.record_queued(edit self, take queuing: Queuing) {
  claim @replies == old @replies + [old queuing.reply] and @queuing is none

  // The draft that was sent is gone, and every other one survives.
  claim every job in @jobs { job.number != old queuing.draft }
  claim every job in old @jobs {
    job.number == old queuing.draft or @jobs.any(kept => kept.number == job.number)
  }

  // The claims that it beat can't send once its own has ended.
  claim every job in @jobs {
    if (old queuing.rivals).has(job.number) { job.lost_to is not none }
  }

  @remove_draft(queuing.draft)
  @record_losses(queuing.rivals, queuing.reply.author)
  @replies.push(queuing.reply)
  @queuing = none
}

// Records a close, which ends the claim that has this number and beats its rivals.
pub fn Ledger.record_close(edit self, take mark: Mark, number: Int, rivals: [Int]) {
  claim @marks == old @marks + [old mark] and @replies == old @replies

  // Every draft survives, and the claims that it beat can't go through once its own has ended.
  claim every job in old @jobs {
    job.kind is :close or @jobs.any(kept => kept.number == job.number and kept.kind is :draft)
  }

  claim every job in @jobs {
    if rivals.has(job.number) { job.lost_to is not none }
  }

  @drop_close(number)
  @record_losses(rivals, mark.action.author)
  @marks.push(mark)
}

fn Ledger.record_losses(edit self, losers: [Int], winner: Str) {
  for edit job in @jobs {
    if losers.has(job.number) { job.lost_to = winner }
  }
}

// Removes a close's claim. The last turn is given back, so that no draft's number is skipped.
pub fn Ledger.drop_close(edit self, number: Int) {
  // No draft is lost, and nor is another close's claim.
  claim every job in old @jobs {
    (job.kind is :close and job.number == number) or @jobs.has(job)
  }

  claim @marks == old @marks and @replies == old @replies and @queuing == old @queuing

  at = @find_job(:close, number) else return
  if @jobs.remove(at).turn == @last_turn { @last_turn -= 1 }
}
