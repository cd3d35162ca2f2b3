// All the mail and all the jobs at one moment, sorted into conversations.
import ./conversation { Conversation }
import ./ledger { Job }
import ./message { Message }
import ./refusal { refuse }
import ./threads

pub data Snapshot { messages: List<Message>, jobs: List<Job>, open_jobs: Set<Int> }

spec fn shares_a_name(a: [Text], b: [Text]) -> Bool {
  any name in a { b.has(name) }
}

// One of these names is also a name of one of the conversation's messages or jobs.
pub spec fn touches(links: [Text], conversation: Conversation) -> Bool {
  (any message in conversation.messages { shares_a_name(links, message.links()) })
    or any job in conversation.jobs { shares_a_name(links, job.links) }
}

// No message or job that touches the conversation is left out of it, and nor is any claim.
pub spec fn Snapshot.is_whole(self, conversation: Conversation) -> Bool {
  identical(conversation.open_jobs, @open_jobs)
    and (every message in @messages {
      if touches(message.links(), conversation) { conversation.messages.has(message) }
    })
    and every job in @jobs {
      if touches(job.links, conversation) { conversation.jobs.has(job) }
    }
}

// Returns a label for each message, and then for each job.
fn Snapshot.labels(self) -> List<Size> {
  claim @keeps_together(result)

  threads.label(@messages.map(message => message.links()) + @jobs.map(job => job.links))
}

// Messages and jobs that share a name have the same label.
spec fn Snapshot.keeps_together(self, labels: [Size]) -> Bool {
  first_job = @messages.size
  labels.size == @messages.size + @jobs.size
    and (every a in 0..@messages.size, b in 0..@messages.size {
      if shares_a_name(@messages[a].links(), @messages[b].links()) { labels[a] == labels[b] }
    })
    and (every m in 0..@messages.size, d in 0..@jobs.size {
      if shares_a_name(@messages[m].links(), @jobs[d].links) { labels[m] == labels[first_job + d] }
    })
    and every a in 0..@jobs.size, b in 0..@jobs.size {
      if shares_a_name(@jobs[a].links, @jobs[b].links) {
        labels[first_job + a] == labels[first_job + b]
      }
    }
}

// The group has just those of the first `count` items whose label is `own`.
spec fn is_group<T: Exact>(group: [T], items: [T], labels: [Size], own: Size, count: Int) -> Bool {
  count <= items.size
    and count <= labels.size
    and (every at in 0..count {
      if labels[at] == own { group.has(items[at]) }
    })
    and every member in group {
      any at in 0..count { items[at] == member and labels[at] == own }
    }
}

proof fn a_group_is_whole(
  snapshot: Snapshot,
  labels: [Size],
  own: Size,
  conversation: Conversation,
) {
  require snapshot.keeps_together(labels), identical(conversation.open_jobs, snapshot.open_jobs)
  require is_group(conversation.messages, snapshot.messages, labels, own, snapshot.messages.size)
  require is_group(
    conversation.jobs,
    snapshot.jobs,
    labels[snapshot.messages.size..],
    own,
    snapshot.jobs.size,
  )
  claim snapshot.is_whole(conversation)
}

// Returns every conversation, in the order that they began.
pub fn Snapshot.conversations(self) -> List<Conversation> {
  claim every conversation in result { @is_whole(conversation) }
  claim every message in @messages {
    any conversation in result { conversation.messages.has(message) }
  }

  claim every job in @jobs {
    any conversation in result { conversation.jobs.has(job) }
  }

  labels = @labels()
  job_labels = labels[@messages.size..]
  empty = Conversation { messages: [], jobs: [], open_jobs: @open_jobs }
  var by_label = Map<Size, Conversation>()
  for at, message in @messages {
    invariant every done in 0..at { by_label.has(labels[done]) }
    invariant every own, group in by_label {
      is_group(group.messages, @messages, labels, own, at)
        and group.jobs.is_empty()
        and identical(group.open_jobs, @open_jobs)
    }

    by_label.get_or_insert(labels[at], empty).messages.push(message)
  }

  for at, job in @jobs {
    invariant every done in 0..@messages.size { by_label.has(labels[done]) }
    invariant every done in 0..at { by_label.has(job_labels[done]) }
    invariant every own, group in by_label {
      is_group(group.messages, @messages, labels, own, @messages.size)
        and is_group(group.jobs, @jobs, job_labels, own, at)
        and identical(group.open_jobs, @open_jobs)
    }

    by_label.get_or_insert(job_labels[at], empty).jobs.push(job)
  }

  prove every own, group in by_label { @is_whole(group) } by {
    a_group_is_whole(self, labels, own, group)
  }

  by_label.values()
}

pub fn Snapshot.conversation_of_job(self, index: Size) -> Conversation {
  require index < @jobs.size
  claim result.jobs.has(@jobs[index]) and @is_whole(result)

  labels = @labels()
  job_labels = labels[@messages.size..]
  own = job_labels[index]
  var messages = List<Message>(), jobs = List<Job>()
  for at, message in @messages {
    invariant is_group(messages, @messages, labels, own, at)

    if labels[at] == own { messages.push(message) }
  }

  for at, job in @jobs {
    invariant is_group(jobs, @jobs, job_labels, own, at)

    if job_labels[at] == own { jobs.push(job) }
  }

  Conversation { messages, jobs: jobs, open_jobs: @open_jobs }
}

// Returns the conversation that has a message whose key begins with `handle`.
pub fn Snapshot.find(self, handle: Str) -> Conversation {
  claim if succeeds {
    @is_whole(result) and result.messages.any(message => message.key.starts_with(handle))
  }

  if handle.is_empty() { fail refuse("give a conversation's ID, as list prints it") }
  var found = @conversations()
  found.retain(
    conversation => conversation.messages.any(message => message.key.starts_with(handle))
  )
  if found.size > 1 {
    keys = @messages.map(message => message.key).filter(key => key.starts_with(handle))
    fail refuse("{handle} could be any of these: {keys.join(" ")}")
  }

  found.pop() else fail refuse("there's no conversation {handle}")
}
