// The delivered mail, in new/ and cur/. Other programs may add, rename or remove it at any time,
// and this module only reads it.
import io
import ./message { Key, Message }

type MailFile { path: Path, message: Message }

// Remembers the headers that it has read, so that a second look at the folder is quick.
pub type Inbox { top: Path, support_address: Text, files: Map<Key, MailFile> = Map() }

pub fn Inbox.new(top: Path, support_address: Str) -> Inbox { Inbox { top, support_address } }

pub fn Inbox.messages(self) -> List<Message> {
  claim result.size == @files.size and every _, file in @files { result.has(file.message) }

  @files.map((_, file) => file.message)
}

pub data Contents { path: Path, bytes: List<u8> }

// Returns none if the message is no longer in the folder.
pub fn Inbox.read(edit self, key: Key) -> Contents? {
  // It's the whole of the file that has this key.
  claim if succeeds and result is some(found) {
    @files.get(key)?.path == found.path and io.read(found.path) returned found.bytes
  }

  loop {
    path = (try @files.get(key)).path
    bytes = io.read(path) catch io.Error { reason: :missing, .. } {
      @refresh()
      continue
    }

    return Contents { path, bytes }
  }
}

// Catches up with the folder. It fails if a message can't be read, since that one might belong to
// any conversation.
pub fn Inbox.refresh(edit self) {
  var known = replace(edit @files, Map()), visited = Set<Text>()

  // A listing can miss a file that's being renamed, so one isn't enough.
  var whole_passes = 0
  while whole_passes < 2 {
    var is_whole = true
    for place in ["new", "cur"] {
      for name in io.list_names("{@top}/{place}") {
        if name.starts_with(".") or not visited.add("{place}/{name}") { continue }
        @add_file(
          "{@top}/{place}/{name}",
          name,
          edit known,
        ) catch io.Error { reason: :missing, .. } {
          _ = visited.swap_remove("{place}/{name}")
          is_whole = false
        }
      }
    }

    if is_whole { whole_passes += 1 }
  }
}

fn Inbox.add_file(edit self, path: Path, name: Str, edit known: Map<Key, MailFile>) {
  // Whatever a file holds, it's taken in, and no other is dropped.
  claim every key, _ in old @files { @files.has(key) }
  claim if succeeds {
    last io.stat_no_follow(path) returned some(stat)
      and (stat.kind is :folder or @files.has(message.key_of_file(name, stat.size)))
  }

  stat = io.stat_no_follow(path) else fail io.error(path, :missing)
  if stat.kind is :folder { return }
  if stat.kind is not :file { fail io.error(path, :not_file) }

  key = message.key_of_file(name, stat.size)
  parsed = if known.swap_remove(key) is some(file) {
    file.message
  } else {
    message.parse(key, stat.modified.moment(), read_header(path), @support_address)
  }

  @files[key] = MailFile { path, message: parsed }
}

// Reads at least as far as the first blank line, and leaves a large body on the disk.
fn read_header(path: Path) -> List<u8> {
  file = io.open(path)
  var start = List<u8>(), searched = 0
  while file.read_more(start.size, edit start) {
    if start[searched..].contains("\n\n") or start[searched..].contains("\n\r\n") { break }
    searched = max(start.size - 2, 0)
  }

  start
}
