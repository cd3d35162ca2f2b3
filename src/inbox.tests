import system { FakeDisk }

fn disk() -> FakeDisk {
  var disk = FakeDisk.new()
  disk.files["mail/new/1"] = copy "Subject: one\n\nHello".bytes
  disk.files["mail/new/.partial"] = copy "Subject: hidden\n".bytes
  disk.files["mail/cur/2:2,S"] = copy "Subject: two\n".bytes
  disk
}

with Fs, Disk, FileInfo, FileControl = disk()

fn subjects(edit inbox: Inbox) -> List<Text> {
  inbox.refresh()
  inbox.messages().map(message => message.subject).sorted()
}

test "it follows the folder as mail is added, moved and removed" {
  var inbox = Inbox.new("mail", "help@shop.test")
  expect subjects(edit inbox) == ["one", "two"]
  io.rename("mail/new/1", "mail/cur/1:2,S")
  io.remove("mail/cur/2:2,S")
  io.save("mail/new/3", "Subject: three\n")
  expect subjects(edit inbox) == ["one", "three"]
}

test "a field at the end of a long header is found" {
  io.save("mail/new/1", "{"Received: by a relay\n".repeat(2000)}Subject: late\n\nHello")
  var inbox = Inbox.new("mail", "help@shop.test")
  expect subjects(edit inbox) == ["late", "two"]
}

test "a message that can't be read isn't skipped" {
  Fs.denied = ["mail/new/1"]
  var inbox = Inbox.new("mail", "help@shop.test")
  expect subjects(edit inbox) fails io.Error { reason: :denied, .. }
}

test "a message is still read after a mail program has moved it" {
  var inbox = Inbox.new("mail", "help@shop.test")
  inbox.refresh()
  key = inbox.messages()[0].key
  io.rename("mail/new/1", "mail/cur/1:2,S")
  expect inbox.read(key)?.bytes == "Subject: one\n\nHello".bytes
  io.remove("mail/cur/1:2,S")
  expect inbox.read(key) is none
}

test "every file is a message, whatever it holds" (contents: List<List<u8>>) {
  for at, bytes in contents {
    io.save("mail/{if at % 2 == 0 { "new" } else { "cur" }}/x{at}", bytes)
  }

  io.make_folders("mail/new/folder")
  var inbox = Inbox.new("mail", "help@shop.test")
  inbox.refresh()
  expect inbox.messages().size == contents.size + 2
  for at, bytes in contents {
    expect inbox.read(message.key_of_file("x{at}", bytes.size))?.bytes == bytes
  }
}

// What delivery scripts make names of: times, counters, hosts and sizes.
table NamePiece | spelling: Str {
  minute        | ":04"
  later_minute  | ":20"
  count         | "2"
  host          | ".host"
  size          | ",S=9"
}

type Name = List<NamePiece> where it.size <= 8

fn file_name(name: Name) -> Text { "m" + name.map(piece => piece.spelling).join("") }

table Place | folder: Str | flags: Str {
  fresh     | "new"       | ""
  moved     | "cur"       | ":2,"
  flagged   | "cur"       | ":2,RS"
}

test "files with different names are different messages, and moving one doesn't make another" (
  files: List<(Name, Place)>,
) {
  io.remove("mail/new/1")
  io.remove("mail/cur/2:2,S")
  places = Map.of(files, ((pieces, place)) => (file_name(pieces), place))
  for name, place in places {
    io.save("mail/{place.folder}/{name}{place.flags}", "Subject: Hi\n")
  }

  var inbox = Inbox.new("mail", "help@shop.test")
  inbox.refresh()
  keys = Set.of(inbox.messages().map(message => message.key))
  expect keys.size == places.size

  for name, place in places {
    io.rename("mail/{place.folder}/{name}{place.flags}", "mail/cur/{name}:2,T")
  }

  inbox.refresh()
  expect Set.of(inbox.messages().map(message => message.key)) == keys
}
