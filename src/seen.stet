// What one founder has been shown since they claimed a conversation. Nothing outside this module
// can add to it, and it's never saved, so whoever resumes a draft is shown everything afresh.
import io
import ./display
import ./inbox { Contents }
import ./message { Key, Message }

pub type Seen { pub readonly keys: Set<Key>, pub readonly transcript: Text }

pub fn Seen.new() -> Seen {
  claim result.keys.is_empty()

  Seen { keys: Set(), transcript: "" }
}

pub fn Seen.show(edit self, mail: Message, contents: Contents) {
  // A message counts as seen only once it has been printed.
  claim every key in @keys { (old @keys).has(key) or (succeeds and key == mail.key) }
  claim if succeeds {
    any display.message(shown, _) returned text {
      shown == mail and io.write_stdout(text.bytes) returned _
    }
  }

  text = display.message(mail, contents)
  io.write_stdout(text)
  @transcript.add(text)
  _ = @keys.add(mail.key)
}
