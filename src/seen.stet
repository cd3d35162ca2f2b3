// What one founder has been shown of a conversation by one command. Nothing outside this module
// can add to it, and it's never saved, so whoever resumes a draft is shown everything afresh.
import io
import ./display
import ./inbox { Contents }
import ./message { Key, Message }
import ./quotes { EarlierMail }

pub type Seen {
  pub readonly keys: Set<Key>,
  pub readonly messages: List<Message>,  // some of which may have been moved out since
  pub readonly transcript: Text,
  earlier: EarlierMail,
}
  claim every mail in @messages { @keys.has(mail.key) }

pub fn Seen.new() -> Seen {
  claim result.keys.is_empty() and result.earlier.wordings.is_empty()

  Seen { keys: Set(), messages: [], transcript: "", earlier: EarlierMail.new() }
}

pub fn Seen.show(edit self, mail: Message, contents: Contents) {
  // A message counts as seen only once it has been printed.
  claim every key in @keys { (old @keys).has(key) or (succeeds and key == mail.key) }
  claim if succeeds {
    any display.message(shown, _) returned text {
      shown == mail and io.write_stdout(text.bytes) returned _
    }
  }

  // Every line of it is printed, unless it's in a quote that repeats what has been printed before.
  claim before display.message(_, printed) {
    last display.body(mail, contents) returned whole
      and (every line in whole.lines {
        printed.has(line) or any run in quotes.runs(whole.lines) {
          run.has(line) and quotes.is_repeat(run, (old @earlier).wordings)
        }
      })
      and if mail.is_mark() or whole.is_malformed { printed == whole.lines }
  }

  // Only mail that has been printed counts as earlier.
  claim before EarlierMail.add(_, added) {
    not mail.is_mark()
      and last display.body(mail, contents) returned whole
      and added == whole.lines
      and last display.message returned text
      and io.write_stdout(text.bytes) returned _
  }

  body = display.body(mail, contents)
  is_kept_whole = mail.is_mark() or body.is_malformed
  text = display.message(mail, if is_kept_whole { body.lines } else { @earlier.fold(body.lines) })
  io.write_stdout(text)
  if not mail.is_mark() { @earlier.add(body.lines) }
  @transcript.add(text)
  _ = @keys.add(mail.key)
  @messages.push(mail)
}
