import codec
import extra/mime
import ./ledger { Job }

data Answer { contents: Text, reply: Reply }

fn answer(question: [u8], text: Str) -> Answer {
  asked =
    message.parse("key", Moment.epoch(), concat(["From: cy@a.test\n", question]), "help@shop.test")
  draft = Job {
    number: 1,
    author: "ann",
    to: "cy@a.test",
    subject: asked.subject,
    links: [],
    turn: 1,
    lost_to: none,
  }

  conversation = Conversation { messages: [asked], jobs: [draft], open_jobs: Set() }
  ledger = Ledger { name: "Shop", address: "help@shop.test" }
  mail = compose(ledger, conversation, draft, text, "reply-0001", Moment.epoch())
  Answer { contents: mail.contents, reply: record(mail, ledger, conversation, draft, [asked]) }
}

test "a reply follows the customer's message" {
  outgoing = answer("Subject: Refund\nMessage-ID: <2@a>\nReferences: <1@a>\n", "Done.")
  expect outgoing.reply.answered == ["key"]
  expect outgoing.contents == """
    Date: Thu, 01 Jan 1970 00:00:00 +0000
    From: Shop <help@shop.test>
    To: cy@a.test
    Subject: Re: Refund
    Message-ID: <reply-0001@shop.test>
    In-Reply-To: <2@a>
    References: <1@a> <2@a>
    MIME-Version: 1.0
    Content-Type: text/plain; charset=us-ascii
    Content-Transfer-Encoding: 7bit

    Done.

    """
}

expect reply_subject("RE: a\r\n b") == "RE: a b" and reply_subject("") == "Re:"

fn subject_of(outgoing: Answer) -> Text? {
  mime.Headers.parse(outgoing.contents).get_text("subject")
}

test "a right-to-left subject comes back as it was" {
  expect subject_of(answer("Subject: \u{200f}שלום\n", "Hi")) == "Re: \u{200f}שלום"
}

test "every character that isn't a space or a control comes back in the subject" {
  block = 256 * each(0..256)
  chars = List.filled_by(256, n => block + n).filter_map(n => Char.of(u32(n)))
  subject = chars.filter(c => Int(c) is 0x21..=0x7e | 0xa0..=0xffff).map(c => "{c}").join("")
  question = "Subject: =?utf-8?B?{codec.base64("({subject})")}?=\n"
  expect subject_of(answer(question, "Hi")) == "Re: ({subject})"
}

test "the longest ID is kept, and a longer one is left out" {
  id = "x".repeat(896) + "@a"
  expect answer("Message-ID: <{id}>\n", "Hi").reply.references == [id]
  expect answer("Message-ID: <x{id}>\n", "Hi").reply.references.is_empty()
}

test "whatever a customer's header says, the reply goes to them alone" (junk: Text) {
  encoded = "=?utf-8?Q?=0D=0ABcc:_spy@b.test?="
  question =
    each("Subject: {junk}{encoded}\n", "Message-ID: <{junk}>\n", "References: <{encoded}> {junk}\n")
  headers = mime.Headers.parse(answer(question, "Hi").contents)
  expect headers.get_all("to") == ["cy@a.test".bytes] and headers.get("bcc") is none
}

fn expect_sent_exactly(text: Str) {
  (root, problems) = mime.parse(answer("", text).contents, mime.Limits {})
  written = "{text}\n".replace("\r\n", "\n")
  expect problems.is_empty() and root.decoded_body_strict() == written.bytes
  expect root.text_strict() == written.trim_prefix("\u{feff}")  // A reader drops a byte-order mark.
}

test "the customer reads what the founder wrote" (text: Text) { expect_sent_exactly(text) }

test "a reply may begin with a byte-order mark" { expect_sent_exactly("\u{feff}{each("", "Hi")}") }

test "a long list of references keeps its first ID and its latest" {
  ids = List.filled_by(100_000, n => "{n}@a")
  field = each("References", "In-Reply-To")
  question = "{field}: {ids.map(id => "<{id}>").join(" ")}\n"
  expect answer(question, "Hi").reply.references == ids[..1] + ids.last_items(19)
}
