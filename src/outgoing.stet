// Turns a draft into the mail that goes to the customer, and that mail into the ledger's record.
import smtp
import unicode
import ./archived
import ./conversation { Conversation }
import ./ledger { Draft, Ledger, Reply }
import ./message { Key, Message, is_same_address }
import ./refusal { refuse }

pub data Outgoing {
  key: Key,
  id: Text,
  references: List<Text>,
  subject: Text,
  dated: Moment,
  contents: Text,
}

spec fn is_latest_from(messages: [Message], at: Int, customer: Str) -> Bool {
  0 <= at < messages.size and every other in at..messages.size {
    (messages[other].kind is :customer and is_same_address(messages[other].address, customer))
      == (other == at)
  }
}

// `name` is one that no other reply has, made of letters, digits and hyphens.
pub fn compose(
  ledger: Ledger,
  conversation: Conversation,
  draft: Draft,
  text: Str,
  name: Str,
  now: Moment,
) -> Outgoing {
  // Its references are to its customer's latest message, even if that has been archived.
  spec known = archived.put_back(conversation, archived.remembered_mail(draft)).messages
  claim if succeeds {
    every at in 0..known.size {
      if is_latest_from(known, at, draft.to) { result.references == references_to(known[at]) }
    }
  }

  references = references_to(archived.latest_known(conversation, draft))
  var headers = List<smtp.Header>()
  if references.last() is some(parent) {
    headers.push(smtp.Header { name: "In-Reply-To", value: "<{parent}>" })
    headers.push(smtp.Header {
      name: "References",
      value: references.map(id => "<{id}>").join(" "),
    })
  }

  id = "{name}@{ledger.address.cut_last('@').1 else ledger.address}"
  mail = smtp.Mail {
    sender: mailbox(ledger.name, ledger.address),
    to: [mailbox("", draft.to)],
    subject: reply_subject(draft.subject),
    text: "{text}\n",
    headers,
    message_id: id,
  }

  var written = ""
  mail.write(now, name, edit written) catch e { fail refuse("the reply can't be written: {e}") }
  contents = written.replace("\r\n", "\n")  // This is what a local sendmail expects.
  key = message.key_of_file(name, contents.size)
  Outgoing { key, id, references, subject: mail.subject, dated: now, contents }
}

// Returns what the ledger is to keep of a reply. `shown` is the mail that its author was shown
// under this claim.
pub fn record(
  mail: Outgoing,
  ledger: Ledger,
  conversation: Conversation,
  draft: Draft,
  shown: [Message],
) -> Reply {
  claim result.key == mail.key and result.references == mail.references
  claim result.place == ledger.next_place()

  // The reply joins the conversation, so whoever writes next is shown it.
  claim if not conversation.messages.is_empty() {
    conversation.messages.any(earlier => result.follows == earlier.key)
  }

  // Nor does it lose touch with any mail that was archived under its claim.
  claim archived.loses_no_link(conversation, result.links)

  // It answers only mail that's there, or that its author was shown.
  claim every key in result.answered {
    conversation.messages.any(left => left.key == key) or shown.any(seen => seen.key == key)
  }

  // It follows the latest message of the customer that it goes to, and not someone else's.
  claim every at in 0..conversation.messages.size {
    if is_latest_from(conversation.messages, at, draft.to) {
      result.follows == conversation.messages[at].key
    }
  }

  Reply {
    key: mail.key,
    author: draft.author,
    queued: mail.dated,
    id: mail.id,
    references: mail.references,
    to: draft.to,
    subject: mail.subject,
    answered: archived.put_back(conversation, shown).answered_by_reply_to(draft.to),
    follows: conversation.latest_from(draft.to)?.key else conversation.messages.last()?.key,
    place: ledger.next_place(),
    links: archived.links_to_hand_on(conversation),
  }
}

fn mailbox(name: Str, address: Str) -> smtp.Mailbox {
  parsed = smtp.Address.parse_international(address) else fail refuse("{address} isn't an address")
  smtp.Mailbox { name, address: parsed }
}

fn reply_subject(subject: Str) -> Text {
  var plain = ""
  for c in subject.words().list().join(" ").chars {
    plain.push_char(if unicode.category(c) is :control { '\u{fffd}' } else { c })
  }

  if plain.first_bytes(3).equals_no_case_ascii("re:") { plain } else { "Re: {plain}".trim_end() }
}

// An ID that can't go in a header is left out, so that no customer's mail is impossible to answer.
fn references_to(parent: Message?) -> List<Text> {
  some(message) = parent else return []
  var ids = copy message.references
  if message.id is some(id) { ids.push(id) }
  ids.retain(id => is_writable(id))

  // Relays refuse a very long header. The first ID and the latest are enough to place the reply.
  if ids.size > max_references { ids.remove_range(1, ids.size - max_references + 1) }
  ids
}

fn is_writable(id: Str) -> Bool {
  id.size <= max_id_bytes and id.bytes.all(b => b is '!'..='~') and not id.contains("=?")
}

const max_references = 20
const max_id_bytes = 898  // With its brackets, this is the longest word that smtp writes as it is.
