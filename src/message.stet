// What's known about one message from its header.
import codec
import sha256
import smtp
import extra/mime

// Names one delivery. A Message-ID can't, since a sender may leave it out or use it twice.
pub type Key = Text

pub type Kind =
  | customer
  | automatic      // a vacation notice, an acknowledgment or a bounce
  | own            // from the support address, but not queued by this program
  | reply(Action)  // queued by this program
  | close(Action)  // this and the next are marks, which aren't mail but are shown as if they were
  | reopen(Action)

// What a founder did with this program.
pub data Action {
  author: Text,
  place: Int,        // its place among all actions, which no clock can upset
  about: List<Key>,  // the customers' messages whose wait it ended, or began again
  follows: Key?,
  why: Text = "",
  links: List<Text> = [],  // its conversation's, if mail was archived (see archived.stet)
}

pub data Message {
  key: Key,
  kind: Kind,
  arrived: Moment,
  id: Text?,
  references: List<Text>,  // the IDs of the messages that it follows, oldest first
  address: Text,           // the other party's, or empty if the message gives none
  subject: Text,
}

// Returns none for mail that was delivered.
pub fn Message.action(self) -> read Action? {
  match @kind {
    :reply(action) | :close(action) | :reopen(action) => action
    :customer | :automatic | :own => none
  }
}

pub fn Message.is_mark(self) -> Bool { @kind is :close(_) | :reopen(_) }

pub fn sort_by_time(edit messages: List<Message>) {
  messages.sort_by(message => (message.arrived, message.references.size, message.key[..]))
}

// A file's key stays the same when a mail program moves it to cur/ or changes its flags. The size
// is part of it, so that a file that was read while it was half written is new once it's whole.
pub fn key_of_file(name: Str, size: Int) -> Key {
  (unique_name, _) = name.cut_text(":2,")  // The flags follow this, and not just any colon.
  codec.hex(sha256.sha256("{unique_name}:{size}")[..16])
}

pub fn is_same_address(a: Str, b: Str) -> Bool { a.equals_no_case_ascii(b) }

// Whether mail can be sent to this address.
pub fn is_usable(address: Str) -> Bool { smtp.Address.parse_international(address) is not none }

pub fn parse(key: Key, arrived: Moment, header: [u8], support_address: Str) -> Message {
  // Whatever a delivered message says about itself, it isn't taken for a founder's action.
  claim result.kind is :customer | :automatic | :own
  claim result.key == key

  headers = mime.Headers.parse(without_envelope(header))
  address = sender_address(headers, support_address)
  references = Set.of(ids_in(headers, "references") + ids_in(headers, "in-reply-to")).keys()
  kind: Kind = if is_automatic_reply(headers) {
    :automatic
  } else if is_same_address(address, support_address) {
    :own
  } else {
    :customer
  }

  Message {
    key,
    kind,
    arrived,
    id: ids_in(headers, "message-id").first(),
    references,
    address,
    subject: headers.get_text("subject") else "",
  }
}

// Removes the mbox "From " line that some delivery programs put before the header.
pub fn without_envelope(contents: [u8]) -> [u8] {
  if contents.starts_with("From ") and contents.cut('\n') is (_, some(rest)) {
    rest
  } else {
    contents
  }
}

// The names that tie this message to others. IDs are in brackets, so that none can pass for a key.
pub fn Message.links(self) -> List<Text> {
  claim result.has(@key)
  claim if @id is some(id) { result.has("<{id}>") }
  claim every id in @references { result.has("<{id}>") }
  claim if @kind is :reply(action) | :close(action) | :reopen(action) {
    action.about.all(key => result.has(key))
      and action.links.all(name => result.has(name))
      and if action.follows is some(key) { result.has(key) }
  }

  var links: List<Text> = [@key]
  if @id is some(id) { links.push("<{id}>") }
  for id in @references { links.push("<{id}>") }
  if @action() is some(action) {
    links.extend(action.about)
    links.extend(action.links)
    if action.follows is some(key) { links.push(key) }
  }

  links
}

// A group that forwards to the folder may put the support address in a customer's Reply-To, and a
// customer may mistype theirs. Even a mistyped address shows that the mail isn't our own.
fn sender_address(headers: mime.Headers, support_address: Str) -> Text {
  addresses = addresses_in(headers, "reply-to") + addresses_in(headers, "from")
  others = addresses.filter(address => not is_same_address(address, support_address))
  if others.is_empty() { return addresses.first() else "" }
  others.first_where(address => is_usable(address))
    else others.first_where(address => address.contains("@"))
    else ""
}

// An address that can't be read, since its bracket isn't closed, is returned as an empty one.
fn addresses_in(headers: mime.Headers, field: Str) -> List<Text> {
  value = headers.get(field) else return []
  mailboxes = mime.parse_mailboxes_strict(value) catch _ {
    return mime.parse_mailboxes_lossy(value).map(mailbox => mailbox.address) + [""]
  }

  mailboxes.map(mailbox => mailbox.address).filter(address => not address.is_empty())
}

fn ids_in(headers: mime.Headers, field: Str) -> List<Text> {
  headers.get_all(field).flat_map(value => parse_ids(value))
}

// Some mail programs write a long ID as encoded words, and some leave out angle brackets. Where a
// field has remarks too, its brackets tell an ID from an address that's only mentioned.
fn parse_ids(value: [u8]) -> List<Text> {
  text = mime.decode_header_text(value)
  words = text.split_in(id_punctuation).filter(word => not word.is_empty())
  has_remarks = words.any(word => not word.has('@') or word.find_in(remark_punctuation) is not none)
  if has_remarks and text.has('<') {
    return mime.parse_message_ids(text).filter(id => not id.is_empty())
  }

  words.filter(word => word.has('@')).map(word => "{word}")
}

const id_punctuation = ascii_set(" \t\r\n,<>")
const remark_punctuation = ascii_set(`()"`)

// Only fields that mean an automatic *reply* count. Contact forms, help desks and mailing lists put
// "auto-generated", "bulk" or "list" on mail that people wrote, and those people are waiting.
fn is_automatic_reply(headers: mime.Headers) -> Bool {
  keyword(headers, "auto-submitted") == "auto-replied"
    or keyword(headers, "precedence") == "auto_reply"
    or is_switched_on(headers, "x-autoreply")
    or is_switched_on(headers, "x-autorespond")
    or headers.content_type() == "multipart/report"
}

fn is_switched_on(headers: mime.Headers, field: Str) -> Bool {
  keyword(headers, field) is not "" | "no" | "false" | "off" | "0"
}

// Returns a field's first word in lower case, without any parameter or comment.
fn keyword(headers: mime.Headers, field: Str) -> Text {
  value = (headers.get_text(field) else "").lower_ascii()
  value[..value.find_in(keyword_end) else value.size]
}

const keyword_end = ascii_set(" \t;(")
