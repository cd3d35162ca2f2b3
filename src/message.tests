fn parsed(header: Str) -> Message { parse("key", Moment.epoch(), header, "help@shop.test") }

test "reads the IDs, the address and the subject" {
  header = """
    From: Cy <cy@a.test>
    Subject: =?utf-8?Q?caf=C3=A9?=
    Message-ID: <3@a>
    In-Reply-To: <2@a> (Cy's message)
    References: <0@a>
     <1@a> <2@a>
    """
  message = parsed(header.replace("\n", each("\n", "\r\n")))
  expect message.kind == :customer and message.address == "cy@a.test"
  expect message.subject == "café"
  expect message.links() == ["key", "<3@a>", "<0@a>", "<1@a>", "<2@a>"]
}

test "IDs with no brackets count, and empty ones don't" {
  expect parsed("Message-ID: 2@a\nIn-Reply-To: 1@a\n").links() == ["key", "<2@a>", "<1@a>"]
  expect parsed("Message-ID: <>\nReferences: <>\nIn-Reply-To:\n").links() == ["key"]
}

type Spelling = bracketed | bare | unclosed
type Gap = space | comma | fold
type Spelled = List<(Spelling, Gap)> where 1 <= it.size <= 6

// Writes a field's value as encoded words, which may end in the middle of an ID.
fn encoded_words(value: Str) -> Text {
  value.replace("\n", "").bytes
    .chunks(9)
    .map(piece => "=?utf-8?B?{codec.base64(piece)}?=")
    .join("\n ")
}

test "a field's IDs are all read, in order, however it's written" (
  spelled: Spelled,
  is_encoded: Bool,
) {
  var ids = List<Text>(), value = ""
  for at, (spelling, gap) in spelled {
    id = "m{at}.x_y=z@a.test"
    ids.push(id)
    value.add(match spelling {
      :bracketed => "<{id}>"
      :bare => id
      :unclosed => "<{id}"
    })

    value.add(match gap {
      :space => " "
      :comma => ","
      :fold => "\n\t"
    })
  }

  written: Text = if is_encoded { encoded_words(value) } else { value }
  expect parsed("{each("References", "In-Reply-To")}: {written}\n").references == ids
  expect parsed("Message-ID: {written}\n").id == ids[0]
}

test "an address that's mentioned beside an ID doesn't join conversations" {
  remark = each("; from help@shop.test on Thursday", " (help@shop.test)", ` "help@shop.test"`)
  expect parsed("In-Reply-To: <1@a>{remark}\n").references == ["1@a"]
}

test "an mbox envelope line doesn't hide the header" {
  expect parsed("From cy@a.test Thu Jan  7 09:00:00 2027\nMessage-ID: <1@a>\n").id == "1@a"
}

test "automatic replies are recognized, whoever sent them" {
  sender = each("cy@a.test", "help@shop.test")
  field = each(
    "Auto-Submitted: auto-replied",
    "auto-submitted: Auto-Replied (vacation)",
    "Auto-Submitted: auto-replied; owner-email=x",
    "Precedence: auto_reply",
    "X-Autoreply: yes",
    "X-Autorespond: Thanks",
    "Content-Type: multipart/report; report-type=delivery-status",
  )
  expect parsed("From: {sender}\n{field}\n").kind == :automatic
}

test "mail that a person may have written is a customer's" {
  field = each(
    "Auto-Submitted: no",
    "Auto-Submitted: auto-generated",
    "Precedence: bulk",
    "X-Autoreply: no",
  )
  expect parsed("From: cy@a.test\n{field}\n").kind == :customer
}

type Switch = absent | yes | no

// Returns each way to write the field, or no field at all.
fn switched(name: Str, switch: Switch) -> Text {
  value = match switch {
    :absent => return ""
    :yes => each("true", "on", "1", "01", "Office closed")
    :no => each("no", "false", "off", "0")
  }

  "{name}:{each(" {value}", "\n\t{value.upper_ascii()} (by a form)")}\n"
}

test "X-Autoreply and X-Autorespond make mail automatic just when one of them says yes" {
  (reply, respond) = (each(Switch.all), each(Switch.all))
  header = "From: cy@a.test\n{switched("X-Autoreply", reply)}{switched("X-Autorespond", respond)}"
  expect parsed(header).kind
    == if reply is :yes or respond is :yes { :automatic } else { :customer }
}

test "mail from the support address is our own, unless it's a contact form's" {
  expect parsed("From: Shop <HELP@shop.test>\n").kind == :own
  form = parsed("From: help@shop.test\nReply-To: cy@a.test\n")
  expect form.kind == :customer and form.address == "cy@a.test"
}

test "a customer is still waiting if their Reply-To is the support address" {
  reply_to = each("help@shop.test", "Shop <HELP@shop.test>, cy@a.test")
  forwarded = parsed("From: cy@a.test\nReply-To: {reply_to}\n")
  expect forwarded.kind == :customer and forwarded.address == "cy@a.test"
  expect parsed("From: help@shop.test\nReply-To: help@shop.test\n").kind == :own
}

type Reach = customer | us | nobody

table Given | written: Str            | reach: Reach {
  cy        | "cy@a.test"             | :customer
  zoe       | "zoë@b.test"            | :customer
  ours      | "Shop <HELP@shop.test>" | :us
  no_domain | "cy@"                   | :nobody
  two_dots  | "Cy <cy@a..test>"       | :nobody
  no_name   | "@a.test"               | :nobody
  two_ats   | "cy@@a.test"            | :nobody
  no_at     | "<cy.a.test>"           | :nobody
}

type Field = List<Given> where it.size <= 3

fn field(name: Str, given: [Given]) -> Text {
  "{name}: {given.map(address => address.written).join(", ")}\n"
}

test "the first address that reaches a customer is theirs, and mail is ours only if all are ours" (
  reply_to: Field,
  from: Field,
) {
  (message, all) = (parsed(field("From", from) + field("Reply-To", reply_to)), reply_to + from)
  is_ours = not all.is_empty() and all.all(given => given.reach is :us)
  expect message.kind == if is_ours { :own } else { :customer }
  if all.first_where(given => given.reach is :customer) is some(first) {
    expect message.address == first.written
  } else if not is_ours {
    expect smtp.Address.parse_international(message.address) is none
  }
}

test "a contact form's customer is waiting, however their address is mistyped" {
  typo = each("cy@", "cy", "cy at a.test", "Cy <cy@a.test")
  expect parsed("From: help@shop.test\nReply-To: {typo}\n").kind == :customer
  expect parsed("From: cy@a.test\nReply-To: {typo}\n").address == "cy@a.test"
}

test "a word before a comma and a bracketed address is part of its name" {
  expect parsed("From: cy.a.test, Shop <HELP@shop.test>\n").kind == :own
}

test "a Reply-To with no address in it leaves our own mail ours" {
  expect parsed("From: help@shop.test\nReply-To: {each("", "<>", "nobody:;")}\n").kind == :own
}

test "a key ignores flags, but not the size" {
  expect key_of_file("1.host", 10) == key_of_file("1.host:2,RS", 10)
  expect key_of_file("1.host", 10) != key_of_file("1.host", 11)
  expect key_of_file("1.host", 10) != key_of_file("2.host", 10)
}

test "any bytes make a message" (junk: List<u8>) {
  field = each("", "From: ", "References: ", "Auto-Submitted: ", "From ")
  expect parse("key", Moment.epoch(), concat([field, junk]), "help@shop.test").links()[0] == "key"
}
