fn recipient_in(text: Str) -> Recipient? { from_fields(fields.blocks(text.lines())[0]) }

// The record of a failed recipient, with these values for their two addresses.
fn with_addresses(final: Str, original: Str) -> Recipient {
  text = "Final-Recipient: {final}\nOriginal-Recipient: {original}\nAction: failed\nStatus: 5.1.1"
  recipient_in(text) else panic("the recipient has an address")
}

test "every field is read" {
  text = """
    Original-Recipient: rfc822;Ann@example.org
    Final-Recipient: RFC822; ann@example.com
    Action: delayed
    Status: 4.2.2 (mailbox full)
    Remote-MTA: dns; mx.example.com (192.0.2.1)
    Diagnostic-Code: smtp; 452 4.2.2 Mailbox full (over quota);
      try later
    Last-Attempt-Date: Wed, 6 Jan 2027 10:00:00 +0000
    Final-Log-ID: 4F2A
    Will-Retry-Until: Fri, 8 Jan 2027 10:00:00 +0000
    X-Extension: ignored
    """
  expect recipient_in(text) == Recipient {
    address: "ann@example.com",
    address_type: "rfc822",
    original_address: "Ann@example.org",
    outcome: :delayed,
    status: "4.2.2",
    status_class: :temporary,
    explanation: "452 4.2.2 Mailbox full (over quota); try later",
    explanation_type: "smtp",
    remote_mta: "mx.example.com",
    last_attempt_date: "Wed, 6 Jan 2027 10:00:00 +0000",
    will_retry_until: "Fri, 8 Jan 2027 10:00:00 +0000",
    final_log_id: "4F2A",
    warnings: [],
  }
}

test "an Internet address loses its brackets and comments, and keeps its case" {
  written = each(
    "rfc822; <Ann@x.org>",
    "rfc822;\n Ann@x.org (Ann; home)",
    "Ann@x.org",
    "<Ann@x.org>",
    "utf-8; <Ann@x.org>",
  )
  expect recipient_in("Final-Recipient: {written}")?.address == "Ann@x.org"
}

test "an address comes out usable when it's folded, or its type is unusual" {
  written = each("rfc822; ann@\n x.org", "rfc822 (a; b); ann@x.org", "rfc/822; ann@x.org")
  expect recipient_in("Final-Recipient: {written}")?.address == "ann@x.org"
}

// What RFC 822 allows between any two tokens.
table Filler | text: Str {
  space      | " "
  fold       | "\n\t"
  comment    | "(home)"
  tricky     | `(a; (b@c. ") \); d)`
}

// Writes the tokens, with each filler ahead of the token that it picks.
fn spaced_out(tokens: [Str], fillers: [(u8, Filler)]) -> Text {
  var pieces = tokens.map(token => copy token)
  for (at, filler) in fillers { pieces[Int(at) % tokens.size].insert(0, filler.text) }
  pieces.join("")
}

test "folds and comments between an address's tokens don't change it" (
  fillers: List<(u8, Filler)>,
) {
  first_word = each("ann", `"ann . (a); \" @ b"`)
  (open, close) = each(("", ""), ("<", ">"))
  tokens = ["rfc822", ";", open, first_word, ".", "lee", "@", "x", ".", "org", close, ""]
  written = spaced_out(tokens, fillers)
  recipient = recipient_in("Final-Recipient:{written}\nOriginal-Recipient:{written}")
  expect recipient?.address == "{first_word}.lee@x.org"
  expect recipient?.original_address == "{first_word}.lee@x.org"
  expect recipient?.address_type == "rfc822"
}

test "a type may have any of an atom's characters, and any folds and comments around it" (
  fillers: List<(u8, Filler)>,
) {
  type_name = "x-a{each("!#$%&'*+-/=?^_`\{|}~".char_list())}b"
  start = spaced_out([type_name[..], ";"], fillers)
  recipient = recipient_in(
    "Final-Recipient:{start} ann\nRemote-MTA:{start} mx\nDiagnostic-Code:{start} no; (a)"
  )
  expect recipient?.address == "ann" and recipient?.address_type == type_name
  expect recipient?.remote_mta == "mx"
  expect recipient?.explanation == "no; (a)" and recipient?.explanation_type == type_name
}

test "text that isn't one address keeps its spaces" {
  written = each("ann lee@x.org", "J. Lee <ann>", "|/bin/deliver .forward -v")
  expect recipient_in("Final-Recipient: rfc822; {written}")?.address == written
}

test "a name and a source route are dropped from an Internet address" {
  (written, address) = each(
    ("rfc822; Bob Lee <bob@x.org>", "bob@x.org"),
    (`rfc822; "Lee, <Bob> @ home" <Bob@list.org> (work)`, "Bob@list.org"),
    ("rfc822; <@relay.org:cy@x.org>", "cy@x.org"),
    ("rfc822; @a.org,@b.org:di@x.org", "di@x.org"),
    ("Ed\n <@relay.org:ed@x.org>", "ed@x.org"),
    (`rfc822; <"fay: a@b"@x.org>`, `"fay: a@b"@x.org`),
  )
  recipient = with_addresses(written, written)
  expect recipient.address == address and recipient.original_address == address
  expect recipient.warnings.is_empty()
}

test "an Internet address that isn't plain is kept, with a warning" {
  (written, address) = each(
    ("bob@x.org <ann@x.org>", "bob@x.org <ann@x.org>"),
    ("|/usr/bin/procmail", "|/usr/bin/procmail"),
    ("Di Wu <di>", "Di Wu <di>"),
    ("<ed@x.org, fay@x.org>", "ed@x.org, fay@x.org"),
  )
  as_final = with_addresses("rfc822; {written}", "di@x.org")
  as_original = with_addresses("di@x.org", "rfc822; {written}")
  expect as_final.address == address and as_original.original_address == address
  expect [as_final, as_original].all(recipient => {
    recipient.outcome == :failed and recipient.warnings == [:unclear_address]
  })
}

test "the warning about an address comes once, ahead of the others" {
  text =
    "Final-Recipient: rfc822; |/usr/bin/procmail\nOriginal-Recipient: rfc822; cy\nAction: failed"
  expect recipient_in(text)?.warnings == [:unclear_address, :unclear_status]
  expect recipient_in("Original-Recipient: cy")?.warnings
    == [:unclear_address, :no_final_recipient, :unclear_action, :unclear_status]
}

// What may stand around an address, with a | between its tokens.
table Wrapping   | start: Str                           | end: Str {
  bare           | ""                                   | ""
  brackets       | "<"                                  | ">"
  name           | "Lee, Bob J.|<"                      | ">"
  quoted_name    | `"Zoë \" <eve@x.org>"|<`             | ">"
  damaged_name   | "Zo\u{fffd}|<"                       | ">"
  route          | "@|a|.|org|:"                        | ""
  long_route     | "<|@|a.org|,|@|[IPv6:::1]|,|,|@|b|:" | ">"
  name_and_route | "Bob|<|@a.org|:"                     | ">"
}

fn Wrapping.around(self, address: Str) -> Text { "{@start}|{address}|{@end}" }

test "an address comes out plain, whatever name, route, folds and comments are around it" (
  wrapping: Wrapping,
  fillers: List<(u8, Filler)>,
) {
  address = each("Bob|.|lee+1|@|x|.|org", "zoë|@|[IPv6:::1]", `"@a: <b>, \" é"|@|x.org`)
  written =
    each("", "rfc822;", "UTF-8;") + spaced_out(wrapping.around(address).split('|').list(), fillers)
  recipient = with_addresses(written, written)
  expect recipient.address == address.replace("|", "")
  expect recipient.original_address == recipient.address
  expect recipient.warnings.is_empty()
}

test "what isn't one address is never repaired, and has a warning if its type is the Internet's" {
  flawed = each(
    "bob",
    "bob@",
    "@x.org",
    "a@b@x.org",
    `"bob@x.org"`,
    `bob@"x.org`,
    "a b@x.org",
    "a\tb@x.org",
    "a,b@x.org",
    "a<b@x.org",
    "a>b@x.org",
    "\"\u{fffd}\"@x.org",
    "a@x.org,b@x.org",
    "a@x.org:b@x.org",
    "@:b@x.org",
    "@a.org,a@x.org:b@x.org",
    "a@x.org<b@x.org>",
    "<a><b@x.org>x",
    "a><b@x.org>",
  )
  wrapping = each(Wrapping.all)
  written = wrapping.around(flawed).replace("|", "")
  kept = written.strip_prefix("<")?.strip_suffix(">") else written
  recipient = with_addresses(written, written)
  expect recipient.address == kept and recipient.original_address == kept
  expect recipient.outcome == :failed and recipient.warnings == [:unclear_address]

  other = with_addresses("x400; {written}", "x-local; {written}")
  expect other.address == written and other.original_address == written
  expect other.warnings.is_empty()
}

test "a recipient who's folded into an address isn't taken for that address" {
  written = "rfc822; bob\n Action: delayed\n Final-Recipient: rfc822; <ann@x.org>"
  recipient = with_addresses(written, "bob@x.org")
  expect recipient.address == written.replace("\n", "").trim_prefix("rfc822; ")
  expect recipient.warnings == [:unclear_address]
}

test "another type of address is left alone" {
  expect recipient_in("Final-Recipient: x400; /S=Lee(a)/")?.address == "/S=Lee(a)/"
}

test "there's no record without an address" {
  expect recipient_in("Final-Recipient: {each("", "rfc822;", "rfc822; <>")}\nAction: failed")
    is none
}

test "flaws are listed as warnings" {
  recipient = recipient_in("Original-Recipient: rfc822; ann@x.org\nStatus: 550\nStatus: 5.1.1")
  expect recipient?.address == "ann@x.org"
  expect recipient?.warnings
    == [:no_final_recipient, :unclear_action, :unclear_status, :repeated_field]
}
