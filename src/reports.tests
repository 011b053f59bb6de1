import ./entries { Entry, Name, Shape, records_of, text_of }
import ./jumbles { Line, accounts_for, jumbled }

const summary = "Reporting-MTA: dns; mx.example.net\n"
const ann = "Final-Recipient: rfc822; ann@x.org\nAction: delayed\nStatus: 4.4.1\n"
const bob = "Final-Recipient: rfc822; bob@x.org\nAction: failed\nStatus: 5.1.1\n"

fn Report.outcomes(self) -> List<Text> {
  @recipients.map(recipient => "{recipient.address} {recipient.outcome.name}")
}

test "the summary is read" {
  text = """
    Original-Envelope-Id: QQ314159
    Reporting-MTA: dns; mx.example.net
    DSN-Gateway: dns; gate.example.net
    Received-From-MTA: dns; lists.example.org (192.0.2.7)
    Arrival-Date: Wed, 6 Jan 2027 09:00:00 +0000
    """
  expect parse(text).summary == Summary {
    reporting_mta: "mx.example.net",
    dsn_gateway: "gate.example.net",
    received_from_mta: "lists.example.org",
    original_envelope_id: "QQ314159",
    arrival_date: "Wed, 6 Jan 2027 09:00:00 +0000",
  }
}

test "each recipient gets a record, with or without a summary or a blank line after it" {
  report = parse("{each("{summary}\n", summary, "", "\n\n")}{ann}\n{bob}")
  expect report.outcomes() == ["ann@x.org delayed", "bob@x.org failed"]
  expect report.problems.is_empty()
}

test "a folded explanation stays with its recipient" {
  folded =
    "Diagnostic-Code: smtp; 451 said\n Final-Recipient: rfc822; eve@x.org\n\tAction: failed\n"
  report = parse("{summary}\n{ann}{folded}\n{bob}")
  expect report.outcomes() == ["ann@x.org delayed", "bob@x.org failed"]
  expect report.recipients[0].explanation
    == "451 said Final-Recipient: rfc822; eve@x.org Action: failed"
  expect report.recipients[1].explanation is none
  expect report.problems.is_empty()
}

test "an address that only resembles a field's name isn't a hidden recipient" {
  report = parse("Final-Recipient: rfc822; final-recipient@x.org\nX-Note: see: final-recipient\n")
  expect report.problems.is_empty()
}

test "fields with no address aren't given to a neighbor" {
  report = parse("Final-Recipient: rfc822; ann@x.org\n\nAction: failed\n\n{bob}")
  expect report.outcomes() == ["ann@x.org unknown", "bob@x.org failed"]
  expect report.problems == [:no_address]
}

test "a report with no recipient is a problem" {
  expect parse(each("", summary)).problems == [:no_recipients]
}

test "a report ends where another part or message begins" {
  sign = each("--b:1", "Content-Type: message/rfc822", "From: eve@x.org", "received: by x.org")
  report = parse("{summary}\n{ann}{each("", "\n")}{sign}\n\n{summary}\n{bob}")
  expect report.outcomes() == ["ann@x.org delayed"]
  expect report.recipients[0].warnings == [:may_be_incomplete]
  expect report.problems == [:runs_on]
}

test "half a line isn't read" {
  report = parse("{bob}\nAction: failed\nFinal-Recipient: rfc822; ann@x.o", is_cut_short: true)
  expect report.outcomes() == ["bob@x.org failed"]
  expect report.problems == [:no_address, :cut_short]
}

test "an explanation whose lines aren't indented comes out whole, with a warning" {
  lines = "550-5.1.1 No such user. See\nhttps://x.org/help\n550 5.1.1 <bob@x.org>: rejected"
    + "\nmail/bob: missing\nx-ray@x.org: away"
  report = parse("{bob}Diagnostic-Code: smtp; {lines}\n\n{ann}")
  expect report.outcomes() == ["bob@x.org failed", "ann@x.org delayed"]
  expect report.recipients[0].explanation == lines.replace("\n", " ")
  expect report.recipients[0].warnings == [:unindented_line]
}

test "an explanation goes on through lines that look like unknown fields" {
  lines = "550 rejected\nReason: Mailbox disabled\nsee the help\nTicket:42"
  report = parse("{bob}Diagnostic-Code: smtp; {lines}\nRemote-MTA: dns; in.x.org\n\n{ann}")
  expect report.outcomes() == ["bob@x.org failed", "ann@x.org delayed"]
  expect report.recipients[0].explanation
    == "550 rejected Reason: Mailbox disabled see the help Ticket:42"
  expect report.recipients[0].remote_mta == "in.x.org"
  expect report.recipients.map(recipient => recipient.warnings) == [[:unindented_line], []]
  expect report.problems.is_empty()
}

test "an unknown field is ignored after any field but an explanation" {
  text = "{bob}Diagnostic-Code: smtp; 550 no such\n user\nx-display-name: Bob\nReason: ignored\n\n"
    + "{bob}Diagnostic-Code: smtp; 550 unknown\nLocalized-Diagnostic: de; unbekannt\n\n"
    + "{ann}Reason: busy\n"
  report = parse(text)
  expect report.recipients.map(recipient => recipient.explanation else "none")
    == ["550 no such user", "550 unknown", "none"]
  expect report.recipients.all(recipient => recipient.warnings.is_empty())
  expect report.problems.is_empty()
}

// The lines that a server may say, whatever they look like.
table Remark     | text: Str {
  prose          | "see the help"
  labeled        | "Reason: Mailbox  disabled"
  tight          | "Ticket:42"
  spaced         | "NOTE : a; b"
  label_only     | "Details:"
  link           | "https://x.org/help"
  like_known     | "Status-Code: 5.1.1"
  like_extension | "Xref: 7"
  address        | "x-ray@x.org: away"
  folded         | "\tAction: delayed"
}

const explanation_ends: List<Text> = [
  "Original-Envelope-Id", "Reporting-MTA", "DSN-Gateway", "Received-From-MTA", "Arrival-Date",
  "Original-Recipient", "Final-Recipient", "Action", "Status", "Remote-MTA", "Diagnostic-Code",
  "Last-Attempt-Date", "Final-Log-ID", "Will-Retry-Until", "Localized-Diagnostic", "X-Queue/Id",
  "Content-Type", "From", "Received",
]

// Reads a lone recipient's explanation, which these lines follow.
fn explained(said: [Remark], after: Str) -> Recipient {
  lines = said.map(remark => "{remark.text}\n").join("")
  address = if after.lower_ascii().starts_with("final-") { "Original" } else { "Final" }
  parse("{address}-Recipient: bob@x.org\nDIAGNOSTIC-code: smtp; 550\n{lines}{after}").recipients[0]
}

test "an explanation has all that the server said, and nothing after its end" (said: List<Remark>) {
  whole = "550" + said.map(remark => " {remark.text.trim()}").join("")
  recipient = explained(said, each("", "\nReason: after\n", "--b\nReason: after\n"))
  expect recipient.explanation == whole
  expect recipient.warnings.has(:unindented_line) == said.any(remark => remark != :folded)

  for name in explanation_ends {
    for written in [name, name.upper_ascii(), name.lower_ascii()] {
      expect explained(said, "{written}: a\nReason: after\n").explanation == whole
    }
  }
}

test "an extension field with a slash in its name isn't joined to the field above" {
  report = parse(ann.replace("Action", "X-Queue/Id: 1\nAction"))
  expect report.outcomes() == ["ann@x.org delayed"]
}

test "an extension field changes nothing, wherever it is and whatever it's called" (
  entry: Entry,
  position: u8,
  pick: u8,
) {
  characters = "!#$%&'*+-/=?^_`\{|}~09az".char_list()
  name = "{each("X-", "x-")}{characters[Int(pick) % characters.size]}"
  var lines = Entry { ..entry, is_folded: false }.text(0).lines().map(line => copy line)
  lines.insert(Int(position) % (lines.size + 1), name + each(": 1", ":", "://a", ":\n\tAction: a"))

  report = parse(lines.join("\n"))
  expect report.recipients == records_of([entry])
  expect report.problems.is_empty()
}

test "text after an empty line belongs to nobody" {
  report = parse("{bob}Diagnostic-Code: smtp; 550 no\n\n such user\n{ann}")
  expect report.recipients.map(recipient => recipient.explanation else "none") == ["550 no", "none"]
  expect report.problems == [:stray_text]
}

test "recipients with no blank line between them are separated" {
  with_original = bob.replace("Action", "Original-Recipient: rfc822; b@x.org\nAction")
  report = parse("{summary}{ann}{each("", " \n")}{with_original}")
  expect report.outcomes() == ["ann@x.org delayed", "bob@x.org failed"]
  expect report.recipients.map(recipient => recipient.original_address else "") == ["", "b@x.org"]
  expect report.recipients.all(recipient => recipient.warnings == [:run_together])
}

test "a delayed recipient's last address isn't given to the failed one below" {
  original = "Original-Recipient: rfc822; ann@list.org\n"
  report = parse("{summary}\n{ann}{original}{bob}")
  expect report.outcomes() == ["ann@x.org unknown", "bob@x.org unknown"]
  expect report.recipients.all(recipient => {
    recipient.original_address is none
      and recipient.status is none
      and recipient.warnings == [:unclear_action, :unclear_status, :run_together]
  })

  expect report.problems == [:unclear_original]
}

test "a delayed recipient's trailing Final-Recipient isn't reported as failed" {
  text = """
    Original-Recipient: rfc822; ann@list.org
    Action: delayed
    Status: 4.4.1
    Final-Recipient: rfc822; ann@x.org
    Original-Recipient: rfc822; bob@list.org
    Action: failed
    Status: 5.1.1
    """
  report = parse("{summary}\n{text}")
  expect report.outcomes() == ["ann@x.org unknown"]
  expect report.recipients[0].original_address is none
  expect report.problems == [:unclear_original]
}

test "recipients are separated if each begins with a kind of address that the one above has" {
  text = "Original-Recipient: rfc822; ann@list.org\n{ann}"
    + "Original-Recipient: rfc822; bob@list.org\n{bob}"
    + ann.replace("ann", "cy")
    + bob.replace("bob@x.org", "di@x.org\nOriginal-Recipient: rfc822; di@list.org")
  report = parse("{summary}\n{text}")
  expect report.outcomes()
    == ["ann@x.org delayed", "bob@x.org failed", "cy@x.org delayed", "di@x.org failed"]
  expect report.recipients.map(recipient => recipient.original_address else "")
    == ["ann@list.org", "bob@list.org", "", "di@list.org"]
  expect report.recipients.all(recipient => recipient.warnings == [:run_together])
  expect report.problems.is_empty()
}

test "if it isn't clear whose a field is, nobody gets it" {
  to_ann = "Final-Recipient: rfc822; ann@x.org\n"
  to_bob = "Final-Recipient: rfc822; bob@x.org\n"
  report = parse(
    each(
      "Action: delayed\n{to_ann}Action: failed\n{to_bob}",
      "{to_ann}Action: failed\n{to_bob}",
      "{to_ann}{bob}",
    )
  )
  expect report.outcomes() == ["ann@x.org unknown", "bob@x.org unknown"]
  expect report.recipients.all(recipient => recipient.status is none)
}

test "each recipient gets their own fields, whichever they have and in any order" (
  listed: List<Entry>,
) {
  report = parse("{summary}\n{text_of(listed, between: "\n")}")
  expect report.recipients == records_of(listed)
  expect report.problems.is_empty() == not listed.is_empty()
}

fn run_together(recipient: Recipient) -> Recipient {
  Recipient { ..recipient, warnings: recipient.warnings + [:run_together] }
}

test "recipients who run together are separated if each begins with an address that's theirs" (
  first: Entry,
  others: List<Entry>,
) {
  // The first is listed twice, so that there are always several.
  listed = ([first, first] + others).map(entry => entry.with_addresses_first())
  report = parse(text_of(listed, between: ""))
  numbers = List.filled_by(listed.size, at => at)
  if numbers[1..].all(at => listed[at - 1].names().has(listed[at].names()[0])) {
    expect report.recipients == records_of(listed).map(record => run_together(record))
    expect report.problems.is_empty()
  } else {
    with_final = numbers.filter(at => listed[at].names().has(:final_recipient))
    expect report.recipients == with_final.map(at => listed[at].address_only_record(at))
    expect report.problems == [:unclear_original]
  }
}

// They all have the same fields here. Otherwise a status or a date between two recipients could be
// either's, and no program could tell.
test "each recipient gets their own fields, or none if the report is unclear" (
  shape: Shape,
  drawn: List<(Entry, Bool)>,
) {
  is_address_first = each(false, true)
  var text = "{summary}\n", listed = List<Entry>()
  for number, (any_entry, has_blank_line) in drawn {
    shaped = Entry { ..any_entry, shape }
    entry = if is_address_first { shaped.with_addresses_first() } else { shaped }
    text.add(entry.text(number) + if has_blank_line { "\n" } else { "" })
    listed.push(entry)
  }

  found = parse(text).recipients
  expect found.size == listed.size
  for number, recipient in found {
    whole = listed[number].record(number)
    is_alone =
      (number == 0 or drawn[number - 1].1) and (number == drawn.size - 1 or drawn[number].1)
    if is_alone {
      expect recipient == whole
    } else if is_address_first or recipient != listed[number].address_only_record(number) {
      expect recipient == run_together(whole)
    }
  }
}

// Whether every record has just one person's addresses, and either that person's outcome or none.
fn keeps_people_apart(listed: [Entry]) -> Bool {
  people = records_of(listed)
  parse(text_of(listed, between: "")).recipients.all(record => {
    people.any(person => {
      record.address == person.address
        and (record.original_address is none or record.original_address == person.original_address)
        and (record.outcome == :unknown or record.outcome == person.outcome)
    })
  })
}

// Every way to have an action and one or both addresses, in any order.
fn any_arrangement(action: entries.Action) -> Entry {
  first: Name = each(:original_recipient, :final_recipient, :action)
  rest = [Name.original_recipient, :final_recipient, :action].filter(name => name != first)
  Entry {
    shape: Shape { addresses: each(entries.Addresses.all), left_out: Name.all },
    action,
    moved_to_end: each(rest, rest.reversed()),
    is_folded: false,
    is_upper_case: false,
  }
}

test "a delayed and a failed neighbor keep their addresses, however they're arranged" {
  pair = [any_arrangement(:delayed), any_arrangement(:failed)]
  expect keeps_people_apart(pair) and keeps_people_apart(pair.reversed())
}

test "recipients who run together never get a neighbor's address or action" (listed: List<Entry>) {
  expect keeps_people_apart(listed)
}

test "two recipients who have only an Original-Recipient aren't merged" {
  report = parse("{ann}{bob}".replace("Final", "Original"))
  expect report.outcomes() == ["ann@x.org delayed", "bob@x.org failed"]
}

test "a later sign of delay keeps a lone recipient from being failed" {
  sign = each("Action: delayed\n", "Will-Retry-Until: Friday\n", "Will-Retry-Until:\n")
  expect parse(each(bob + sign, sign + bob)).outcomes() == ["bob@x.org unknown"]
}

test "two addresses that each have an action aren't taken for one recipient's" {
  original = "Original-Recipient: rfc822; ann@x.org\nAction: {each("failed", "delayed")}\n"
  report = parse(each("{original}Status: 5.2.2\n{bob}", bob + original))
  expect report.outcomes() == ["bob@x.org unknown"]
  expect report.recipients[0].original_address is none and report.recipients[0].status is none
  expect report.problems == [:unclear_original]
}

test "a lone recipient with both addresses may repeat their action" {
  report = parse("Original-Recipient: rfc822; b@x.org\n{bob}Action: failed\n")
  expect report.outcomes() == ["bob@x.org failed"]
  expect report.recipients[0].warnings == [:repeated_field]
  expect report.problems.is_empty()
}

test "an Original-Recipient who may be someone else isn't skipped in silence" {
  report = parse("Action: failed\nOriginal-Recipient: rfc822; eve@x.org\n{ann}{bob}")
  expect report.outcomes() == ["ann@x.org unknown", "bob@x.org unknown"]
  expect report.problems == [:unclear_original]
}

test "however a report's lines are jumbled, an address is in one record or there's a problem" (
  lines: List<Line>,
) {
  report = parse(jumbled(lines))
  expect accounts_for(report, lines)
}

test "the last recipient of a report that's cut short has a warning" {
  report = parse("{ann}\n{bob}", is_cut_short: true)
  expect report.recipients.map(recipient => recipient.warnings) == [[], [:may_be_incomplete]]
}
