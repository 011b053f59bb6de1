const summary = "Reporting-MTA: dns; mx.example.net\n"
const ann = "Final-Recipient: rfc822; ann@x.org\nAction: delayed\nStatus: 4.4.1\n"
const bob = "Final-Recipient: rfc822; bob@x.org\nAction: failed\nStatus: 5.1.1\n"

fn Report.outcomes(self) -> List<Text> {
  @recipients.map(recipient => "{recipient.address} {recipient.outcome.name}")
}

test "the summary is read" {
  text = """
    Original-Envelope-Id: QQ314159
    Reporting-MTA: dns; mx.example.net
    DSN-Gateway: dns; gate.example.net
    Received-From-MTA: dns; lists.example.org (192.0.2.7)
    Arrival-Date: Wed, 6 Jan 2027 09:00:00 +0000
    """
  expect parse(text).summary == Summary {
    reporting_mta: "mx.example.net",
    dsn_gateway: "gate.example.net",
    received_from_mta: "lists.example.org",
    original_envelope_id: "QQ314159",
    arrival_date: "Wed, 6 Jan 2027 09:00:00 +0000",
  }
}

test "each recipient gets a record, with or without a summary or a blank line after it" {
  report = parse("{each("{summary}\n", summary, "", "\n\n")}{ann}\n{bob}")
  expect report.outcomes() == ["ann@x.org delayed", "bob@x.org failed"]
  expect report.problems.is_empty()
}

test "a folded explanation stays with its recipient" {
  folded =
    "Diagnostic-Code: smtp; 451 said\n Final-Recipient: rfc822; eve@x.org\n\tAction: failed\n"
  report = parse("{summary}\n{ann}{folded}\n{bob}")
  expect report.outcomes() == ["ann@x.org delayed", "bob@x.org failed"]
  expect report.recipients[0].explanation
    == "451 said Final-Recipient: rfc822; eve@x.org Action: failed"
  expect report.recipients[1].explanation is none
}

test "fields with no address aren't given to a neighbor" {
  report = parse("Final-Recipient: rfc822; ann@x.org\n\nAction: failed\n\n{bob}")
  expect report.outcomes() == ["ann@x.org unknown", "bob@x.org failed"]
  expect report.problems == [:no_address]
}

test "a report with no recipient is a problem" {
  expect parse(each("", summary)).problems == [:no_recipients]
}

test "a report ends where another part or message begins" {
  sign = each("--b:1", "Content-Type: message/rfc822", "From: eve@x.org", "received: by x.org")
  report = parse("{summary}\n{ann}{each("", "\n")}{sign}\n\n{summary}\n{bob}")
  expect report.outcomes() == ["ann@x.org delayed"]
  expect report.recipients[0].warnings == [:may_be_incomplete]
  expect report.problems == [:runs_on]
}

test "half a line isn't read" {
  report = parse("{bob}\nAction: failed\nFinal-Recipient: rfc822; ann@x.o", is_cut_short: true)
  expect report.outcomes() == ["bob@x.org failed"]
  expect report.problems == [:no_address, :cut_short]
}

test "an explanation whose lines aren't indented comes out whole, with a warning" {
  lines = "550-5.1.1 No such user. See\nhttps://x.org/help\n550 5.1.1 <bob@x.org>: rejected"
  report = parse("{bob}Diagnostic-Code: smtp; {lines}\n\n{ann}")
  expect report.outcomes() == ["bob@x.org failed", "ann@x.org delayed"]
  expect report.recipients[0].explanation == lines.replace("\n", " ")
  expect report.recipients[0].warnings == [:unindented_line]
}

test "text after an empty line belongs to nobody" {
  report = parse("{bob}Diagnostic-Code: smtp; 550 no\n\n such user\n{ann}")
  expect report.recipients.map(recipient => recipient.explanation else "none") == ["550 no", "none"]
  expect report.problems == [:stray_text]
}

test "recipients with no blank line between them are separated" {
  report = parse("{summary}{ann}{each("", " \n")}Original-Recipient: rfc822; b@x.org\n{bob}")
  expect report.outcomes() == ["ann@x.org delayed", "bob@x.org failed"]
  expect report.recipients.map(recipient => recipient.original_address else "") == ["", "b@x.org"]
  expect report.recipients.all(recipient => recipient.warnings == [:run_together])
}

test "if it isn't clear whose a field is, nobody gets it" {
  to_ann = "Final-Recipient: rfc822; ann@x.org\n"
  to_bob = "Final-Recipient: rfc822; bob@x.org\n"
  report = parse(
    each(
      "Action: delayed\n{to_ann}Action: failed\n{to_bob}",
      "{to_ann}Action: failed\n{to_bob}",
      "{to_ann}{bob}",
    )
  )
  expect report.outcomes() == ["ann@x.org unknown", "bob@x.org unknown"]
  expect report.recipients.all(recipient => recipient.status is none)
}

// How a server writes one recipient.
data Entry { is_delayed: Bool, rotation: u8, is_folded: Bool, has_blank_line: Bool }

// Each value has the recipient's number in it, so that a field that strays is noticed.
fn Entry.text(self, number: Int) -> Text {
  gap = if @is_folded { "\n\t" } else { " " }
  lines: List<Text> = [
    "Final-Recipient: rfc822;{gap}{number}@x.org\n",
    "Action:{gap}{if @is_delayed { "delayed" } else { "failed" }}\n",
    "Status:{gap}5.1.{number % 1000}\n",
    "Diagnostic-Code: smtp; no{gap}Action: failed{gap}{number}\n",
  ]
  first = Int(@rotation) % lines.size
  lines[first..].join("") + lines[..first].join("") + if @has_blank_line { "\n" } else { "" }
}

test "each recipient gets their own fields, or none if the report is unclear" (
  entries: List<Entry>,
) {
  var text = "{summary}\n"
  for number, entry in entries { text.add(entry.text(number)) }

  is_clear =
    entries.all(entry => entry.has_blank_line) or entries.all(entry => entry.rotation % 4 == 0)
  found = parse(text).recipients
  expect found.size == entries.size
  for number, recipient in found {
    expect recipient.address == "{number}@x.org"
    if not is_clear and recipient.outcome == :unknown {
      expect recipient.status is none and recipient.explanation is none
    } else {
      expect recipient.outcome == if entries[number].is_delayed { :delayed } else { :failed }
      expect recipient.status == "5.1.{number % 1000}"
      expect recipient.explanation == "no Action: failed {number}"
    }
  }
}
