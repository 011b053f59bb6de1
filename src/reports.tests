const summary = "Reporting-MTA: dns; mx.example.net\n"
const ann = "Final-Recipient: rfc822; ann@x.org\nAction: delayed\nStatus: 4.4.1\n"
const bob = "Final-Recipient: rfc822; bob@x.org\nAction: failed\nStatus: 5.1.1\n"

fn Report.outcomes(self) -> List<Text> {
  @recipients.map(recipient => "{recipient.address} {recipient.outcome.name}")
}

test "the summary is read" {
  text = """
    Original-Envelope-Id: QQ314159
    Reporting-MTA: dns; mx.example.net
    DSN-Gateway: dns; gate.example.net
    Received-From-MTA: dns; lists.example.org (192.0.2.7)
    Arrival-Date: Wed, 6 Jan 2027 09:00:00 +0000
    """
  expect parse(text).summary == Summary {
    reporting_mta: "mx.example.net",
    dsn_gateway: "gate.example.net",
    received_from_mta: "lists.example.org",
    original_envelope_id: "QQ314159",
    arrival_date: "Wed, 6 Jan 2027 09:00:00 +0000",
  }
}

test "each recipient gets a record, with or without a summary or a blank line after it" {
  report = parse("{each("{summary}\n", summary, "", "\n\n")}{ann}\n{bob}")
  expect report.outcomes() == ["ann@x.org delayed", "bob@x.org failed"]
  expect report.problems.is_empty()
}

test "a folded explanation stays with its recipient" {
  folded =
    "Diagnostic-Code: smtp; 451 said\n Final-Recipient: rfc822; eve@x.org\n\tAction: failed\n"
  report = parse("{summary}\n{ann}{folded}\n{bob}")
  expect report.outcomes() == ["ann@x.org delayed", "bob@x.org failed"]
  expect report.recipients[0].explanation
    == "451 said Final-Recipient: rfc822; eve@x.org Action: failed"
  expect report.recipients[1].explanation is none
}

test "fields with no address aren't given to a neighbor" {
  report = parse("Final-Recipient: rfc822; ann@x.org\n\nAction: failed\n\n{bob}")
  expect report.outcomes() == ["ann@x.org unknown", "bob@x.org failed"]
  expect report.problems == [:no_address]
}

test "a report with no recipient is a problem" {
  expect parse(each("", summary)).problems == [:no_recipients]
}

test "a report ends where another part or message begins" {
  sign = each("--b:1", "Content-Type: message/rfc822", "From: eve@x.org", "received: by x.org")
  report = parse("{summary}\n{ann}{each("", "\n")}{sign}\n\n{summary}\n{bob}")
  expect report.outcomes() == ["ann@x.org delayed"]
  expect report.recipients[0].warnings == [:may_be_incomplete]
  expect report.problems == [:runs_on]
}

test "half a line isn't read" {
  report = parse("{bob}\nAction: failed\nFinal-Recipient: rfc822; ann@x.o", is_cut_short: true)
  expect report.outcomes() == ["bob@x.org failed"]
  expect report.problems == [:no_address, :cut_short]
}

test "an explanation whose lines aren't indented comes out whole, with a warning" {
  lines = "550-5.1.1 No such user. See\nhttps://x.org/help\n550 5.1.1 <bob@x.org>: rejected"
  report = parse("{bob}Diagnostic-Code: smtp; {lines}\n\n{ann}")
  expect report.outcomes() == ["bob@x.org failed", "ann@x.org delayed"]
  expect report.recipients[0].explanation == lines.replace("\n", " ")
  expect report.recipients[0].warnings == [:unindented_line]
}

test "text after an empty line belongs to nobody" {
  report = parse("{bob}Diagnostic-Code: smtp; 550 no\n\n such user\n{ann}")
  expect report.recipients.map(recipient => recipient.explanation else "none") == ["550 no", "none"]
  expect report.problems == [:stray_text]
}
