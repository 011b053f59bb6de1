import codec
import server/scenarios { CommandResult, run_command }
import ./bounces { read }
import ./entries { Entry, records_of, text_of }
import ./jumbles { Line, accounts_for, jumbled }
import ./main { with_files }
import ./readings { addresses_in, addresses_of }
import ./reports
import ./runs { dead, dead_record }
import ./samples { bounce, note, report, report_type, with_either_ending, with_encoded_report }

// A bounce with this text straight after its report's Content-Type.
fn with_report_text(text: Str, is_cut_short: Bool = false) -> Text {
  whole = bounce("b", [note, report_type + text])
  if is_cut_short { whole.trim_suffix("\n--b--\n") } else { whole }
}

// ## Transfer encodings

test "a report's transfer encoding is undone" {
  plain = "Final-Recipient: utf-8; zoë@x.org\n"
  mail = each(
    with_encoded_report("8bit", plain),
    with_encoded_report("base64", codec.base64(plain)),
    with_encoded_report("quoted-printable", "Final-Recipient: utf-8; zo=C3=AB@=\nx.org\n"),
  )
  expect read(mail).recipients[0].address == "zoë@x.org"
}

test "a report that can't be decoded is refused" {
  expect read(with_encoded_report(each("base64", "x-zip"), "RmluY!")) fails :bad_encoding
}

test "a report that can't be decoded is named, and those around it are read" with scenarios {
  zoe = dead("zoë").replace("rfc822", "utf-8")
  files: [(Str, Text)] = [
    ("a", with_encoded_report("base64", codec.base64(zoe))),
    ("zip", with_encoded_report("x-zip", dead("bob"))),
    ("c", with_encoded_report("quoted-printable", zoe.replace("ë@", "=C3=AB@=\n"))),
  ]

  with_files(files, () => {
    expect run_command("a zip c") == CommandResult {
      exit_code: 1,
      stdout: (dead_record("a", "zoë") + dead_record("c", "zoë")).replace("rfc822", "utf-8"),
      stderr: "dsn: zip: the report's transfer encoding is unknown or damaged\n",
    }
  })
}

test "quoted-printable is undone in the part's header" {
  text = "Content-Transfer-Encoding: quoted-printable\nFinal-Recipient: utf-8; zo=C3=AB@=\nx.org\n"
  expect addresses_in(with_report_text(text + each("", "Action: failed\n\n"))) == ["zoë@x.org"]
}

test "generated recipients come through a whole bounce, in any encoding" (
  first: Entry,
  others: List<Entry>,
) {
  listed = [first] + others
  text = "Reporting-MTA: dns; mx.example.net\n\n{text_of(listed, between: "\n")}"
  mail = each(
    with_report_text(text),
    with_report_text("\n{text}"),
    with_encoded_report("base64", codec.base64(text)),
    with_encoded_report("quoted-printable", text.replace("@", "=40=\n")),
  )
  found = read(with_either_ending(mail))
  expect found.recipients == records_of(listed)
  expect found.problems.is_empty()
}

// ## A report that begins in its part's header

test "a report is read when no blank line follows its part's header" {
  part =
    report("outer").replace("status\n\n", "status\n").replace("net\n\n", each("net\n\n", "net\n"))
  found = read(bounce("b", [note, part]))
  expect found.summary.reporting_mta == "mx.example.net"
  expect addresses_of(found) == ["outer"]
  expect found.problems.is_empty()
}

test "any of RFC 3464's fields shows that the report begins in the part's header" {
  name = each(
    "Reporting-MTA",
    "DSN-Gateway",
    "Received-From-MTA",
    "Original-Envelope-Id",
    "Arrival-Date",
    "Original-Recipient",
    "Final-Recipient",
    "Action",
    "Status",
    "Remote-MTA",
    "Diagnostic-Code",
    "Last-Attempt-Date",
    "Final-Log-ID",
    "Will-Retry-Until",
  )
  text = "{name}: x\n\nFinal-Recipient: rfc822; bob\n"
  expect read(with_report_text(text)) == reports.parse(text)
}

test "an address is in one record or there's a problem, even if it's in the part's header" (
  lines: List<Line>,
) {
  mail = with_either_ending(with_report_text(jumbled(lines)))
  expect accounts_for(read(mail), lines)
}

test "the blank line after the part's header makes no difference" (
  rest: List<Line>,
  is_cut_short: Bool,
) {
  first: Line = each(:final, :original, :failed, :retry, :explanation, :summary)
  text = jumbled([first] + rest) + each("", "Status: 5.1.1")
  expect read(with_report_text(text, is_cut_short))
    == read(with_report_text("\n{text}", is_cut_short))
}

test "a recipient in the part's header isn't lost, whichever address they have" {
  name = each("Final-Recipient", "Original-Recipient")
  text = "{name}: rfc822; ann\nAction: failed\n\nFinal-Recipient: rfc822; bob\n"
  expect addresses_in(with_report_text(text)) == ["ann", "bob"]
}

test "a recipient whose lines are all indented isn't lost in silence" {
  ann = " Final-Recipient: rfc822; ann\n Action: failed\n"
  bob = "\nFinal-Recipient: rfc822; bob\nAction: failed\nStatus: 5.1.1\n"
  found = read(with_report_text(each(ann + bob, "{bob} \n{ann}")))
  expect addresses_of(found) == ["bob"]
  expect found.problems == [:hidden_recipient]
}

test "an unindented line in the part's header doesn't cut a recipient in two" {
  text = "Final-Recipient: rfc822; ann\nAction: failed\nDiagnostic-Code: smtp; try\n451 later\n"
    + "Will-Retry-Until: Friday\nat noon\n"
  [ann] = read(with_report_text(text)).recipients else panic("there's one recipient")
  expect ann.outcome == :unknown and ann.explanation == "try 451 later"
}

test "half a line in the part's header isn't read" {
  mail = with_report_text("Action: failed\nFinal-Recipient: rfc822; ann@x.o", is_cut_short: true)
  expect read(mail).recipients.is_empty()
}

test "a report in the part's header still ends where another part begins" {
  text = "Final-Recipient: rfc822; outer\n{report("inner")}"
  expect addresses_in(with_report_text(text)) == ["outer"]
  expect read(with_report_text(text)).problems == [:runs_on]
}

test "the part's Content-Type may be folded, or come after a report's field" {
  header = each(
    "Reporting-MTA: dns; mx\ncontent-type : message/delivery-status;\n\tname=a\n",
    "Content-Description: Content-Type: x\n{report_type}\t(a)\nReporting-MTA: dns; mx\n",
  )
  found = read(bounce("b", [note, "{header}\nFinal-Recipient: rfc822; ann\n"]))
  expect found.summary.reporting_mta == "mx"
  expect found.recipients.size == 1 and found.problems.is_empty()
}
