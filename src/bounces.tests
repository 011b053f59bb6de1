import server/scenarios { CommandResult, run_command }
import ./entries { Entry, records_of, text_of }
import ./main { with_files }
import ./readings { addresses_in, addresses_of }
import ./runs { block, dead, dead_record, line, on_december, seen, signed_post }
import ./samples {
  bounce, mailbox_line, multipart, nested, note, report, report_type, report_with, returned,
  with_either_ending,
}

// ## Messages with no report, and with one

test "other mail has no report" {
  expect read(each("", "Subject: hello\n\nAction: failed\n", bounce("b", [note]))) fails :no_report
}

test "a boundary isn't guessed" {
  mail = bounce("b", [note, report("outer")]).replace(`boundary="b"`, each("", "boundary=c"))
  expect read(mail) fails :no_parts
}

test "a message may begin with a mailbox's From line" {
  expect read(mailbox_line + nested) == read(nested)
}

// ## Bounces inside bounces

test "a damaged boundary doesn't let the returned message into the report" {
  (damaged, is_stray) = each(("", false), ("--x\n", false), ("\u{0}-b\n", true), (" --b\n", true))
  found = read(
    nested.replace("--b\nContent-Type: message/rfc822", "{damaged}Content-Type: message/rfc822")
  )
  expect addresses_of(found) == ["outer"]
  problems: List<reports.Problem> = if is_stray { [:stray_text, :runs_on] } else { [:runs_on] }
  expect found.problems == problems
}

table Label | text: Str? {
  whole     | "message/rfc822"
  global    | "message/global"
  headers   | "text/rfc822-headers"
  pasted    | "text/plain"
  bare      | none
}

// One bounce, in a chain where each returns the one before it. With only three boundaries, they
// often share one.
data Layer {
  boundary: Boundary,
  is_mixed: Bool,
  has_note: Bool,
  has_report: Bool,
  is_closed: Bool,
  label: Label,
}

type Boundary = a | ab | b

fn Layer.around(self, original: Str, address: Str) -> Text {
  var parts = List<Text>()
  if @has_note { parts.push(note) }
  if @has_report { parts.push(report(address)) }
  parts.push(if @label.text is some(label) { returned(original, label) } else { original })

  boundary = @boundary.name
  body = multipart(if @is_mixed { "mixed" } else { "report" }, boundary, parts)
  "From: MAILER-DAEMON@example.net\n"
    + if @is_closed { body } else { body.trim_suffix("--{boundary}--\n") }
}

test "only the outermost report is read, however bounces are nested" (
  outer: Layer,
  inner: List<Layer>,
) {
  var original = "From: list@example.org\n\nHello\n"
  for layer in inner { original = layer.around(original, "inner") }

  expected: List<Text> = if outer.has_report { ["outer"] } else { [] }
  expect addresses_in(outer.around(original, "outer")) == expected
}

// ## Bounces that are cut short

test "a file that's cut short is a problem only if it ends in the report" {
  expect read(nested.cut_text("5.1.1").0).problems == [:cut_short]
  expect read(nested.cut_text("inner").0).problems.is_empty()
}

test "a report that was cut short and then wrapped by a gateway is a problem" {
  whole = multipart("report", "b", [note, report("ann@x.org")])
  found = read(multipart("mixed", "m", [whole.cut_text("rg\nAction").0, note]))
  expect found.recipients.is_empty()
  expect found.problems == [:no_recipients, :cut_short]
}

test "wherever a bounce is cut, inside any wrappers, its records are whole or there's a problem" (
  first: Entry,
  second: Entry,
  position: u16,
) {
  listed = [first, second].map(entry => Entry { ..entry, is_folded: false })
  whole = multipart("report", "b", [note, "{report_type}\n{text_of(listed, between: "\n")}"])
  var mail = copy whole[..Int(position) % whole.size]
  for depth in 0..each(0..3) {
    mail = multipart(each("mixed", "signed"), "m{depth}", [mail, note])
  }

  found = read(with_either_ending(mail)) catch _ { return }
  expect found.recipients == records_of(listed) or not found.problems.is_empty()
  expect found.recipients.all(recipient => recipient.address.ends_with(".org"))
}

test "a whole report has no problem inside wrappers, even if they're never closed" {
  signed = multipart("signed", "s", [multipart("report", "b", [note, report("outer")])])
  mail = multipart("mixed", "m", [signed.trim_suffix(each("", "\n", "\n--s--\n"))])
  expect read(mail.trim_suffix(each("", "\n--m--\n"))).problems.is_empty()
}

test "a report that's cut in mid-line gives its records, and the last has warnings" with scenarios {
  bob = block("bob", "failed", "5.1.1")
  bob_record = dead_record("a", "bob")
    .replace(`"5.1.1","status_class":"permanent"`, `null,"status_class":null`)
    .replace(`"550 No such user","explanation_type":"smtp"`, `null,"explanation_type":null`)
    .replace("[]", `["unclear_status","may_be_incomplete"]`)
  whole = bounce("b", [note, report_with([dead("ann"), bob])])
  with_files([("a", whole.trim_suffix("\n\n--b--\n"))], () => {
    expect run_command("a") == CommandResult {
      exit_code: 1,
      stdout: dead_record("a", "ann") + bob_record,
      stderr: "dsn: a: the message ends inside its report, so recipients may be missing\n",
    }
  })
}

// ## A second report

test "a second report isn't read, and that's a problem" {
  found = read(bounce("b", [note, report("ann"), report("bob")]))
  expect addresses_of(found) == ["ann"]
  expect found.problems == [:more_reports]
}

// What may follow a bounce's own report, and whether it has a report outside any returned message.
pub table Sequel  | text: Str                            | has_report: Bool {
  footer          | note                                 | false
  report          | report("other")                      | true
  global_report   | report("other").replace("message/", "message/global-") | true
  second_bounce   | multipart("report", "c", [note, report("other")]) | true
  related         | multipart("related", "c", [note, note, report("other")]) | true
  returned_bounce | returned(bounce("c", [note, report("inner")])) | false
  pasted_bounce   | bounce("c", [note, report("inner")]) | false
}

test "there's a problem exactly when a report that isn't in a returned message goes unread" (
  in_bounce: List<Sequel>,
  in_wrapper: List<Sequel>?,
) {
  parts = [note, report("outer")] + in_bounce.map(sequel => copy sequel.text)
  var mail = multipart("report", "b", parts)
  if in_wrapper is some(sequels) {
    mail = multipart("mixed", "m", [mail] + sequels.map(sequel => copy sequel.text))
    if sequels.first() is some(:report | :global_report) {
      expect read(mail) fails :tangled
      return
    }
  }

  found = read(mail)
  expect addresses_of(found) == ["outer"]

  is_one_unread = (in_bounce + (in_wrapper else [])).any(sequel => sequel.has_report)
  problems: List<reports.Problem> = if is_one_unread { [:more_reports] } else { [] }
  expect found.problems == problems
}

// ## Forwarded bounces

table Subject | field: Str                          | is_forward: Bool {
  long        | "Subject: Fwd: Undelivered\n"       | true
  short       | "Subject: Fw: Undelivered\n"        | true
  tight       | "Subject:fWd:\n"                    | true
  folded      | "Subject :\n\tFw: Undelivered\n"    | true
  missing     | ""                                  | false
  later       | "Subject: Undelivered: Fwd: News\n" | false
  no_colon    | "Subject: Fwd failed\n"             | false
  encoded     | "Subject: =?utf-8?q?Fwd:_News?=\n"  | false
  other_field | "X-Subject: Fwd: News\n"            | false
}

test "a report is read unless its message is a forward, whatever the Subjects inside it say" {
  subject = each(Subject.all)
  header = each(copy subject.field, subject.field.upper_ascii(), subject.field.lower_ascii())
  inner = "Subject: Fwd: News\n"
  parts = [inner + note + inner, report("ann"), returned("{inner}\nNews.\n")]
  subtype = each("report", "mixed", "signed")
  is_wrapped = subtype != "report" and each(false, true)
  wrapped = [inner + multipart("report", "b", parts)]
  mail = header + multipart(subtype, "m", if is_wrapped { wrapped[..] } else { parts[..] })

  expected: List<Text> = if subject.is_forward and subtype != "report" { [] } else { ["ann"] }
  expect addresses_in(with_either_ending(each("", mailbox_line) + mail)) == expected
}

test "a forward's Subject is noticed between badly wrapped fields" {
  header = "To: a@x.org,\nb@x.org\nSubject: Fwd: Undelivered\nmail\n"
  mail = multipart("mixed", "m", [note, report("ann")]).replace("\"m\"\n", "\"m\"\n{header}")
  expect read(mail) fails :forwarded
}

test "a bounce that's forwarded inline doesn't count again" with scenarios {
  quoted = "{note}-------- Forwarded Message --------\nDate: 1 Dec 2026 09:00 +0000\n\nSorry."
  forward = multipart("mixed", "F", [quoted, report_with([dead("ann")])])
  mixed = multipart("mixed", "di5", [note, report_with([dead("di")]), returned(signed_post)])
  files: [(Str, Text)] = [
    ("box/a", on_december(1, [dead("ann")], "ann1")),
    ("box/b", "Date: 2 Dec 2026 09:00 +0000\nSubject: Fwd: Undelivered\n{forward}"),
    ("box/c", "Date: 3 Dec 2026 09:00 +0000\nSubject: FW: Undelivered\n{forward}"),
    ("box/d", "Subject: Fwd: News\n" + on_december(4, [dead("bob")], "bob4")),
    ("box/e", "Date: 5 Dec 2026 09:00 +0000\nSubject: Undelivered: Fwd: News\n{mixed}"),
  ]

  complaint = "the report was forwarded, and may be an old one, so it wasn't read"
  with_files(files, () => {
    expect run_command("--tally box") == CommandResult {
      exit_code: 1,
      stdout: line("ann", "watch", [1, 0, 0, 0, 0], seen("box/a", 1))
        + line("bob", "watch", [1, 0, 0, 0, 0], seen("box/d", 4))
        + line("di", "watch", [1, 0, 0, 0, 0], seen("box/e", 5)),
      stderr: "dsn: box/b: {complaint}\ndsn: box/c: {complaint}\n",
    }
  })
}
