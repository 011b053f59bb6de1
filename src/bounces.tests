import codec
import ./entries { Entry, records_of, text_of }
import ./jumbles { Line, accounts_for, jumbled }
import ./readings { addresses_in, addresses_of }
import ./samples {
  bounce, either_ending, mailbox_line, multipart, note, report, report_type, returned, whole_bounce,
  with_either_ending,
}

fn with_encoded_report(encoding: Str, body: Str) -> Text {
  header = "Content-Type: message/global-delivery-status\nContent-Transfer-Encoding: {encoding}\n"
  bounce("b", [note, "{header}\n{body}"])
}

test "a report's transfer encoding is undone" {
  plain = "Final-Recipient: utf-8; zoë@x.org\n"
  mail = each(
    with_encoded_report("8bit", plain),
    with_encoded_report("base64", codec.base64(plain)),
    with_encoded_report("quoted-printable", "Final-Recipient: utf-8; zo=C3=AB@=\nx.org\n"),
  )
  expect read(mail).recipients[0].address == "zoë@x.org"
}

test "a report that can't be decoded is refused" {
  expect read(with_encoded_report(each("base64", "x-zip"), "RmluY!")) fails :bad_encoding
}

test "other mail has no report" {
  expect read(each("", "Subject: hello\n\nAction: failed\n", bounce("b", [note]))) fails :no_report
}

test "a boundary isn't guessed" {
  mail = bounce("b", [note, report("outer")]).replace(`boundary="b"`, each("", "boundary=c"))
  expect read(mail) fails :no_parts
}

const nested = whole_bounce(report("outer"), "b", bounce("in", [note, report("inner")]))

test "a damaged boundary doesn't let the returned message into the report" {
  (damaged, is_stray) = each(("", false), ("--x\n", false), ("\u{0}-b\n", true), (" --b\n", true))
  found = read(
    nested.replace("--b\nContent-Type: message/rfc822", "{damaged}Content-Type: message/rfc822")
  )
  expect addresses_of(found) == ["outer"]
  problems: List<reports.Problem> = if is_stray { [:stray_text, :runs_on] } else { [:runs_on] }
  expect found.problems == problems
}

test "a file that's cut short is a problem only if it ends in the report" {
  expect read(nested.cut_text("5.1.1").0).problems == [:cut_short]
  expect read(nested.cut_text("inner").0).problems.is_empty()
}

test "a report that was cut short and then wrapped by a gateway is a problem" {
  whole = multipart("report", "b", [note, report("ann@x.org")])
  found = read(multipart("mixed", "m", [whole.cut_text("rg\nAction").0, note]))
  expect found.recipients.is_empty()
  expect found.problems == [:no_recipients, :cut_short]
}

test "wherever a bounce is cut, inside any wrappers, its records are whole or there's a problem" (
  first: Entry,
  second: Entry,
  position: u16,
) {
  listed = [first, second].map(entry => Entry { ..entry, is_folded: false })
  whole = multipart("report", "b", [note, "{report_type}\n{text_of(listed, between: "\n")}"])
  var mail = copy whole[..Int(position) % whole.size]
  for depth in 0..each(0..3) {
    mail = multipart(each("mixed", "signed"), "m{depth}", [mail, note])
  }

  found = read(with_either_ending(mail)) catch _ { return }
  expect found.recipients == records_of(listed) or not found.problems.is_empty()
  expect found.recipients.all(recipient => recipient.address.ends_with(".org"))
}

test "a whole report has no problem inside wrappers, even if they're never closed" {
  signed = multipart("signed", "s", [multipart("report", "b", [note, report("outer")])])
  mail = multipart("mixed", "m", [signed.trim_suffix(each("", "\n", "\n--s--\n"))])
  expect read(mail.trim_suffix(each("", "\n--m--\n"))).problems.is_empty()
}

test "a pasted message that shares the boundary isn't read as the bounce" {
  parameter = each(`="b"`, `=3D"b"`, " = b")
  pasted = bounce("b", [report("inner")]).replace(`="b"`, parameter)
  expect read(bounce("b", [returned(pasted, "text/plain")])) fails :tangled
  expect read("Content-Type: multipart/report; boundary=b\n\n{pasted}") fails :tangled

  wrapped = multipart("report", "b", [returned(pasted, "text/plain")])
  expect read(multipart("mixed", "m", [wrapped])) fails :tangled
}

test "a shared boundary is noticed when it's declared in two pieces" {
  declaration = each(`boundary*0="a"; boundary*1="b"`, "boundary=3D\"a=\nb\"")
  pasted = bounce("ab", [report("inner")]).replace(`boundary="ab"`, declaration)
  expect read(bounce("ab", [returned(pasted, "text/plain")])) fails :tangled
}

// The ways in which MIME lets a header say that the boundary is "A b".
table Declaration | text: Str {
  quoted          | `boundary="A b"`
  upper_case      | `BOUNDARY="A b"`
  spaced          | `boundary = "A b"`
  folded          | "boundary=\"A\n b\""
  commented       | `boundary (c) = (d) "A b"`
  sections        | `boundary*1=" b"; boundary*0=A`
  escaped         | "boundary*=us-ascii''%41%20b"
}

// Encodes the text as quoted-printable, with one soft line break.
fn quoted_printable(text: Str, break_at: Int) -> Text {
  [text[..break_at], text[break_at..]].map(piece => piece.replace("=", "=3D")).join("=\n")
}

test "a bounce that can be read alone is refused when it's pasted into one with its boundary" (
  declaration: Declaration,
  soft_break: u8?,
) {
  header = "{each("Content-Type:", "CONTENT-TYPE :")} multipart/report; {declaration.text}\n"
  body = "\n--A b\n{report("inner")}\n--A b--\n"
  expect addresses_in(header + body) == ["inner"]

  sent = soft_break.map(at => quoted_printable(header, Int(at) % header.size)) else header
  mail = each(
    bounce("A b", [returned(sent + body, "text/plain")]),
    bounce("A b", ["{note}\nContent-Type: text/html\n\nFrom: eve@x.org\n{sent}{body}"]),
    bounce("A b", []).replace("--A b--\n", sent + body),
    multipart("mixed", "A b", [multipart("report", "in", [returned(sent + body)])]),
  )
  expect read(with_either_ending(mail)) fails :tangled
}

test "a pasted message whose header has joined the bounce's isn't read as the bounce" {
  inner = bounce("b", [note, report("inner")])
  expect read("From: postmaster@x.org\nIt failed.\n{inner}") fails :tangled
}

test "a joined header is noticed even if the bounce has no From of its own" {
  inner = bounce("b", [note, report("inner")])
  expect read("Subject: failure notice\nIt failed.\n{inner}") fails :tangled
}

test "a joined header is noticed even if the pasted bounce has no From" {
  notice = "From: MAILER-DAEMON@x.org\nSubject: failure notice\n"
  prose = "Your message could not be delivered. Here it is.\n"
  expect read(notice + prose + multipart("report", "b", [note, report("old@x.org")])) fails :tangled
}

test "neither a mailbox's From line nor a stray line after the Content-Type gets a bounce refused" {
  own = bounce("b", [note, report("bob@x.org")])
    .replace("\"b\"\n", "\"b\"\nSubject: failure\nnotice\n")
  found = read(mailbox_line + own)
  expect addresses_of(found) == ["bob@x.org"]
  expect found.problems.is_empty()
}

table HeaderLine | text: Str {
  from           | "From: postmaster@x.org\n"
  subject        | "Subject: failure notice\n"
  received       | "Received: by x.org\n\tfor list@x.org\n"
  prose          | "It failed, and here it is.\n"
}

test "a bounce that's pasted after a line of prose is never read, whatever fields are around it" (
  before: List<HeaderLine>,
  after: List<HeaderLine>,
) {
  lines = (before + [HeaderLine.prose] + after).map(line => line.text).join("")
  inner = multipart("report", "b", [note, report("inner")])
  sender = "From: MAILER-DAEMON@example.net\n"
  mail = lines + each(sender + inner, inner.replace("\"b\"\n", "\"b\"\n{sender}"))
  expect addresses_in(with_either_ending(mail)).is_empty()
}

// What may come between a header's fields, and whether it's a field or a fold itself.
table Insertion | text: Str                        | is_stray: Bool {
  field         | "Subject: failure notice\n"      | false
  odd_field     | "1st/Try\t:\n"                   | false
  like_type     | "Content-Type-Hint: none\n"      | false
  folded        | "Received: by x.org\n\tContent-Type: text/plain\n \n for us\n" | false
  prose         | "It failed.\n"                   | true
  word          | "notice\n"                       | true
  with_colon    | "Here it is: see below\n"        | true
  about_type    | "Content-Type was wrong\n"       | true
  nameless      | ": sorry\n"                      | true
  accented      | "Désolé: non\n"                  | true
  parameter     | "Received: by x.org;\nid=1\n"    | true
  mailbox       | "To: list@x.org\n{mailbox_line}" | true
}

test "a bounce is refused exactly when its header has a stray line ahead of the Content-Type" (
  ahead: List<Insertion>,
  behind: List<Insertion>,
) {
  start = each("", "\u{feff}") + each("", mailbox_line) + each("", "From: postmaster@x.org\n")
  header = start
    + ahead.map(line => line.text).join("")
    + "{each("Content-Type:", "CONTENT-TYPE :")} multipart/report; boundary=\"b\"\n"
    + behind.map(line => line.text).join("")
  mail = with_either_ending("{header}Content-Language: en\n\n--b\n{report("ann")}\n--b--\n")
  if ahead.any(line => line.is_stray) {
    expect read(mail) fails :tangled
  } else if mail.starts_with("From ") and behind.has(:mailbox) {
    expect read(mail) fails :cut_header
  } else {
    expect addresses_in(mail) == ["ann"]
  }
}

test "a badly wrapped Subject gets a bounce refused, unless it's after the Content-Type" {
  own = multipart("report", "b", [report("outer")])
  subject = "Subject: failure\nnotice\n"
  expect read("From: a\n{subject}{own}") fails :tangled
  expect read(multipart("mixed", "m", [subject + own])) fails :tangled
  expect addresses_in(own.replace("\"b\"\n", "\"b\"\n{subject}From: a\n")) == ["outer"]
}

test "a stray line straight after an unquoted boundary is more of it, so no parts are found" {
  mail = bounce("b", [report("outer")]).replace("\"b\"\n", "b\nnotice\nContent-Language: en\n")
  expect read(mail) fails :no_parts
}

test "a note may quote a boundary that only begins like the bounce's" {
  quoting = "{note}Content-Type: multipart/mixed; boundary=\"b-2\"\n"
  expect addresses_in(bounce("b", [quoting, report("outer")])) == ["outer"]
}

table Label | text: Str? {
  whole     | "message/rfc822"
  global    | "message/global"
  headers   | "text/rfc822-headers"
  pasted    | "text/plain"
  bare      | none
}

// One bounce, in a chain where each returns the one before it. With only three boundaries, they
// often share one.
data Layer {
  boundary: Boundary,
  is_mixed: Bool,
  has_note: Bool,
  has_report: Bool,
  is_closed: Bool,
  label: Label,
}

type Boundary = a | ab | b

fn Layer.around(self, original: Str, address: Str) -> Text {
  var parts = List<Text>()
  if @has_note { parts.push(note) }
  if @has_report { parts.push(report(address)) }
  parts.push(if @label.text is some(label) { returned(original, label) } else { original })

  boundary = @boundary.name
  body = multipart(if @is_mixed { "mixed" } else { "report" }, boundary, parts)
  "From: MAILER-DAEMON@example.net\n"
    + if @is_closed { body } else { body.trim_suffix("--{boundary}--\n") }
}

test "only the outermost report is read, however bounces are nested" (
  outer: Layer,
  inner: List<Layer>,
) {
  var original = "From: list@example.org\n\nHello\n"
  for layer in inner { original = layer.around(original, "inner") }

  expected: List<Text> = if outer.has_report { ["outer"] } else { [] }
  expect addresses_in(outer.around(original, "outer")) == expected
}

test "a report is read when no blank line follows its part's header" {
  part =
    report("outer").replace("status\n\n", "status\n").replace("net\n\n", each("net\n\n", "net\n"))
  found = read(bounce("b", [note, part]))
  expect found.summary.reporting_mta == "mx.example.net"
  expect addresses_of(found) == ["outer"]
  expect found.problems.is_empty()
}

test "a message may begin with a mailbox's From line" {
  expect read(mailbox_line + nested) == read(nested)
}

test "only a file's first message is read, and that's a problem" {
  second = bounce("c", [note, report("second")])
  unclosed = nested.trim_suffix("--b--\n")
  found = read(each(nested + second, "{mailbox_line}{unclosed}\n{mailbox_line}{second}"))
  expect addresses_of(found) == ["outer"]
  expect found.problems == [:more_mail]
}

test "a mailbox's message with no empty line ahead of it is noticed" {
  unclosed = nested.trim_suffix("--b--\n").trim_end()
  second = bounce("c", [note, report("second")])
  joined = each(
    "{nested}{mailbox_line}Subject: failure notice\n\nIt failed.\n",
    "{nested}{mailbox_line}{second.replace("Content-Type:", "Content-Type :")}",
    "{unclosed}\n{mailbox_line}Subject: failure notice\n\nIt failed.\n",
    "{unclosed}\n{mailbox_line}{second}",
    "{unclosed}\n<p>{mailbox_line}{second.upper_ascii()}",
  )
  found = read(with_either_ending(mailbox_line + joined))
  expect addresses_of(found) == ["outer"]
  expect found.problems == [:more_mail]
}

test "prose and quoted From lines aren't taken for another message, even in an unclosed bounce" {
  inner = bounce("in", [note, report("inner")])
  original = each(
    "Subject: From Ann\nTo: bob\n\nHello.\nFrom now on, we meet on Fridays.\n",
    ">From the editor\n{inner}",
    ">>From the editor\n{inner}",
    ">{mailbox_line}From: list@x.org\n\nNews.\n",
  )
  mail = bounce("b", ["{note}From now on, we won't retry.\n", report("outer"), returned(original)])
  expect read(mailbox_line + mail.trim_suffix(each("", "--b--\n"))).problems.is_empty()
}

// Byte for byte, the unclosed one is also a bounce that was cut just after a ">", and the next one.
test "a bounce behind a quoted From line is a problem only if the one around it is unclosed" {
  original = each(">", ">>") + mailbox_line + bounce("in", [note, report("inner")])
  mail = mailbox_line + whole_bounce(report("outer"), "b", original)
  expect read(mail).problems.is_empty()
  expect read(mail.trim_suffix("--b--\n")) == Report { ..read(mail), problems: [:more_mail] }
}

test "a second report isn't read, and that's a problem" {
  found = read(bounce("b", [note, report("ann"), report("bob")]))
  expect addresses_of(found) == ["ann"]
  expect found.problems == [:more_reports]
}

// What may follow a bounce's own report, and whether it has a report outside any returned message.
table Sequel      | text: Str                            | has_report: Bool {
  footer          | note                                 | false
  report          | report("other")                      | true
  global_report   | report("other").replace("message/", "message/global-") | true
  second_bounce   | multipart("report", "c", [note, report("other")]) | true
  related         | multipart("related", "c", [note, note, report("other")]) | true
  returned_bounce | returned(bounce("c", [note, report("inner")])) | false
  pasted_bounce   | bounce("c", [note, report("inner")]) | false
}

test "there's a problem exactly when a report that isn't in a returned message goes unread" (
  in_bounce: List<Sequel>,
  in_wrapper: List<Sequel>?,
) {
  parts = [note, report("outer")] + in_bounce.map(sequel => copy sequel.text)
  var mail = multipart("report", "b", parts)
  if in_wrapper is some(sequels) {
    mail = multipart("mixed", "m", [mail] + sequels.map(sequel => copy sequel.text))
    if sequels.first() is some(:report | :global_report) {
      expect read(mail) fails :tangled
      return
    }
  }

  found = read(mail)
  expect addresses_of(found) == ["outer"]

  is_one_unread = (in_bounce + (in_wrapper else [])).any(sequel => sequel.has_report)
  problems: List<reports.Problem> = if is_one_unread { [:more_reports] } else { [] }
  expect found.problems == problems
}

// A bounce with this text straight after its report's Content-Type.
fn with_report_text(text: Str, is_cut_short: Bool = false) -> Text {
  whole = bounce("b", [note, report_type + text])
  if is_cut_short { whole.trim_suffix("\n--b--\n") } else { whole }
}

test "an address is in one record or there's a problem, even if it's in the part's header" (
  lines: List<Line>,
) {
  mail = with_either_ending(with_report_text(jumbled(lines)))
  expect accounts_for(read(mail), lines)
}

test "the blank line after the part's header makes no difference" (
  rest: List<Line>,
  is_cut_short: Bool,
) {
  first: Line = each(:final, :original, :failed, :retry, :explanation, :summary)
  text = jumbled([first] + rest) + each("", "Status: 5.1.1")
  expect read(with_report_text(text, is_cut_short))
    == read(with_report_text("\n{text}", is_cut_short))
}

test "a recipient in the part's header isn't lost, whichever address they have" {
  name = each("Final-Recipient", "Original-Recipient")
  text = "{name}: rfc822; ann\nAction: failed\n\nFinal-Recipient: rfc822; bob\n"
  expect addresses_in(with_report_text(text)) == ["ann", "bob"]
}

test "a recipient whose lines are all indented isn't lost in silence" {
  ann = " Final-Recipient: rfc822; ann\n Action: failed\n"
  bob = "\nFinal-Recipient: rfc822; bob\nAction: failed\nStatus: 5.1.1\n"
  found = read(with_report_text(each(ann + bob, "{bob} \n{ann}")))
  expect addresses_of(found) == ["bob"]
  expect found.problems == [:hidden_recipient]
}

test "an unindented line in the part's header doesn't cut a recipient in two" {
  text = "Final-Recipient: rfc822; ann\nAction: failed\nDiagnostic-Code: smtp; try\n451 later\n"
    + "Will-Retry-Until: Friday\nat noon\n"
  [ann] = read(with_report_text(text)).recipients else panic("there's one recipient")
  expect ann.outcome == :unknown and ann.explanation == "try 451 later"
}

test "half a line in the part's header isn't read" {
  mail = with_report_text("Action: failed\nFinal-Recipient: rfc822; ann@x.o", is_cut_short: true)
  expect read(mail).recipients.is_empty()
}

test "a report in the part's header still ends where another part begins" {
  text = "Final-Recipient: rfc822; outer\n{report("inner")}"
  expect addresses_in(with_report_text(text)) == ["outer"]
  expect read(with_report_text(text)).problems == [:runs_on]
}

test "quoted-printable is undone in the part's header" {
  text = "Content-Transfer-Encoding: quoted-printable\nFinal-Recipient: utf-8; zo=C3=AB@=\nx.org\n"
  expect addresses_in(with_report_text(text + each("", "Action: failed\n\n"))) == ["zoë@x.org"]
}

test "the part's Content-Type may be folded, or come after a report's field" {
  header = each(
    "Reporting-MTA: dns; mx\ncontent-type : message/delivery-status;\n\tname=a\n",
    "Content-Description: Content-Type: x\n{report_type}\t(a)\nReporting-MTA: dns; mx\n",
  )
  found = read(bounce("b", [note, "{header}\nFinal-Recipient: rfc822; ann\n"]))
  expect found.summary.reporting_mta == "mx"
  expect found.recipients.size == 1 and found.problems.is_empty()
}

test "generated recipients come through a whole bounce, in any encoding" (
  first: Entry,
  others: List<Entry>,
) {
  listed = [first] + others
  text = "Reporting-MTA: dns; mx.example.net\n\n{text_of(listed, between: "\n")}"
  mail = each(
    with_report_text(text),
    with_report_text("\n{text}"),
    with_encoded_report("base64", codec.base64(text)),
    with_encoded_report("quoted-printable", text.replace("@", "=40=\n")),
  )
  found = read(with_either_ending(mail))
  expect found.recipients == records_of(listed)
  expect found.problems.is_empty()
}

test "any of RFC 3464's fields shows that the report begins in the part's header" {
  name = each(
    "Reporting-MTA",
    "DSN-Gateway",
    "Received-From-MTA",
    "Original-Envelope-Id",
    "Arrival-Date",
    "Original-Recipient",
    "Final-Recipient",
    "Action",
    "Status",
    "Remote-MTA",
    "Diagnostic-Code",
    "Last-Attempt-Date",
    "Final-Log-ID",
    "Will-Retry-Until",
  )
  text = "{name}: x\n\nFinal-Recipient: rfc822; bob\n"
  expect read(with_report_text(text)) == reports.parse(text)
}

test "a shared boundary is noticed however the pasted message declares it" {
  declared = each("boundary=Ab", "BOUNDARY=\"Ab\"", "boundary=\n\tAb", "name=boundary; boundary=Ab")
    + each("", "; a=b", " (c)", "(c)", "\t")
  pasted = "From: eve@x.org\nContent-Type: multipart/report; {declared}\n"
  mail = bounce("Ab", [returned(pasted, "text/plain"), report("inner")])
  expect read(with_either_ending(mail)) fails :tangled
}

test "a second message is noticed with either line ending, and in any case" {
  mail = each(
    "{mailbox_line}{nested.trim_suffix("--b--\n")}\n{mailbox_line}Subject: next\n",
    "{nested}CONTENT-TYPE: text/plain\n",
  )
  expect read(with_either_ending(mail)).problems == [:more_mail]
}

table Subject | field: Str                          | is_forward: Bool {
  long        | "Subject: Fwd: Undelivered\n"       | true
  short       | "Subject: Fw: Undelivered\n"        | true
  tight       | "Subject:fWd:\n"                    | true
  folded      | "Subject :\n\tFw: Undelivered\n"    | true
  missing     | ""                                  | false
  later       | "Subject: Undelivered: Fwd: News\n" | false
  no_colon    | "Subject: Fwd failed\n"             | false
  encoded     | "Subject: =?utf-8?q?Fwd:_News?=\n"  | false
  other_field | "X-Subject: Fwd: News\n"            | false
}

test "a report is read unless its message is a forward, whatever the Subjects inside it say" {
  subject = each(Subject.all)
  header = each(copy subject.field, subject.field.upper_ascii(), subject.field.lower_ascii())
  inner = "Subject: Fwd: News\n"
  parts = [inner + note + inner, report("ann"), returned("{inner}\nNews.\n")]
  subtype = each("report", "mixed", "signed")
  is_wrapped = subtype != "report" and each(false, true)
  wrapped = [inner + multipart("report", "b", parts)]
  mail = header + multipart(subtype, "m", if is_wrapped { wrapped[..] } else { parts[..] })

  expected: List<Text> = if subject.is_forward and subtype != "report" { [] } else { ["ann"] }
  expect addresses_in(with_either_ending(each("", mailbox_line) + mail)) == expected
}

test "a pasted bounce's From or Received is noticed anywhere in its header, however sloppy" (
  ahead: List<Insertion>,
  behind: List<Insertion>,
) {
  sign = each("", "From: daemon@x.org\n", "received: by x.org\n")
  [before, after] = [ahead, behind].map(lines => {
    lines.map(line => line.text.replace("Received", "Via")).join("")
  }) else panic("there are two")

  inner = multipart("report", "b", [note, report("carol")])
    .replace("\"b\"\n", "\"b\"\nTo: list@x.org\n{before}{sign}{after}")
  end = either_ending()
  var mail = multipart("mixed", "m", [inner, note])
  if each(false, true) { mail = multipart("signed", "s", [mail, note]) }
  expect addresses_in(mail.replace("\n", end)).has("carol") == sign.is_empty()

  joined = "From: postmaster@x.org\n{inner}"
  expect addresses_in(joined.replace("\n", end)).has("carol") == not sign.starts_with("From")
}

test "a wrapped bounce is read exactly when no wrapper has a report of its own" (
  second_parts: List<Sequel>,
) {
  var mail = multipart(each("report", "mixed"), "b", [note, report("carol")])
  for depth, second in second_parts.first_items(5) {
    mail =
      multipart(if depth % 2 == 0 { "mixed" } else { "signed" }, "m{depth}", [mail, second.text])
  }

  has_own = second_parts.first_items(5).any(second => second is :report | :global_report)
  expected: List<Text> = if has_own { [] } else { ["carol"] }
  expect addresses_in(mail) == expected
}

test "a forward's Subject is noticed between badly wrapped fields" {
  header = "To: a@x.org,\nb@x.org\nSubject: Fwd: Undelivered\nmail\n"
  mail = multipart("mixed", "m", [note, report("ann")]).replace("\"m\"\n", "\"m\"\n{header}")
  expect read(mail) fails :forwarded
}

const encoded_bounce = with_encoded_report("base64", codec.base64("Final-Recipient: bob"))
  .replace("\"b\"", "c")
  .replace("--b", "--c")

// What may follow a closing boundary, and whether it has a recipient.
table Epilogue | text: Str                                | has_recipient: Bool {
  nothing      | ""                                       | false
  prose        | "See each Final-Recipient above.\n"      | false
  recipient    | "Final-Recipient: rfc822; bob\n--b--\n"  | true
  indented     | "Action: failed\n FINAL-recipient : bob" | true
  whole        | bounce("c", [note, report("bob")])       | true
  encoded      | encoded_bounce                           | true
}

test "there's a problem exactly when a recipient follows a bounce's or a wrapper's closing boundary" {
  epilogue = each(Epilogue.all)
  gap = each("", " ", "\n")
  last = each(copy note, returned(bounce("in", [note, report("inner")]) + "Final-Recipient: a\n"))
  wrappers = each(0..3)
  place = each(0..=wrappers)
  parts = each(2, 3)

  var mail = multipart("report", "b", [note, report("ann"), last].first_items(parts))
  for depth in 0..=wrappers {
    if depth > 0 {
      mail = multipart("mixed", "m{depth}", [mail, last].first_items(depth))
    }

    if depth == place { mail = mail.trim_end() + gap + epilogue.text }
  }

  found = read(with_either_ending(mail))
  expect addresses_of(found) == ["ann"]

  // A report runs on if the very boundary that should end it has more on its line.
  runs_on = parts == 2 and place == 0 and gap != "\n" and epilogue != :nothing
  expect found.problems.is_empty() != (epilogue.has_recipient or runs_on)
}

test "a closing boundary counts when it's repeated, or is ahead of the report" {
  field = "Final-Recipient: rfc822; bob\n"
  mail = each(bounce("b", [note, report("ann")]) + "--b--{field}", bounce("b", [
    "{note}--b--{field}",
    report("ann"),
  ]))
  expect addresses_in(mail) == ["ann"] and read(mail).problems == [:after_closing]
}

test "a recipient in a wrapper's later part is a problem unless it's in a returned message" {
  field = "Final-Recipient: rfc822; bob\n"
  (later, is_returned) = each(
    (note + field, false),
    (multipart("alternative", "c", [note, note + field]), false),
    (returned(field), true),
    (returned(bounce("c", [report("bob")]), "text/plain"), true),
    (multipart("mixed", "c", [note, returned(field, "text/rfc822-headers")]), true),
  )
  found = read(multipart("mixed", "m", [multipart("report", "b", [note, report("ann")]), later]))
  expect addresses_of(found) == ["ann"]
  expect found.problems.is_empty() == is_returned
}
