import server/scenarios { CommandResult, run_command }
import ./bounces { Sequel, read }
import ./main { with_files }
import ./readings { addresses_in, addresses_of }
import ./runs { dead, dead_record, signed_post }
import ./samples {
  bounce, either_ending, mailbox_line, multipart, note, report, report_with, returned,
  with_either_ending,
}

// ## A pasted message that shares the boundary

test "a pasted message that shares the boundary isn't read as the bounce" {
  parameter = each(`="b"`, `=3D"b"`, " = b")
  pasted = bounce("b", [report("inner")]).replace(`="b"`, parameter)
  expect read(bounce("b", [returned(pasted, "text/plain")])) fails :tangled
  expect read("Content-Type: multipart/report; boundary=b\n\n{pasted}") fails :tangled

  wrapped = multipart("report", "b", [returned(pasted, "text/plain")])
  expect read(multipart("mixed", "m", [wrapped])) fails :tangled
}

test "a shared boundary is noticed when it's declared in two pieces" {
  declaration = each(`boundary*0="a"; boundary*1="b"`, "boundary=3D\"a=\nb\"")
  pasted = bounce("ab", [report("inner")]).replace(`boundary="ab"`, declaration)
  expect read(bounce("ab", [returned(pasted, "text/plain")])) fails :tangled
}

test "a shared boundary is noticed however the pasted message declares it" {
  declared = each("boundary=Ab", "BOUNDARY=\"Ab\"", "boundary=\n\tAb", "name=boundary; boundary=Ab")
    + each("", "; a=b", " (c)", "(c)", "\t")
  pasted = "From: eve@x.org\nContent-Type: multipart/report; {declared}\n"
  mail = bounce("Ab", [returned(pasted, "text/plain"), report("inner")])
  expect read(with_either_ending(mail)) fails :tangled
}

// The ways in which MIME lets a header say that the boundary is "A b".
table Declaration | text: Str {
  quoted          | `boundary="A b"`
  upper_case      | `BOUNDARY="A b"`
  spaced          | `boundary = "A b"`
  folded          | "boundary=\"A\n b\""
  commented       | `boundary (c) = (d) "A b"`
  sections        | `boundary*1=" b"; boundary*0=A`
  escaped         | "boundary*=us-ascii''%41%20b"
}

// Encodes the text as quoted-printable, with one soft line break.
fn quoted_printable(text: Str, break_at: Int) -> Text {
  [text[..break_at], text[break_at..]].map(piece => piece.replace("=", "=3D")).join("=\n")
}

test "a bounce that can be read alone is refused when it's pasted into one with its boundary" (
  declaration: Declaration,
  soft_break: u8?,
) {
  header = "{each("Content-Type:", "CONTENT-TYPE :")} multipart/report; {declaration.text}\n"
  body = "\n--A b\n{report("inner")}\n--A b--\n"
  expect addresses_in(header + body) == ["inner"]

  sent = soft_break.map(at => quoted_printable(header, Int(at) % header.size)) else header
  mail = each(
    bounce("A b", [returned(sent + body, "text/plain")]),
    bounce("A b", ["{note}\nContent-Type: text/html\n\nFrom: eve@x.org\n{sent}{body}"]),
    bounce("A b", []).replace("--A b--\n", sent + body),
    multipart("mixed", "A b", [multipart("report", "in", [returned(sent + body)])]),
  )
  expect read(with_either_ending(mail)) fails :tangled
}

test "a note may quote a boundary that only begins like the bounce's" {
  quoting = "{note}Content-Type: multipart/mixed; boundary=\"b-2\"\n"
  expect addresses_in(bounce("b", [quoting, report("outer")])) == ["outer"]
}

// ## A pasted message whose header has joined the bounce's

test "a pasted message whose header has joined the bounce's isn't read as the bounce" {
  inner = bounce("b", [note, report("inner")])
  expect read("From: postmaster@x.org\nIt failed.\n{inner}") fails :tangled
}

test "a joined header is noticed even if the bounce has no From of its own" {
  inner = bounce("b", [note, report("inner")])
  expect read("Subject: failure notice\nIt failed.\n{inner}") fails :tangled
}

test "a joined header is noticed even if the pasted bounce has no From" {
  notice = "From: MAILER-DAEMON@x.org\nSubject: failure notice\n"
  prose = "Your message could not be delivered. Here it is.\n"
  expect read(notice + prose + multipart("report", "b", [note, report("old@x.org")])) fails :tangled
}

test "neither a mailbox's From line nor a stray line after the Content-Type gets a bounce refused" {
  own = bounce("b", [note, report("bob@x.org")])
    .replace("\"b\"\n", "\"b\"\nSubject: failure\nnotice\n")
  found = read(mailbox_line + own)
  expect addresses_of(found) == ["bob@x.org"]
  expect found.problems.is_empty()
}

table HeaderLine | text: Str {
  from           | "From: postmaster@x.org\n"
  subject        | "Subject: failure notice\n"
  received       | "Received: by x.org\n\tfor list@x.org\n"
  prose          | "It failed, and here it is.\n"
}

test "a bounce that's pasted after a line of prose is never read, whatever fields are around it" (
  before: List<HeaderLine>,
  after: List<HeaderLine>,
) {
  lines = (before + [HeaderLine.prose] + after).map(line => line.text).join("")
  inner = multipart("report", "b", [note, report("inner")])
  sender = "From: MAILER-DAEMON@example.net\n"
  mail = lines + each(sender + inner, inner.replace("\"b\"\n", "\"b\"\n{sender}"))
  expect addresses_in(with_either_ending(mail)).is_empty()
}

// What may come between a header's fields, and whether it's a field or a fold itself.
table Insertion | text: Str                        | is_stray: Bool {
  field         | "Subject: failure notice\n"      | false
  odd_field     | "1st/Try\t:\n"                   | false
  like_type     | "Content-Type-Hint: none\n"      | false
  folded        | "Received: by x.org\n\tContent-Type: text/plain\n \n for us\n" | false
  prose         | "It failed.\n"                   | true
  word          | "notice\n"                       | true
  with_colon    | "Here it is: see below\n"        | true
  about_type    | "Content-Type was wrong\n"       | true
  nameless      | ": sorry\n"                      | true
  accented      | "Désolé: non\n"                  | true
  parameter     | "Received: by x.org;\nid=1\n"    | true
  mailbox       | "To: list@x.org\n{mailbox_line}" | true
}

test "a bounce is refused exactly when its header has a stray line ahead of the Content-Type" (
  ahead: List<Insertion>,
  behind: List<Insertion>,
) {
  start = each("", "\u{feff}") + each("", mailbox_line) + each("", "From: postmaster@x.org\n")
  header = start
    + ahead.map(line => line.text).join("")
    + "{each("Content-Type:", "CONTENT-TYPE :")} multipart/report; boundary=\"b\"\n"
    + behind.map(line => line.text).join("")
  mail = with_either_ending("{header}Content-Language: en\n\n--b\n{report("ann")}\n--b--\n")
  if ahead.any(line => line.is_stray) {
    expect read(mail) fails :tangled
  } else if mail.starts_with("From ") and behind.has(:mailbox) {
    expect read(mail) fails :cut_header
  } else {
    expect addresses_in(mail) == ["ann"]
  }
}

test "a badly wrapped Subject gets a bounce refused, unless it's after the Content-Type" {
  own = multipart("report", "b", [report("outer")])
  subject = "Subject: failure\nnotice\n"
  expect read("From: a\n{subject}{own}") fails :tangled
  expect read(multipart("mixed", "m", [subject + own])) fails :tangled
  expect addresses_in(own.replace("\"b\"\n", "\"b\"\n{subject}From: a\n")) == ["outer"]
}

test "a stray line straight after an unquoted boundary is more of it, so no parts are found" {
  mail = bounce("b", [report("outer")]).replace("\"b\"\n", "b\nnotice\nContent-Language: en\n")
  expect read(mail) fails :no_parts
}

// ## A pasted message that passes for a wrapped bounce

test "a pasted bounce's From or Received is noticed anywhere in its header, however sloppy" (
  ahead: List<Insertion>,
  behind: List<Insertion>,
) {
  sign = each("", "From: daemon@x.org\n", "received: by x.org\n")
  [before, after] = [ahead, behind].map(lines => {
    lines.map(line => line.text.replace("Received", "Via")).join("")
  }) else panic("there are two")

  inner = multipart("report", "b", [note, report("carol")])
    .replace("\"b\"\n", "\"b\"\nTo: list@x.org\n{before}{sign}{after}")
  end = either_ending()
  var mail = multipart("mixed", "m", [inner, note])
  if each(false, true) { mail = multipart("signed", "s", [mail, note]) }
  expect addresses_in(mail.replace("\n", end)).has("carol") == sign.is_empty()

  joined = "From: postmaster@x.org\n{inner}"
  expect addresses_in(joined.replace("\n", end)).has("carol") == not sign.starts_with("From")
}

test "a wrapped bounce is read exactly when no wrapper has a report of its own" (
  second_parts: List<Sequel>,
) {
  var mail = multipart(each("report", "mixed"), "b", [note, report("carol")])
  for depth, second in second_parts.first_items(5) {
    mail =
      multipart(if depth % 2 == 0 { "mixed" } else { "signed" }, "m{depth}", [mail, second.text])
  }

  has_own = second_parts.first_items(5).any(second => second is :report | :global_report)
  expected: List<Text> = if has_own { [] } else { ["carol"] }
  expect addresses_in(mail) == expected
}

test "a bounce that's pasted in as the first part isn't read, but one with a footer is"
    with scenarios {
  inner = multipart("report", "B", [note, report_with([dead("carol")]), returned(signed_post)])
  header = "Subject: Undelivered\nmail\nFrom: daemon@x.org\nTo: a@x.org,\nb@x.org\n"
  files: [(Str, Text)] = [
    ("wrapped", multipart("mixed", "A", [inner.replace("\"B\"\n", "\"B\"\n{header}")])),
    ("second", multipart("mixed", "A", [inner, report_with([dead("ann")])])),
    ("footer", multipart("mixed", "A", [inner.replace("carol", "di"), "\nScanned for viruses."])),
  ]

  name = each("wrapped", "second")
  complaint = "the report can't be told from one in the returned message, so it wasn't read"
  with_files(files, () => {
    expect run_command("{name} footer") == CommandResult {
      exit_code: 1,
      stdout: dead_record("footer", "di"),
      stderr: "dsn: {name}: {complaint}\n",
    }
  })
}
