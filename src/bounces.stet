// Reads one saved bounce, from its bytes to its report.
import extra/mime { Part }
import ./epilogues
import ./fields
import ./from_lines
import ./headers
import ./layout { Multipart }
import ./recipients
import ./reports { Report }
import ./tangles

pub table Unreadable | message: Str {
  no_report          | "the message has no delivery report of its own"
  no_parts           | "the message's MIME boundary is missing, so its parts can't be found"
  tangled            | "the report can't be told from one in the returned message, so it wasn't read"
  enclosed           | "the report may be inside an earlier message in the mailbox, so it wasn't read"
  forwarded          | "the report was forwarded, and may be an old one, so it wasn't read"
  cut_header         | "another message begins inside the message's header, so neither was read"
  bad_encoding       | "the report's transfer encoding is unknown or damaged"
}

spec fn is_reading_of(report: Report, parsed: Report) -> Bool {
  report.recipients == parsed.recipients and parsed.problems.is_prefix_of(report.problems)
}

// `is_enclosed` means that the mail was split off from inside another message in a mailbox.
pub fn read(mail: [u8], is_enclosed: Bool = false) -> Report {
  claim if is_enclosed { fails }

  // The records come from the bounce's own report and nowhere else, and no problem is dropped.
  spec whole = mime.parse(mail, mime.Limits {}).0
  claim if succeeds {
    layout.own_report(whole) is some(own)
      and layout.multiparts_around(whole, own) is some(multiparts)
      and not tangles.is_tangled(multiparts, own)
      and is_reading_of(
        result,
        reports.parse(report_text(mail, own), layout.is_cut_short(whole, own)),
      )
  }

  // This comes first, since the parser may take such prose for the start of the body.
  if tangles.has_prose_ahead_of_type(mail) { fail Unreadable.tangled }

  // The parser's complaints are about the whole mail, and most are about the returned message,
  // which may be as malformed as it likes.
  (message, _) = mime.parse(mail, mime.Limits {})
  if message.headers.content_type().starts_with("multipart/") and message.parts.is_empty() {
    fail Unreadable.no_parts
  }

  part = layout.own_report(message) else fail Unreadable.no_report
  if is_forwarded(message) { fail Unreadable.forwarded }

  // Without a boundary, a pasted message that shares it couldn't be noticed.
  around = layout.multiparts_around(message, part) else fail Unreadable.tangled
  if tangles.is_tangled(around, part) { fail Unreadable.tangled }
  if has_cut_header(mail, around, part) { fail Unreadable.cut_header }

  var report = reports.parse(report_text(mail, part), layout.is_cut_short(message, part))

  // This comes last, so that other mail gets its usual complaint.
  if is_enclosed { fail Unreadable.enclosed }

  report.problems.append(unread_in(mail, around, part))
  report
}

// The signs of recipients outside the message's own report.
fn unread_in(mail: [u8], around: [Multipart], report: Part) -> List<reports.Problem> {
  message = around[0].part
  var problems = List<reports.Problem>()
  if layout.report_count(message) > 1 { problems.push(:more_reports) }
  if may_hold_more_mail(mail, message, report) { problems.push(:more_mail) }

  // Either of those would usually be about the same recipients.
  if problems.is_empty() and epilogues.has_recipient(mail, around, report) {
    problems.push(:after_closing)
  }

  problems
}

// A bounce that's forwarded inline has the same parts as a real one in a multipart/mixed. But only
// a server writes a multipart/report, and it may have copied the Subject of the mail that failed.
fn is_forwarded(message: Part) -> Bool {
  message.headers.content_type() != "multipart/report"
    and headers.values_in(message, "subject").first() is some(subject)
    and (subject.starts_with_no_case_ascii("fwd:") or subject.starts_with_no_case_ascii("fw:"))
}

// Whether a mailbox's next message begins in the header of this one, or of the bounce that it
// wraps. The report would then be the next one's, and the Date might not be.
fn has_cut_header(mail: [u8], around: [Multipart], report: Part) -> Bool {
  from_lines.is_at_start(mail) and around.any(multipart => {
    // The mail's first byte is left out, so that its own From line isn't found.
    header = headers.lines_in(mail[max(multipart.part.start, 1)..report.start])
    header.any(line => from_lines.is_in(line))
  })
}

fn may_hold_more_mail(mail: [u8], message: Part, report: Part) -> Bool {
  last = message.parts.last() else return false

  // With no closing boundary, the last part takes in whatever was appended to the mailbox.
  may_end_at = if last.end == message.end { report.end } else { last.end }
  (from_lines.is_at_start(mail) and has_joined_message(mail[may_end_at..]))
    or mail[last.end..].lower_ascii().contains("\ncontent-type:")
}

// Whether a mailbox's next message seems to be here, for want of an empty line ahead of it. After a
// write that was cut short, its "From " may even be in mid-line.
fn has_joined_message(text: [u8]) -> Bool {
  var follows_from_line = false, has_seen_from = false
  for line in text.split('\n') {
    if follows_from_line and headers.field_name(line) is not none { return true }
    if has_seen_from and line.lower_ascii().contains("delivery-status") { return true }

    follows_from_line = from_lines.is_at_start(line)
    if from_lines.may_be_in(line) { has_seen_from = true }
  }

  false
}

// If no blank line follows the part's header, the report begins in what was read as more of it.
// That is taken as it was sent, because `part.headers` is limited in size, and may end in
// mid-block.
fn report_text(mail: [u8], part: Part) -> Text {
  body = part.decoded_body_strict() catch _ { fail Unreadable.bad_encoding }
  header = mail[part.start..part.body_start]
  has_report_text = header.utf8_lossy().lines().any(line => {
    reports.begins_report_field(line) or recipients.has_address_label(line)
  })

  if not has_report_text { return body.utf8_lossy() }

  // Base64 never looks like a field, so only quoted-printable can have been read as a header.
  is_encoded = part.headers.transfer_encoding() == :quoted_printable
  start = if is_encoded { Part { ..part, body: header }.decoded_body_lossy() } else { copy header }
  without_own_type(concat([start, body]).utf8_lossy())
}

// Renames the first Content-Type to an extension field, which a report may have. Any later one
// still shows that another part has begun.
fn without_own_type(text: Str) -> Text {
  var at = 0
  for line in text.split('\n') {
    if fields.field_on(line)?.name == "content-type" { return "{text[..at]}X-{text[at..]}" }
    at += line.size + 1
  }

  text
}
