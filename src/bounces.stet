// Reads one saved bounce, from its bytes to its report.
import extra/mime { Part }
import ./layout
import ./reports { Report }

pub table Unreadable | message: Str {
  no_report          | "the message has no delivery report of its own"
  no_parts           | "the message's MIME boundary is missing, so its parts can't be found"
  tangled            | "the report can't be told from one in the returned message, so it wasn't read"
  bad_encoding       | "the report's transfer encoding is unknown or damaged"
}

pub fn read(mail: [u8]) -> Report {
  // The parser's complaints are about the whole mail, and most are about the returned message,
  // which may be as malformed as it likes.
  (message, _) = mime.parse(mail, mime.Limits {})
  if message.headers.content_type().starts_with("multipart/") and message.parts.is_empty() {
    fail Unreadable.no_parts
  }

  part = layout.own_report(message) else fail Unreadable.no_report
  if layout.is_tangled(message, part) { fail Unreadable.tangled }

  var report = reports.parse(report_text(part), is_cut_short: part.end == mail.size)
  if may_hold_more_mail(mail, message) { report.problems.push(:more_mail) }
  report
}

// A mailbox file isn't split, because a returned message can begin with a "From " line too, and
// would then be read as a bounce in its own right.
fn may_hold_more_mail(mail: [u8], message: Part) -> Bool {
  if mail.starts_with("From ") and (mail.contains("\n\nFrom ") or mail.contains("\n\r\nFrom ")) {
    return true
  }

  last = message.parts.last() else return false
  mail[last.end..].lower_ascii().contains("\ncontent-type:")
}

// If no blank line follows the part's header, the report's first block has been read as more of it.
fn report_text(part: Part) -> Text {
  body = part.decoded_body_strict() catch _ { fail Unreadable.bad_encoding }
  has_first_block =
    part.headers.get("reporting-mta") is not none or part.headers.get("final-recipient") is not none
  if not has_first_block { return body.utf8_lossy() }

  var first_block = ""
  for field in part.headers.fields() {
    if not field.name.equals_no_case_ascii("content-type") {
      first_block.add(field.raw.utf8_lossy())
    }
  }

  "{first_block}\n{body.utf8_lossy()}"
}
