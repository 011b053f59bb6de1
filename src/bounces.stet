// Reads one saved bounce, from its bytes to its report.
import extra/mime
import ./layout
import ./reports { Report }

pub table Unreadable | message: Str {
  no_report          | "the message has no delivery report of its own"
  tangled            | "the report can't be told from one in the returned message, so it wasn't read"
  bad_encoding       | "the report's transfer encoding is unknown or damaged"
}

pub fn read(mail: [u8]) -> Report {
  // The parser's complaints are about the whole mail, and most are about the returned message,
  // which may be as malformed as it likes.
  (message, _) = mime.parse(mail, mime.Limits {})
  part = layout.own_report(message) else fail Unreadable.no_report
  if layout.is_tangled(message, part) { fail Unreadable.tangled }

  body = part.decoded_body_strict() catch _ { fail Unreadable.bad_encoding }
  reports.parse(body.utf8_lossy(), is_cut_short: part.end == mail.size)
}
