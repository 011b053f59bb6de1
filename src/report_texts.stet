// Gets a report's text out of its MIME part.
import extra/mime { Part }
import ./fields
import ./recipients
import ./reports

// Fails if the part's transfer encoding is unknown or damaged.
//
// If no blank line follows the part's header, the report begins in what was read as more of it.
// That is taken as it was sent, because `part.headers` is limited in size, and may end in
// mid-block.
pub fn of(mail: [u8], part: Part) -> Text {
  body = part.decoded_body_strict()
  header = mail[part.start..part.body_start]
  has_report_text = header.utf8_lossy().lines().any(line => {
    reports.begins_report_field(line) or recipients.has_address_label(line)
  })

  if not has_report_text { return body.utf8_lossy() }

  // Base64 never looks like a field, so only quoted-printable can have been read as a header.
  is_encoded = part.headers.transfer_encoding() == :quoted_printable
  start = if is_encoded { Part { ..part, body: header }.decoded_body_lossy() } else { copy header }
  with_own_type_renamed(concat([start, body]).utf8_lossy())
}

// Renames the first Content-Type to an extension field, which a report may have. Any later one
// still shows that another part has begun.
fn with_own_type_renamed(text: Str) -> Text {
  var at = 0
  for line in text.split('\n') {
    if fields.field_on(line)?.name == "content-type" { return "{text[..at]}X-{text[at..]}" }
    at += line.size + 1
  }

  text
}
