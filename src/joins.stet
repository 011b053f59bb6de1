// Notices another message that's joined to a bounce, as one is after a write that was cut short or
// with no empty line between them.
import extra/mime { Part }
import ./from_lines
import ./headers
import ./layout { Multipart }

// Whether a mailbox's next message begins in the header of this one, or of the bounce that it
// wraps. The report would then be the next one's, and the Date might not be.
pub fn has_cut_header(mail: [u8], around: [Multipart], report: Part) -> Bool {
  from_lines.is_at_start(mail) and around.any(multipart => {
    // The mail's first byte is left out, so that its own From line isn't found.
    header = headers.lines_in(mail[max(multipart.part.start, 1)..report.start])
    header.any(line => from_lines.is_in(line))
  })
}

// Whether another message seems to come after this one's report.
pub fn may_hold_more_mail(mail: [u8], message: Part, report: Part) -> Bool {
  last = message.parts.last() else return false

  // With no closing boundary, the last part takes in whatever was appended to the mailbox.
  may_end_at = if last.end == message.end { report.end } else { last.end }
  (from_lines.is_at_start(mail) and has_joined_message(mail[may_end_at..]))
    or mail[last.end..].lower_ascii().contains("\ncontent-type:")
}

// Whether a mailbox's next message seems to be here, for want of an empty line ahead of it. After a
// write that was cut short, its "From " may even be in mid-line.
fn has_joined_message(text: [u8]) -> Bool {
  var follows_from_line = false, has_seen_from = false
  for line in text.split('\n') {
    if follows_from_line and headers.field_name(line) is not none { return true }
    if has_seen_from and line.lower_ascii().contains("delivery-status") { return true }

    follows_from_line = from_lines.is_at_start(line)
    if from_lines.may_be_in(line) { has_seen_from = true }
  }

  false
}
