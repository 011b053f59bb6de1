// Reads when a bounce was sent, from its own Date field (RFC 5322, sections 3.3 and 4.3).
import zone
import extra/mime
import ./fields

pub table Undated | message: Str {
  missing         | "the message has no Date"
  unreadable      | "the message's Date can't be read"
  no_zone         | "the message's Date has no known zone"
}

// Only the outermost header is looked at, since a returned message has a Date too.
pub fn sent_at(mail: [u8]) -> Moment {
  value = mime.Headers.parse(mail).get("date") else fail Undated.missing
  parse(value.utf8_lossy())
}

// The library also reads looser forms, and guesses at them: it takes a missing time for midnight,
// and a comment for the zone. A guess could add a day to someone's count, so it isn't given those.
fn parse(value: Str) -> Moment {
  text = without_filler(value)
  (before, after) = text.cut(',')
  words = (after else before).words().list()
  [day, _, _, clock, ..] = words else fail Undated.unreadable
  if words.size > 5 or not day[0].is_digit() or not clock.has(':') { fail Undated.unreadable }

  parsed = zone.parse_email_date(text) else fail Undated.unreadable
  if parsed.offset is none { fail Undated.no_zone }
  if parsed.local_time().date.year < 1900 { fail Undated.unreadable }
  moment = parsed.moment() else fail Undated.unreadable

  // A leap second would otherwise fall on the next day.
  if clock.ends_with(":60") { moment - 1ms } else { moment }
}

// Puts a space for each comment, and removes the spaces that may be around a time's colons.
fn without_filler(value: Str) -> Text {
  fields.without_comments(value.replace("(", " (")).split(':').map(piece => piece.trim()).join(":")
}
