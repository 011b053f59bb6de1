// Recognizes the line that a server writes ahead of each message in a mailbox, such as
// "From MAILER-DAEMON Tue Dec  8 09:00:00 2026". After a write that was cut short, the next one may
// begin anywhere in a line, and only its sender and time tell it from prose. One that has them is
// called full.
//
// There are two ideas here of what's quoted, because a mistake costs the callers opposite things.
// `find_unquoted` leads to refusing other messages, which a plain reply must never cause, so it
// passes over any quoting that a person may write. `may_be_in` only leads to a complaint, without
// which a bounce would be lost in silence, so it passes over nothing but a server's own ">From ".

const weekdays: List<Text> = ["Mon", "Tue", "Wed", "Thu", "Fri", "Sat", "Sun"]

const months: List<Text> = [
  "Jan", "Feb", "Mar", "Apr", "May", "Jun", "Jul", "Aug", "Sep", "Oct", "Nov", "Dec",
]

const digits = ascii_set("0123456789")
const quote_marks = ascii_set("> \t")

// Where a message may begin, "From " alone is enough, as it is for splitting a mailbox.
pub fn is_at_start(text: [u8]) -> Bool { text.starts_with("From ") }

// Whether a full From line begins anywhere in the text, quoted or not.
pub fn is_in(text: [u8]) -> Bool { not find_all(text).is_empty() }

// Whether any From line may begin in this line. The one in an opening ">From " counts only if it's
// full, in case a cut came just after a ">".
pub fn may_be_in(line: [u8]) -> Bool {
  if line.starts_with(">") and line.trim_start_chars(">").strip_prefix("From ") is some(rest) {
    return rest.contains("From ") or is_in(line)
  }

  line.contains("From ")
}

// Returns the offset of each full From line, except for those that are quoted as in a reply.
pub fn find_unquoted(text: [u8]) -> List<Int> {
  var found = find_all(text)
  found.retain(at => not ends_with_quote_marks(text[..at]))
  found
}

// Whether the text's last line has a ">", and nothing else but more of them and spaces.
fn ends_with_quote_marks(text: [u8]) -> Bool {
  before = text.trim_end_chars(quote_marks)
  before.ends_with("\n") and text[before.size..].has('>')
}

// Returns the offset of each "From " that a sender and a time follow on the same line.
fn find_all(text: [u8]) -> List<Int> {
  var found = List<Int>()
  starts = text.find_all_bytes("From ")
  for at, start in starts {
    if has_sender_and_time(text[start..starts.get(at + 1) else text.size].cut('\n').0) {
      found.push(start)
    }
  }

  found
}

// Some servers leave out the seconds, or put a zone ahead of the year.
fn has_sender_and_time(line: [u8]) -> Bool {
  words = line.words_n(8)
  [_, _, weekday, month, day, clock, ..] = words else return false
  weekdays.any(name => name.bytes == weekday)
    and months.any(name => name.bytes == month)
    and is_short_number(day)
    and clock.has(':')
    and clock.split(':').all(number => is_short_number(number))
    and words[6..].any(year => year.span(digits).size == 4)
}

fn is_short_number(word: [u8]) -> Bool { 1 <= word.size <= 2 and word.all(c => c.is_digit()) }
