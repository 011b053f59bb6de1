// Recognizes the line that a server writes ahead of each message in a mailbox, such as
// "From MAILER-DAEMON Tue Dec  8 09:00:00 2026". After a write that was cut short, the next one may
// begin anywhere in a line, and only its sender and time tell it from prose.

const weekdays: List<Text> = ["Mon", "Tue", "Wed", "Thu", "Fri", "Sat", "Sun"]

const months: List<Text> = [
  "Jan", "Feb", "Mar", "Apr", "May", "Jun", "Jul", "Aug", "Sep", "Oct", "Nov", "Dec",
]

const digits = ascii_set("0123456789")

// Returns the offset of each "From " that a sender and a time follow on the same line.
pub fn find_all(text: [u8]) -> List<Int> {
  var found = List<Int>()
  starts = text.find_all_bytes("From ")
  for at, start in starts {
    if has_sender_and_time(text[start..starts.get(at + 1) else text.size].cut('\n').0) {
      found.push(start)
    }
  }

  found
}

// Some servers leave out the seconds, or put a zone ahead of the year.
fn has_sender_and_time(line: [u8]) -> Bool {
  words = line.words_n(8)
  [_, _, weekday, month, day, clock, ..] = words else return false
  weekdays.any(name => name.bytes == weekday)
    and months.any(name => name.bytes == month)
    and is_short_number(day)
    and clock.has(':')
    and clock.split(':').all(number => is_short_number(number))
    and words[6..].any(year => year.span(digits).size == 4)
}

fn is_short_number(word: [u8]) -> Bool { 1 <= word.size <= 2 and word.all(c => c.is_digit()) }
