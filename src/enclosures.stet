// Finds the pieces of a mailbox that aren't messages of their own, but are inside an earlier one.
//
// A server should quote a "From " line in a returned message. If it doesn't, the mailbox is split
// there, and a returned bounce would pass for a real one. A missing closing boundary doesn't show
// that by itself, since a bounce that was cut short may be followed by a real one.
import extra/mime { Headers }
import ./from_lines
import ./layout

// Returns, for each piece in order, the first of the earlier ones that it begins inside.
pub fn find(pieces: [[u8]]) -> List<Int?> {
  // For each piece, the last that's inside it. And for each boundary, the pieces that left it open.
  var last_inside = List.filled_by(pieces.size, at => at), openers = Map<List<u8>, List<Int>>()
  var previous = LooseEnds {}
  for at, piece in pieces {
    ends = loose_ends(piece)
    var is_plain = not ends.may_hold_mail
    for delimiter in ends.strays {
      edit waiting = openers.get(delimiter.boundary) else continue
      opener = waiting.last() else continue
      last_inside[opener] = max(last_inside[opener], at)
      is_plain = false
      if delimiter.is_closing { _ = waiting.pop() }
    }

    for boundary in ends.open_boundaries { openers.get_or_insert(boundary, []).push(at) }

    // A plain message may only be quoting the label, unless the next piece goes on to end the part.
    if ends.awaits_returned_message and not is_plain { last_inside[at] = at + 1 }
    if previous.awaits_returned_message and ends.closes(previous) { last_inside[at - 1] = at }
    previous = ends
  }

  first_around(last_inside)
}

fn first_around(last_inside: [Int]) -> List<Int?> {
  claim result.size == last_inside.size
  claim every at, found in result { is_first_around(last_inside, at, found) }

  var around = List<Int?>(), first = 0
  for at in 0..last_inside.size {
    invariant every earlier in 0..first { last_inside[earlier] < at }

    first += last_inside[first..at].find_where(last => last >= at) else (at - first)
    around.push(if first < at { first } else { none })
  }

  around
}

// Whether `found` is the first piece that reaches this one, or is none because no piece does.
spec fn is_first_around(last_inside: [Int], at: Int, found: Int?) -> Bool {
  (every earlier in 0..(found else at) { last_inside[earlier] < at })
    and if found is some(first) { 0 <= first < at <= last_inside[first] }
}

// What may tie a piece to others.
// - `strays`: its boundary lines that belong to no multipart of its own.
// - `may_hold_mail`: whether it's a multipart/report, has a part, or is labeled as a returned
//   message. Another multipart's type alone shows nothing, since a reply may copy it from a post.
// - `open_boundaries`: the unclosed boundaries of its messages that may hold mail, and of any
//   multipart/report in those. A returned post's doesn't count, since many bounces quote the same
//   post, often just in part.
// - `last_name`: what follows the "--" on the last of its lines that begins so.
// - `awaits_returned_message`: whether it ends just where a returned message should begin.
// - `needs_part`: a message's boundary that will count as open once a part begins.
// - `depths`: for each unclosed declaration of any boundary, how many were open ahead of it.
data LooseEnds {
  strays: List<Delimiter> = [],
  may_hold_mail: Bool = false,
  open_boundaries: List<List<u8>> = [],
  last_name: [u8] = [],
  awaits_returned_message: Bool = false,
  needs_part: List<u8>? = none,
  depths: Map<List<u8>, List<Int>> = Map(),
}

// Whether this piece ends by closing the multipart whose part began last in the previous piece.
fn LooseEnds.closes(self, previous: LooseEnds) -> Bool {
  boundary = previous.last_name
  not boundary.is_empty()
    and @last_name.strip_suffix("--") == boundary
    and @strays.last() == Delimiter { boundary, is_closing: true }
}

data Delimiter { boundary: [u8], is_closing: Bool }

fn loose_ends(piece: [u8]) -> LooseEnds {
  var ends = LooseEnds {}, start = 0

  // Further messages may have been appended with no empty line ahead of them.
  for at in from_lines.find_all(piece) {
    if at == 0 or ends_with_quote_marks(piece[..at]) { continue }

    ends.add_message(piece[start..at])
    start = at
  }

  ends.add_message(piece[start..])
  ends
}

const quote_marks = ascii_set("> \t")

// Whether the text's last line has a ">", and nothing else but more of them and spaces.
fn ends_with_quote_marks(text: [u8]) -> Bool {
  before = text.trim_end_chars(quote_marks)
  before.ends_with("\n") and text[before.size..].has('>')
}

// This goes by lines and not by parts, since a piece may begin or end anywhere in a message.
fn LooseEnds.add_message(edit self, mail: [u8]) {
  from mail

  outermost = Headers.parse(mail)
  label = outermost.content_type()
  @may_hold_mail = label == "multipart/report" or not @open_boundaries.is_empty()
  if label.starts_with("multipart/") {
    @needs_part = if label == "multipart/report" { none } else { boundary_in(outermost) }
  }

  starts = mail.lower_ascii().find_all_bytes("\ncontent-type")
  for at in 0..=starts.size {
    start = if at == 0 { 0 } else { starts[at - 1] + 1 }
    section = mail[start..starts.get(at) else mail.size]
    header = Headers.parse(section)
    if boundary_in(header) is some(boundary) {
      @depths.get_or_insert(boundary, []).push(@open_boundaries.size)
      if @may_hold_mail and header.content_type() == "multipart/report" { @open(boundary) }
    }

    for line_end in section.find_all_bytes("\n--") {
      name = section[line_end + 3..].cut('\n').0.trim_end()
      if @needs_part == name {
        @open(name)
        @needs_part = none
      }

      @add_boundary_line(name)
    }

    @awaits_returned_message =
      header.raw.size == section.size and layout.is_returned_type(header.content_type())
  }

  if layout.is_returned_type(label) { @may_hold_mail = true }
}

fn LooseEnds.add_boundary_line(edit self, name: [u8]) {
  from name

  @last_name = name
  readings = delimiters_named(name)
  own = readings.first_where(one => @depths.get(one.boundary)?.last() is not none)
    else return @strays.extend(readings)

  // Closing a multipart also ends whatever was left open inside it.
  if own.is_closing and @depths[own.boundary].pop() is some(depth) {
    @open_boundaries.truncate(depth)
  }
}

// An empty boundary doesn't count, since the "-- " above any signature would match it.
fn LooseEnds.open(edit self, boundary: [u8]) {
  if boundary.is_empty() { return }

  @open_boundaries.push(boundary)
  @may_hold_mail = true
}

fn boundary_in(header: Headers) -> List<u8>? {
  boundary = try header.param_lossy("content-type", "boundary")
  copy boundary.trim_end().bytes
}

// What a line may be if it has `name` after its "--". A boundary may itself end in "--".
fn delimiters_named(name: [u8]) -> List<Delimiter> {
  opening = Delimiter { boundary: name, is_closing: false }
  boundary = name.strip_suffix("--") else return [opening]
  [opening, Delimiter { boundary, is_closing: true }]
}
