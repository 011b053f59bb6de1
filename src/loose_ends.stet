// Scans one piece of a mailbox for what may tie it to the others.
//
// This goes by lines and not by parts, since a piece may begin or end anywhere in a message.
import extra/mime { Headers }
import ./boundaries
import ./from_lines
import ./layout

// - `strays`: the piece's boundary lines that belong to no multipart of its own.
// - `open_boundaries`: the unclosed boundaries of its messages that have parts, and of any
//   multipart/report in those. A returned post's doesn't count, since many bounces quote the same
//   post, often just in part.
// - `last_name`: what follows the "--" on the last of its lines that begins so.
// - `may_hold_mail`: whether its last message has parts, or is labeled as a returned message.
// - `awaits_returned_message`: whether it ends just where a returned message should begin.
pub data LooseEnds {
  strays: List<Delimiter>,
  open_boundaries: List<List<u8>>,
  last_name: [u8],
  may_hold_mail: Bool,
  awaits_returned_message: Bool,
}

pub data Delimiter { boundary: [u8], is_closing: Bool }

// The piece begins with its From line.
pub fn of(piece: [u8]) -> LooseEnds {
  var scan = Scan {}
  for mail in messages_in(piece) { scan.add_message(mail) }

  may_hold_mail = scan.has_parts() or layout.is_returned_type(scan.label)
  LooseEnds {
    strays: take scan.strays,
    open_boundaries: take scan.open_boundaries,
    last_name: scan.last_name,
    may_hold_mail,
    awaits_returned_message: scan.last_section is some(section) and section.is_returned_label(),
  }
}

// Further messages may have been appended with no empty line ahead of them.
fn messages_in(piece: [u8]) -> List<[u8]> {
  var messages = List<[u8]>(), start = 0

  // The piece's first byte is left out, so that its own From line isn't looked at.
  for at in from_lines.find_unquoted(piece[1..]) {
    messages.push(piece[start..at + 1])
    start = at + 1
  }

  messages.push(piece[start..])
  messages
}

// A stretch of a message that has at most one Content-Type, and the header that it begins with.
data Section { text: [u8], header: Headers }

// Cuts the mail ahead of each line that begins like a Content-Type field.
fn sections_of(mail: [u8]) -> List<[u8]> {
  cuts = mail.lower_ascii().find_all_bytes("\ncontent-type")
  List.filled_by(cuts.size + 1, at => {
    start = if at == 0 { 0 } else { cuts[at - 1] + 1 }
    mail[start..cuts.get(at) else mail.size]
  })
}

// Whether this is a returned message's label, with nothing after its header.
fn Section.is_returned_label(self) -> Bool {
  @header.raw.size == @text.size and layout.is_returned_type(@header.content_type())
}

// The state of a scan. The fields that LooseEnds has too mean the same, for the text so far.
// - `label`: the current message's own type.
// - `has_been_open`: whether a boundary has been open at any point in the current message.
// - `needs_part`: a message's boundary that will count as open once a part begins.
// - `depths`: for each unclosed declaration of any boundary, how many were open ahead of it.
data Scan {
  strays: List<Delimiter> = [],
  open_boundaries: List<List<u8>> = [],
  last_name: [u8] = [],
  last_section: Section? = none,
  label: Text = "",
  has_been_open: Bool = false,
  needs_part: List<u8>? = none,
  depths: Map<List<u8>, List<Int>> = Map(),
}

// Whether the current message has parts, or is inside one that has. Only the type multipart/report
// is taken at its word, since a reply may copy another multipart's type from a post.
fn Scan.has_parts(self) -> Bool { @label == "multipart/report" or @has_been_open }

fn Scan.add_message(edit self, mail: [u8]) {
  from mail

  @begin_message(Headers.parse(mail))
  for section in sections_of(mail) { @add_section(section) }
}

fn Scan.begin_message(edit self, header: Headers) {
  @label = header.content_type()
  @has_been_open = not @open_boundaries.is_empty()
  if @label.starts_with("multipart/") {
    @needs_part = if @label == "multipart/report" { none } else { name_declared_in(header) }
  }
}

fn Scan.add_section(edit self, text: [u8]) {
  from text

  header = Headers.parse(text)
  @add_declaration(header)
  for line_end in text.find_all_bytes("\n--") {
    @add_boundary_line(text[line_end + 3..].cut('\n').0.trim_end())
  }

  @last_section = Section { text, header }
}

fn Scan.add_declaration(edit self, header: Headers) {
  boundary = name_declared_in(header) else return
  @depths.get_or_insert(boundary, []).push(@open_boundaries.size)
  if @has_parts() and header.content_type() == "multipart/report" { @open(boundary) }
}

// `name` is what follows the line's "--".
fn Scan.add_boundary_line(edit self, name: [u8]) {
  from name

  @last_name = name
  if @needs_part == name {
    @open(name)
    @needs_part = none
  }

  readings = delimiters_named(name)
  own = readings.first_where(one => @depths.get(one.boundary)?.last() is not none)
    else return @strays.extend(readings)

  // Closing a multipart also ends whatever was left open inside it.
  if own.is_closing and @depths[own.boundary].pop() is some(depth) {
    @open_boundaries.truncate(depth)
  }
}

// An empty boundary doesn't count, since the "-- " above any signature would match it.
fn Scan.open(edit self, boundary: [u8]) {
  if boundary.is_empty() { return }

  @open_boundaries.push(boundary)
  @has_been_open = true
}

// The boundary in the form that a boundary line's name has.
fn name_declared_in(header: Headers) -> List<u8>? {
  boundary = try boundaries.declared_in(header)
  copy boundary.trimmed().bytes
}

// What a line may be if it has `name` after its "--". A boundary may itself end in "--".
fn delimiters_named(name: [u8]) -> List<Delimiter> {
  opening = Delimiter { boundary: name, is_closing: false }
  boundary = name.strip_suffix("--") else return [opening]
  [opening, Delimiter { boundary, is_closing: true }]
}
