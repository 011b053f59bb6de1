// Finds a bounce's own report among its MIME parts.
//
// This isn't a search of the tree. It looks only where RFC 6522 puts the report: as the second
// part, after a note for people to read, or as the first if there's no note. Whatever comes later
// may be the returned message, however it's labeled.
import extra/mime { Part }
import ./from_lines

// A `wrapper` is what a gateway puts around a bounce to add a footer or a signature. Some servers
// use one in place of multipart/report too.
type Kind = report | returned_message | bounce | wrapper | other

table kind_of_type(content_type: Str) -> Kind {
  "message/delivery-status" or "message/global-delivery-status" => :report
  "message/rfc822" or "message/global"    => :returned_message
  "text/rfc822-headers" or "message/global-headers" => :returned_message
  "multipart/report"                      => :bounce
  "multipart/mixed" or "multipart/signed" => :wrapper
  else                                    => :other
}

fn kind(part: Part) -> Kind { kind_of_type(part.headers.content_type()) }

pub fn is_returned_type(content_type: Str) -> Bool {
  kind_of_type(content_type) == :returned_message
}

// A part with a mail's own fields is a message that was pasted in with no label around it.
pub fn is_returned(part: Part) -> Bool {
  kind(part) == :returned_message
    or part.headers.get("from") is not none
    or part.headers.get("received") is not none
}

// The claims' terms spell out the types and fields again, and mustn't call the functions above, or
// a slip there would change the claims too.

spec fn is_labeled_report(part: Part) -> Bool {
  part.headers.content_type() is "message/delivery-status" | "message/global-delivery-status"
}

spec fn may_be_returned(part: Part) -> Bool {
  part.headers.content_type() is "message/rfc822" | "message/global"
    or part.headers.content_type() is "text/rfc822-headers" | "message/global-headers"
    or part.headers.get("from") is not none
    or part.headers.get("received") is not none
}

spec fn is_gateway_wrapper(part: Part) -> Bool {
  part.headers.content_type() is "multipart/mixed" | "multipart/signed"
}

spec fn may_hold_report(part: Part) -> Bool {
  part.headers.content_type() == "multipart/report" or is_gateway_wrapper(part)
}

// Whether `found` is below `parent`, and neither it nor any part on the way down to it is a
// returned message or has one as an earlier sibling.
spec fn is_outside_returned(parent: Part, found: Part) -> Bool {
  may_hold_report(parent) and any at in 0..parent.parts.size {
    (every earlier in 0..=at { not may_be_returned(parent.parts[earlier]) })
      and (identical(parent.parts[at], found) or is_outside_returned(parent.parts[at], found))
  }
}

// Whether `found` is the first or second part of the message, or of a bounce that's wrapped as the
// first part. A returned message with no label at all could be anywhere else.
spec fn is_in_place(message: Part, found: Part) -> Bool {
  (any at in 0..min(2, message.parts.size) { identical(message.parts[at], found) })
    or (is_gateway_wrapper(message)
      and message.parts.size > 0
      and is_in_place(message.parts[0], found))
}

// Whether the message has a report in place, and nothing that may be a returned message is in the
// way.
spec fn has_clear_report(message: Part) -> Bool {
  parts = message.parts
  may_hold_report(message)
    and parts.size > 0
    and not may_be_returned(parts[0])
    and (is_labeled_report(parts[0])
      or (parts.size > 1 and is_labeled_report(parts[1]) and not may_be_returned(parts[1]))
      or (is_gateway_wrapper(message) and has_clear_report(parts[0])))
}

// Whether these are a note and then a report, as RFC 6522 lays them out.
spec fn is_standard(message: Part) -> Bool {
  message.headers.content_type() == "multipart/report"
    and message.parts.size >= 2
    and not is_labeled_report(message.parts[0])
    and is_labeled_report(message.parts[1])
    and not may_be_returned(message.parts[0])
    and not may_be_returned(message.parts[1])
}

pub fn own_report(message: Part) -> read Part? {
  claim if result is some(found) {
    is_labeled_report(found) and is_outside_returned(message, found) and is_in_place(message, found)
  }

  claim (result is not none) == has_clear_report(message)
  claim if is_standard(message) { result is some(found) and identical(found, message.parts[1]) }

  if kind(message) is not :bounce | :wrapper { return none }

  first = try message.parts.get(0)
  if is_returned(first) { return none }
  if kind(first) == :report { return first }
  if kind(message) == :wrapper and own_report(first) is some(wrapped) { return wrapped }

  second = try message.parts.get(1)
  if kind(second) == :report and not is_returned(second) { second } else { none }
}

// Counts the reports anywhere in the message, except in a returned message.
pub fn report_count(message: Part) -> Int {
  message.parts.sum(part => {
    if is_returned(part) { 0 } else if kind(part) == :report { 1 } else { report_count(part) }
  })
}

// Whether the message's own report is inside its first part.
fn is_wrapped(message: Part, report: Part) -> Bool {
  first = message.parts[0]
  first.start < report.start < first.end
}

// The message's wrappers, from the outermost in, and then the bounce whose part its report is.
pub fn multiparts_around(message: Part, report: Part) -> List<read Part> {
  var around: List<read Part> = [message]
  if is_wrapped(message, report) { around.append(multiparts_around(message.parts[0], report)) }
  around
}

// Whether the bounce ends with no boundary after its report. A wrapper's boundary doesn't count,
// since a gateway may have wrapped a bounce that was already cut short.
pub fn is_cut_short(message: Part, report: Part) -> Bool {
  report.end == message.end
    or (is_wrapped(message, report) and is_cut_short(message.parts[0], report))
}

// Whether the report may only seem to be the message's own, because another message was pasted in
// ahead of it and the two have run together. The second's header may have joined the first's, it
// may pass for a wrapped bounce, or it may use the same boundary, so that its parts are read as the
// first's.
pub fn is_tangled(message: Part, report: Part) -> Bool {
  if may_be_two_headers(message) or begins_with_pasted_bounce(message, report) { return true }

  boundary = message.headers.param_lossy("content-type", "boundary") else return true
  ahead = message.body[..report.start - message.body_start]
  if [ahead, as_quoted_printable(ahead)[..]].any(text => declares_boundary(text, boundary)) {
    return true
  }

  is_wrapped(message, report) and is_tangled(message.parts[0], report)
}

// Two headers that have run together have two From fields, or have the prose between them.
fn may_be_two_headers(message: Part) -> Bool {
  header_values(message, "from").size > 1 or has_prose_ahead_of_type(message.headers.raw)
}

// A gateway that wraps a bounce leaves none of the mail's own fields on it, and adds no report.
fn begins_with_pasted_bounce(message: Part, report: Part) -> Bool {
  first = message.parts[0]
  if ["from", "received"].any(name => not header_values(first, name).is_empty()) { return true }

  is_wrapped(message, report)
    and message.parts.get(1) is some(second)
    and kind(second) == :report
    and not is_returned(second)
}

// The values of the part's fields with this name. extra/mime may end a header at a badly wrapped
// line, so a multipart's is read on from there, up to an empty line or its first part.
pub fn header_values(part: Part, name: Str) -> List<List<u8>> {
  values = part.headers.get_all(name)
  first = part.parts.first() else return values
  if part.headers.raw.ends_with("\n\n") or part.headers.raw.ends_with("\n\r\n") { return values }

  var rest = List<u8>()
  for line in header_lines(part.body[..first.start - part.body_start]) {
    is_fold = indents.has(line[0]) and not rest.is_empty()
    if is_fold or header_field_name(line) is not none { rest.extend(concat([line, "\n"])) }
  }

  values + mime.Headers.parse(rest).get_all(name)
}

// The lines ahead of the first empty one, as they were sent.
pub fn header_lines(mail: [u8]) -> List<[u8]> {
  var lines = List<[u8]>()
  for line in mail.split('\n') {
    if line.is_empty() or line == "\r" { break }
    lines.push(line)
  }

  lines
}

// Whether the mail's header has a line that's neither a field nor a fold ahead of its Content-Type.
// This reads the lines as they were sent, since extra/mime leaves some of those out of its fields.
pub fn has_prose_ahead_of_type(mail: [u8]) -> Bool {
  var has_prose = false
  for at, line in header_lines(mail.strip_prefix("\u{feff}") else mail) {
    if header_field_name(line) is some(name) {
      if name.equals_no_case_ascii("content-type") { return has_prose }
    } else if not indents.has(line[0]) and not (at == 0 and from_lines.is_at_start(line)) {
      has_prose = true
    }
  }

  false
}

const indents = ascii_set(" \t")

// A name in a mail's header may have any visible character (RFC 5322, section 2.2).
pub fn header_field_name(line: [u8]) -> [u8]? {
  (before, some(_)) = line.cut(':') else return none
  name = before.trim_end_chars(indents)
  if not name.is_empty() and name.all(c => c is '!'..='~') { name } else { none }
}

// What the text says if it's in quoted-printable, as a pasted message may be.
fn as_quoted_printable(text: [u8]) -> List<u8> {
  var decoder = mime.Decoder.new(:quoted_printable), decoded = List<u8>()
  decoder.push(text, edit decoded)
  decoder.end_lossy(edit decoded)
  decoded
}

// Whether the text has this boundary in a Content-Type field, however that's spelled, or has it
// after "boundary=" anywhere, since pasting may have damaged the field.
fn declares_boundary(text: [u8], boundary: Str) -> Bool {
  lowered = text.lower_ascii()
  starts = lowered.find_all_bytes("content-type")
  for at, start in starts {
    header = mime.Headers.parse(text[start..starts.get(at + 1) else text.size])
    if header.param_lossy("content-type", "boundary")?.trim_end() == boundary.trim_end() {
      return true
    }
  }

  wanted = boundary.lower_ascii()
  var rest = lowered[..]
  while rest.cut_bytes("boundary") is (_, some(after)) {
    rest = after
    value = after.trim_start().strip_prefix("=") else continue
    if begins_with_value(value, wanted) { return true }
  }

  false
}

const parameter_ends = ascii_set("\"; \t\r\n(")

fn begins_with_value(text: [u8], value: Str) -> Bool {
  written = text.trim_start()
  after = (written.strip_prefix("\"") else written).strip_prefix(value) else return false
  after.is_empty() or parameter_ends.has(after[0])
}
