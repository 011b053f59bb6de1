// Notices a message that was pasted into a bounce with nothing to set it apart, so that its report
// would pass for the bounce's own.
import extra/mime { Part }
import ./boundaries { Boundary }
import ./from_lines
import ./headers
import ./layout { Multipart }

// Whether the report may only seem to be the message's own, because another message was pasted in
// ahead of it and the two have run together. The second's header may have joined the first's, it
// may pass for a wrapped bounce, or it may use the same boundary, so that its parts are read as the
// first's.
pub fn is_tangled(around: [Multipart], report: Part) -> Bool {
  around.any(multipart => {
    may_be_two_headers(multipart.part)
      or begins_with_pasted_bounce(multipart.part, report)
      or shares_boundary(multipart, report)
  })
}

// Two headers that have run together have two From fields, or have the prose between them.
fn may_be_two_headers(message: Part) -> Bool {
  headers.values_in(message, "from").size > 1 or has_prose_ahead_of_type(message.headers.raw)
}

// A gateway that wraps a bounce leaves none of the mail's own fields on it, and adds no report.
fn begins_with_pasted_bounce(message: Part, report: Part) -> Bool {
  first = message.parts[0]
  if ["from", "received"].any(name => not headers.values_in(first, name).is_empty()) { return true }

  layout.is_wrapped(message, report)
    and message.parts.get(1) is some(second)
    and layout.is_report(second)
}

// Whether the mail's header has a line that's neither a field nor a fold ahead of its Content-Type.
// This reads the lines as they were sent, since extra/mime leaves some of those out of its fields.
pub fn has_prose_ahead_of_type(mail: [u8]) -> Bool {
  var has_prose = false
  for at, line in headers.lines_in(mail.strip_prefix("\u{feff}") else mail) {
    if headers.field_name(line) is some(name) {
      if name.equals_no_case_ascii("content-type") { return has_prose }
    } else if not headers.is_indented(line) and not (at == 0 and from_lines.is_at_start(line)) {
      has_prose = true
    }
  }

  false
}

fn shares_boundary(multipart: Multipart, report: Part) -> Bool {
  ahead = multipart.part.body[..report.start - multipart.part.body_start]
  [ahead, as_quoted_printable(ahead)[..]].any(text => declares_boundary(text, multipart.boundary))
}

// What the text says if it's in quoted-printable, as a pasted message may be.
fn as_quoted_printable(text: [u8]) -> List<u8> {
  var decoder = mime.Decoder.new(:quoted_printable), decoded = List<u8>()
  decoder.push(text, edit decoded)
  decoder.end_lossy(edit decoded)
  decoded
}

// Whether the text has this boundary in a Content-Type field, however that's spelled, or has it
// after "boundary=" anywhere, since pasting may have damaged the field.
fn declares_boundary(text: [u8], boundary: Boundary) -> Bool {
  lowered = text.lower_ascii()
  starts = lowered.find_all_bytes("content-type")
  for at, start in starts {
    header = mime.Headers.parse(text[start..starts.get(at + 1) else text.size])
    if boundaries.declared_in(header)?.trimmed() == boundary.trimmed() { return true }
  }

  wanted = boundary.declared.lower_ascii()
  var rest = lowered[..]
  while rest.cut_bytes("boundary") is (_, some(after)) {
    rest = after
    value = after.trim_start().strip_prefix("=") else continue
    if begins_with_value(value, wanted) { return true }
  }

  false
}

const parameter_ends = ascii_set("\"; \t\r\n(")

fn begins_with_value(text: [u8], value: Str) -> Bool {
  written = text.trim_start()
  after = (written.strip_prefix("\"") else written).strip_prefix(value) else return false
  after.is_empty() or parameter_ends.has(after[0])
}
