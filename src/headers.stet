// Reads a mail's header as it was sent, where extra/mime would leave some of it out.
import extra/mime { Part }

const indents = ascii_set(" \t")

pub fn is_indented(line: [u8]) -> Bool { line.first() is some(c) and indents.has(c) }

// A name in a mail's header may have any visible character (RFC 5322, section 2.2).
pub fn field_name(line: [u8]) -> [u8]? {
  (before, some(_)) = line.cut(':') else return none
  name = before.trim_end_chars(indents)
  if not name.is_empty() and name.all(c => c is '!'..='~') { name } else { none }
}

// The values of the part's fields with this name. extra/mime may end a header at a badly wrapped
// line, so a multipart's is read on from there, up to an empty line or its first part.
pub fn values_in(part: Part, name: Str) -> List<List<u8>> {
  values = part.headers.get_all(name)
  first = part.parts.first() else return values
  if part.headers.raw.ends_with("\n\n") or part.headers.raw.ends_with("\n\r\n") { return values }

  var rest = List<u8>()
  for line in lines_in(part.body[..first.start - part.body_start]) {
    is_fold = is_indented(line) and not rest.is_empty()
    if is_fold or field_name(line) is not none { rest.extend(concat([line, "\n"])) }
  }

  values + mime.Headers.parse(rest).get_all(name)
}

// The lines ahead of the first empty one, as they were sent.
pub fn lines_in(mail: [u8]) -> List<[u8]> {
  var lines = List<[u8]>()
  for line in mail.split('\n') {
    if line.is_empty() or line == "\r" { break }
    lines.push(line)
  }

  lines
}
