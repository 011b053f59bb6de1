// The syntax of a delivery report (RFC 3464, section 2.1): blocks of "Name: value" fields, with
// blank lines between the blocks. This module knows the fields' names, since they show where a
// server's explanation ends, but not what their values mean.
import ./syntax { begins_field, is_unfolding, name_on, text_on }

// The name is in lower case, and the value is unfolded and trimmed. Text that begins a block
// without a name is a field whose name is empty.
pub data Field { name: Text, value: Text, has_unindented_line: Bool = false }

pub type Block = List<Field>

// The fields that are about the whole message (section 2.2).
const summary_names: List<Text> = [
  "reporting-mta", "dsn-gateway", "received-from-mta", "original-envelope-id", "arrival-date",
]

// The fields that are about one recipient (section 2.3).
pub const recipient_names: List<Text> = [
  "original-recipient", "final-recipient", "action", "status", "remote-mta", "diagnostic-code",
  "last-attempt-date", "final-log-id", "will-retry-until",
]

// Whether RFC 3464 defines this field.
pub fn is_in_rfc_3464(field: Field) -> Bool {
  recipient_names.has(field.name) or summary_names.has(field.name)
}

const name_characters =
  ascii_set_where(c => c is 'a'..='z' | 'A'..='Z' | '0'..='9' | '-' | '_' | '.')

// RFC 822's atom, and the dot that's in types such as "X.400".
const atom_characters = ascii_set_where(c => c is '!'..='~' and not `()<>@,;:\"[]`.has(c))

fn is_atom(text: Str) -> Bool { text.bytes.skip(0, atom_characters) == text.size }

// An extension field's name may be any atom after its "X-" (RFC 3464, section 2.4).
fn is_extension_name(text: Str) -> Bool {
  (text.starts_with("X-") or text.starts_with("x-")) and is_atom(text)
}

// Other names have to be plainer, so that an unindented line of prose isn't taken for a field.
fn is_name(text: Str) -> Bool {
  not text.is_empty() and text[0].is_letter() and text.bytes.skip(0, name_characters) == text.size
}

// Returns the field that begins on this line, if one does.
pub fn field_on(line: Str) -> Field? {
  claim (result is not none) == begins_field(line)
  claim if result is some(field) { field.name == name_on(line) and field.value == text_on(line) }

  // A folded line never begins a field, whatever it says.
  claim if line.starts_with(" ") or line.starts_with("\t") { result is none }

  (before, some(value)) = line.cut(':') else return none
  name = before.trim_end()
  is_link = value.starts_with("//")  // Servers' explanations often have a line that's a URL.
  if not is_extension_name(name) and (not is_name(name) or is_link) { return none }
  Field { name: name.lower_ascii(), value: value.trim() }
}

// Whether what looks like a new field, such as "Reason: spam", is more of the explanation that ends
// the block.
fn continues_explanation(block: [Field], next: Field) -> Bool {
  block.last()?.name == "diagnostic-code" and not ends_explanation(next)
}

fn ends_explanation(field: Field) -> Bool {
  claim result == syntax.is_known_name(field.name)

  is_in_rfc_3464(field) or field.name == "localized-diagnostic" or field.name.starts_with("x-")
}

// Adds a further line of the value. The fold and its indentation become one space.
fn Field.continue_with(edit self, line: Str) {
  if not line.starts_with(" ") and not line.starts_with("\t") { @has_unindented_line = true }

  piece = line.trim()
  if not @value.is_empty() and not piece.is_empty() { @value.push(' ') }
  @value.add(piece)
}

// Only an empty line ends a block. A line of spaces is part of a fold, as in RFC 5322, section 4.2.
pub fn blocks(lines: [Str]) -> List<Block> {
  claim syntax.are_blocks_of(result, lines)

  paragraphs = lines.split_where(line => line.is_empty())
  var found = List<Block>()
  for at, paragraph in paragraphs {
    invariant syntax.are_unfoldings(found, paragraphs[..at])

    block = unfold(paragraph)
    if not block.is_empty() { found.push(block) }
  }

  found
}

fn unfold(lines: [Str]) -> Block {
  claim is_unfolding(result, lines)

  var block = Block()
  for at, line in lines {
    invariant is_unfolding(block, lines[..at])

    if field_on(line) is some(field) and not continues_explanation(block, field) {
      block.push(field)
    } else if edit block.last() is some(field) {
      field.continue_with(line)
    } else if not line.is_blank() {
      block.push(Field { name: "", value: line.trim() })
    }
  }

  block
}

// Returns the value of the first field with this name, or none if it's missing or empty.
pub fn value_of(block: [Field], name: Str) -> Text? {
  field = try block.first_where(field => field.name == name)
  if field.value.is_empty() { none } else { field.value }
}

// A value such as "rfc822; ann@example.com". Its type is in lower case.
pub data Typed { type_name: Text?, text: Text }

// Some servers leave the type out, so a semicolon counts only if it follows a single word.
pub fn typed(value: Str) -> Typed {
  if find_semicolon(value) is some(at) {
    type_name = without_comments(value[..at]).lower_ascii()
    is_word = not type_name.is_empty() and type_name[0].is_letter() and is_atom(type_name)
    if is_word { return Typed { type_name, text: value[at + 1..].trim() } }
  }

  Typed { type_name: none, text: value }
}

// Finds the first semicolon that isn't in a comment.
fn find_semicolon(value: Str) -> Int? {
  var depth = 0, is_escaped = false
  for at, c in value.bytes {
    match c {
      _ if is_escaped => {}
      '(' => depth += 1
      ')' if depth > 0 => depth -= 1
      ';' if depth == 0 => return at
      else => {}
    }

    is_escaped = c == '\\' and not is_escaped
  }

  none
}

// Returns the server that a field such as Remote-MTA names.
pub fn server_name(block: [Field], name: Str) -> Text? { bare_server(try value_of(block, name)) }

pub fn bare_server(value: Str) -> Text { without_comments(typed(value).text) }

// Returns the value without its comments, which are in parentheses and may nest. Parentheses in a
// quoted string are kept. So is the whole value if a comment never ends.
pub fn without_comments(value: Str) -> Text {
  claim if not value.has('(') { result == value.trim() }

  var kept = "", depth = 0, is_quoted = false, is_escaped = false
  for c in value.chars {
    invariant if not value.has('(') { depth == 0 and kept + _rest == value }

    was_in_comment = depth > 0
    if is_escaped {
      is_escaped = false
    } else {
      match c {
        '\\' => is_escaped = true
        '"' if depth == 0 => is_quoted = not is_quoted
        '(' if not is_quoted => depth += 1
        ')' if depth > 0 => depth -= 1
        else => {}
      }
    }

    if not was_in_comment and depth == 0 { kept.push_char(c) }
  }

  if depth > 0 { value.trim() } else { kept.trim() }
}
