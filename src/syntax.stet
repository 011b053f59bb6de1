// What a report's lines mean, for the claims in fields.stet and reports.stet. Nothing here may call
// the code that it judges, or a slip there would change the claims too.
import ./fields { Block, Field }

const spaces = ascii_set(" \t\n\r\u{c}")

spec fn names_extension(name: [u8]) -> Bool {
  (name.starts_with("X-") or name.starts_with("x-")) and every c in name {
    c is '!'..='~'
      and c is not '(' | ')' | '<' | '>' | '@' | ',' | ';' | ':' | '\\' | '"' | '[' | ']'
  }
}

// Whether the line begins with a name and a colon, and isn't a URL.
pub spec fn begins_field(line: [u8]) -> Bool {
  (before, some(after)) = line.cut(':') else return false
  name = before.trim_end_chars(spaces)
  if names_extension(name) { return true }

  name.size > 0
    and name[0] is 'a'..='z' | 'A'..='Z'
    and (every c in name { c is 'a'..='z' | 'A'..='Z' | '0'..='9' | '-' | '_' | '.' })
    and not after.starts_with("//")
}

pub spec fn name_on(line: [u8]) -> [u8] { line.cut(':').0.trim_end_chars(spaces).lower_ascii() }

// What a field's first line adds to its value.
pub spec fn text_on(line: [u8]) -> [u8] {
  if begins_field(line) and line.cut(':').1 is some(after) { after.trim() } else { line.trim() }
}

// All that one field's lines say, with one space for each fold.
spec fn joined(lines: [Str]) -> [u8] {
  last = lines.last() else return []
  before = joined(lines[..lines.size - 1])
  piece = if lines.size == 1 { text_on(last) } else { last.bytes.trim() }
  if before.size == 0 or piece.size == 0 { before + piece } else { before + " " + piece }
}

pub spec fn has_text(lines: [Str]) -> Bool {
  any line in lines {
    begins_field(line) or any c in utf8_chars(line) { not is_blank_char(c) }
  }
}

// Whether a field with this name, in lower case, ends a server's explanation.
pub spec fn is_known_name(name: [u8]) -> Bool {
  name.starts_with("x-")
    or name == "localized-diagnostic"
    or name == "original-envelope-id"
    or name == "reporting-mta"
    or name == "dsn-gateway"
    or name == "received-from-mta"
    or name == "arrival-date"
    or name == "original-recipient"
    or name == "final-recipient"
    or name == "action"
    or name == "status"
    or name == "remote-mta"
    or name == "diagnostic-code"
    or name == "last-attempt-date"
    or name == "final-log-id"
    or name == "will-retry-until"
}

// Where the last field of these lines begins. Only a known field can follow an explanation.
spec fn last_start(lines: [Str]) -> Int? {
  known = lines.find_last_where(line => begins_field(line) and is_known_name(name_on(line)))
  if known is some(at) and name_on(lines[at]) == "diagnostic-code" { return at }

  lines.find_last_where(line => begins_field(line))
}

// Whether these are the lines' fields, in order. Each has the name on its first line, and all the
// text from there to the next field's first line. Any text ahead of the first is a nameless field.
pub spec fn is_unfolding(block: [Field], lines: [Str]) -> Bool {
  decreases block.size

  field = block.last() else return not has_text(lines)
  start = last_start(lines) else return block.size == 1 and field.name == "" and has_text(lines)

  field.name == name_on(lines[start])
    and field.value == joined(lines[start..])
    and is_unfolding(block[..block.size - 1], lines[..start])
}

// Whether there's one block for each of these paragraphs that isn't blank, in order.
pub spec fn are_unfoldings(blocks: [Block], paragraphs: [[Str]]) -> Bool {
  decreases paragraphs.size

  last = paragraphs.last() else return blocks.size == 0
  earlier = paragraphs[..paragraphs.size - 1]
  if not has_text(last) { return are_unfoldings(blocks, earlier) }

  block = blocks.last() else return false
  is_unfolding(block, last) and are_unfoldings(blocks[..blocks.size - 1], earlier)
}

pub spec fn are_blocks_of(blocks: [Block], lines: [Str]) -> Bool {
  are_unfoldings(blocks, lines.split_where(line => line.size == 0))
}

// Whether this is a boundary line, or a field that only the header of a part or of a mail has.
pub spec fn ends_report(line: [u8]) -> Bool {
  line.starts_with("--")
    or (begins_field(line)
      and (name_on(line) == "content-type"
        or name_on(line) == "from"
        or name_on(line) == "received"))
}

// The lines of the report in this text. An unfinished last line is left out if it's cut short.
pub spec fn report_lines(text: Str, is_cut_short: Bool) -> [Str] {
  all = text.lines()
  is_unfinished = is_cut_short and not text.ends_with("\n") and all.size > 0
  whole = if is_unfinished { all[..all.size - 1] } else { all[..] }
  whole[..whole.find_where(line => ends_report(line)) else whole.size]
}
