// One recipient's record, from their fields in the report (RFC 3464, section 2.3).
import json { Json }
import ./fields { Field, Typed, value_of }
import ./grouping { is_about_recipient, repeats_field }
import ./outcomes { Outcome, StatusClass, mentions_delay, says_only }

// The flaws that a record was read in spite of. README.md explains each one.
pub type Warning =
  | unclear_address
  | no_final_recipient
  | unclear_action
  | unclear_status
  | repeated_field
  | unindented_line
  | run_together
  | may_be_incomplete

pub data Recipient {
  address: Text,
  address_type: Text?,
  original_address: Text?,
  outcome: Outcome,
  status: Text?,
  status_class: StatusClass?,
  explanation: Text?,
  explanation_type: Text?,
  remote_mta: Text?,
  last_attempt_date: Text?,
  will_retry_until: Text?,
  final_log_id: Text?,
  warnings: List<Warning>,
}

pub Recipient is Json { writes_null = true }

// Whether RFC 3464 defines this field for a recipient.
pub fn is_recipient_field(field: Field) -> Bool {
  claim result == is_about_recipient(field)

  fields.recipient_names.has(field.name)
}

// Whether "Final-Recipient:" or "Original-Recipient:" is anywhere in the text.
pub fn has_address_label(text: Str) -> Bool {
  (labeled, some(_)) = text.cut_last(':') else return false
  labeled.split(':').any(piece => {
    name = piece.trim_end().bytes
    name.ends_with_no_case_ascii("final-recipient")
      or name.ends_with_no_case_ascii("original-recipient")
  })
}

// Whether a recipient may have been read as part of this field's value, as an indented one is. A
// server's explanation may say anything, and it's in the output to be seen.
pub fn hides_recipient(field: Field) -> Bool {
  field.name != "diagnostic-code" and has_address_label(field.value)
}

// The value of the first field with this name, unless that's empty.
spec fn given(block: [Field], name: Str) -> Text? {
  at = try block.find_where(field => field.name == name)
  if block[at].value.size == 0 { none } else { block[at].value }
}

spec fn given_address(block: [Field], name: Str) -> Typed? { parse_address(try given(block, name)) }

pub spec fn has_address(block: [Field]) -> Bool {
  opaque
  given_address(block, "final-recipient") is not none
    or given_address(block, "original-recipient") is not none
}

// Whether each value in the record comes from the field that it's meant to, among these.
pub spec fn is_record_of(record: Recipient, block: [Field]) -> Bool {
  opaque
  original = given_address(block, "original-recipient")
  address = (given_address(block, "final-recipient") else original) else return false
  status = outcomes.parse_status(given(block, "status") else "")
  diagnostic = given(block, "diagnostic-code").map(value => fields.typed(value))
  record.address == address.text
    and record.address_type == address.type_name
    and record.original_address == original?.text
    and (record.outcome == :failed)
      == (says_only(block, "failed") and not mentions_delay(block) and status?.class != :success)
    and (record.outcome == :delayed) == says_only(block, "delayed")
    and record.status == status?.code
    and record.status_class == status?.class
    and record.explanation == diagnostic?.text
    and record.explanation_type == diagnostic?.type_name
    and record.remote_mta == given(block, "remote-mta").map(value => fields.bare_server(value))
    and record.last_attempt_date == given(block, "last-attempt-date")
    and record.will_retry_until == given(block, "will-retry-until")
    and record.final_log_id == given(block, "final-log-id")
}

// Returns none if the fields have no address.
pub fn from_fields(block: [Field]) -> Recipient? {
  claim (result is not none) == has_address(block)
  claim if result is some(recipient) { is_record_of(recipient, block) }

  // These two follow from is_record_of as it's written today. They stay because they state the harm
  // by themselves, so delayed mail couldn't become failed if that and the code were changed alike.
  claim if result is some(recipient) and recipient.outcome == :failed {
    says_only(block, "failed") and not mentions_delay(block)
  }

  claim if result is some(recipient) and says_only(block, "delayed") {
    recipient.outcome == :delayed
  }

  final = address_in(block, "final-recipient")
  original = address_in(block, "original-recipient")
  address = try (final else original)
  status = outcomes.parse_status(value_of(block, "status") else "")
  outcome = outcomes.decide(block, status?.class)
  diagnostic = value_of(block, "diagnostic-code").map(value => fields.typed(value))

  var warnings = List<Warning>()
  if is_unclear_address(final) or is_unclear_address(original) { warnings.push(:unclear_address) }
  if final is none { warnings.push(:no_final_recipient) }
  if outcome == :unknown { warnings.push(:unclear_action) }
  if status is none { warnings.push(:unclear_status) }
  if has_repeated_field(block) { warnings.push(:repeated_field) }
  if block.any(field => field.has_unindented_line) { warnings.push(:unindented_line) }

  Recipient {
    address: address.text,
    address_type: address.type_name,
    original_address: original?.text,
    outcome,
    status: status?.code,
    status_class: status?.class,
    explanation: diagnostic?.text,
    explanation_type: diagnostic?.type_name,
    remote_mta: fields.server_name(block, "remote-mta"),
    last_attempt_date: value_of(block, "last-attempt-date"),
    will_retry_until: value_of(block, "will-retry-until"),
    final_log_id: value_of(block, "final-log-id"),
    warnings,
  }
}

pub fn has_repeated_field(block: [Field]) -> Bool {
  claim result == repeats_field(block)

  fields.recipient_names.any(name => block.count(field => field.name == name) > 1)
}

fn address_in(block: [Field], name: Str) -> Typed? { parse_address(try value_of(block, name)) }

// Other types of address, such as X.400's, have their own syntax and are left as they're written.
fn is_internet(address: Typed) -> Bool { (address.type_name else "rfc822") is "rfc822" | "utf-8" }

fn is_unclear_address(given: Typed?) -> Bool {
  given is some(address) and is_internet(address) and not is_plain(address.text)
}

pub fn parse_address(value: Str) -> Typed? {
  var address = fields.typed(value)
  if is_internet(address) { address.text = internet_address(address.text) }

  if address.text.is_empty() { none } else { address }
}

// A name and a route are dropped only if that leaves a plain address. Otherwise they're kept, for a
// person to make sense of.
fn internet_address(written: Str) -> Text {
  address = fields.without_comments(written)
  mailbox = without_gaps(without_route(without_name(address)))
  if is_plain(mailbox) { mailbox } else { without_gaps(without_brackets(address)) }
}

fn without_brackets(address: Str) -> Str {
  address.strip_prefix("<")?.strip_suffix(">")?.trim() else address
}

// Returns what's in the angle brackets, if they end the text and only a name comes before them.
// Another recipient who was folded into this field isn't a name.
fn without_name(address: Str) -> Str {
  masked = with_quotes_masked(address) else return address
  (name, some(_)) = masked.cut('<') else return address
  is_name = not name.has('@') and not name.has('>') and not has_address_label(name)
  if is_name and address.ends_with(">") { without_brackets(address[name.size..]) } else { address }
}

// Removes a source route, such as "@a.org,@b.org:". A domain in square brackets may have colons.
fn without_route(address: Str) -> Str {
  if not address.starts_with("@") { return address }

  var is_in_brackets = false
  for at, c in address.bytes {
    if c is '[' | ']' { is_in_brackets = c == '[' }
    if c == ':' and not is_in_brackets {
      is_route = address[..at].split(',').all(hop => hop.is_blank() or is_hop(hop))
      return if is_route { address[at + 1..].trim() } else { address }
    }
  }

  address
}

const never_in_domain = ascii_set(" \t@<>\"")

fn is_hop(written: Str) -> Bool {
  hop = without_gaps(written.trim())
  hop.size > 1 and hop[0] == '@' and hop[1..].bytes.find_in(never_in_domain) is none
}

const never_in_plain = ascii_set(" \t,<>")

// Whether this is one address and nothing more, such as a list could have.
fn is_plain(address: Str) -> Bool {
  masked = with_quotes_masked(address) else return false
  (local, some(domain)) = masked.cut('@') else return false
  not local.is_empty()
    and not domain.is_empty()
    and not domain.has('@')
    and masked.bytes.find_in(never_in_plain) is none
    and not address.contains("\u{fffd}")
}

// Returns the text with a letter for each byte in quotes, or none if a quote is never closed.
fn with_quotes_masked(text: Str) -> Text? {
  if not text.has('"') { return copy text }

  var masked = "", is_quoted = false, is_escaped = false
  for c in text.chars {
    if c == '"' and not is_escaped { is_quoted = not is_quoted }
    is_escaped = c == '\\' and not is_escaped
    if is_quoted { masked.add("q".repeat(c.utf8_size())) } else { masked.push_char(c) }
  }

  if is_quoted { none } else { masked }
}

// Removes the spaces that folds and comments leave around an address's dots and its @. Text that
// has a space anywhere else, outside quotes, isn't one address, and is left as it is.
fn without_gaps(address: Str) -> Text {
  var kept = "", is_after_gap = false, is_quoted = false, is_escaped = false
  for c in address.chars {
    if c is ' ' | '\t' and not is_quoted {
      is_after_gap = true
      continue
    }

    is_at_joint = c is '.' | '@' or kept.ends_with(".") or kept.ends_with("@")
    if is_after_gap and not is_at_joint { return address }

    if c == '"' and not is_escaped { is_quoted = not is_quoted }
    is_escaped = c == '\\' and not is_escaped
    is_after_gap = false
    kept.push_char(c)
  }

  kept
}
