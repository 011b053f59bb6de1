// Writes generated recipients as a server might, and says what their records should be. Each value
// has the recipient's number in it, so that a field that strays is noticed.
import ./outcomes { Outcome }
import ./recipients { Recipient, Warning }

pub type Addresses = final | original | both
pub type Action = failed | delayed | delivered

pub type Name =
  | original_recipient
  | final_recipient
  | action
  | status
  | remote_mta
  | diagnostic_code
  | last_attempt_date
  | final_log_id
  | will_retry_until

// Which fields a recipient has. They always have an address and an action.
pub data Shape { addresses: Addresses, left_out: List<Name> }

pub data Entry {
  shape: Shape,
  action: Action,
  moved_to_end: List<Name>,  // this can put the fields in any order
  is_folded: Bool,
  is_upper_case: Bool,
}

fn Shape.has(self, name: Name) -> Bool {
  match name {
    :original_recipient => @addresses != :final
    :final_recipient => @addresses != :original
    :action => true
    else => not @left_out.has(name)
  }
}

pub fn Entry.names(self) -> List<Name> {
  var names = copy Name.all[..]
  for moved in @moved_to_end { names = names.filter(name => name != moved) + [moved] }
  names.filter(name => @shape.has(name))
}

fn Entry.value(self, name: Name, number: Int) -> Text {
  match name {
    :original_recipient => "rfc822; {number}@list.org"
    :final_recipient => "rfc822; {number}@x.org"
    :action => @action.name
    :status => "5.1.{number % 1000}"
    :remote_mta => "dns; mx{number}.x.org"
    :diagnostic_code => "smtp; no Action: failed {number}"
    :last_attempt_date => "day {number}"
    :final_log_id => "log {number}"
    :will_retry_until => "week {number}"
  }
}

pub fn Entry.text(self, number: Int) -> Text {
  gap = if @is_folded { "\n\t" } else { " " }
  var text = ""
  for name in @names() {
    written = name.name.replace("_", "-")
    text.add(if @is_upper_case { written.upper_ascii() } else { written })
    text.add(": {@value(name, number)}\n".replace(" ", gap))
  }

  text
}

pub fn Entry.with_addresses_first(self) -> Entry {
  others = @names().filter(name => name is not :original_recipient | :final_recipient)
  Entry { ..self, moved_to_end: @moved_to_end + others }
}

fn Entry.given(self, name: Name, value: Str) -> Text? {
  if @shape.has(name) { value } else { none }
}

pub fn Entry.record(self, number: Int) -> Recipient {
  outcome: Outcome = match @action {
    :failed => if @shape.has(:will_retry_until) { :unknown } else { :failed }
    :delayed => :delayed
    :delivered => :delivered
  }

  var warnings = List<Warning>()
  if not @shape.has(:final_recipient) { warnings.push(:no_final_recipient) }
  if outcome == :unknown { warnings.push(:unclear_action) }
  if not @shape.has(:status) { warnings.push(:unclear_status) }

  Recipient {
    address: @given(:final_recipient, "{number}@x.org") else "{number}@list.org",
    address_type: "rfc822",
    original_address: @given(:original_recipient, "{number}@list.org"),
    outcome,
    status: @given(:status, "5.1.{number % 1000}"),
    status_class: if @shape.has(:status) { :permanent } else { none },
    explanation: @given(:diagnostic_code, "no Action: failed {number}"),
    explanation_type: @given(:diagnostic_code, "smtp"),
    remote_mta: @given(:remote_mta, "mx{number}.x.org"),
    last_attempt_date: @given(:last_attempt_date, "day {number}"),
    will_retry_until: @given(:will_retry_until, "week {number}"),
    final_log_id: @given(:final_log_id, "log {number}"),
    warnings,
  }
}

// The record of a recipient whose other fields can't be told from a neighbor's.
pub fn Entry.address_only_record(self, number: Int) -> Recipient {
  addresses: Addresses = if @shape.addresses == :original { :original } else { :final }
  bare = Entry { ..self, shape: Shape { addresses, left_out: Name.all } }.record(number)
  var warnings: List<Warning> = [:unclear_action, :unclear_status, :run_together]
  if addresses == :original { warnings.insert(0, :no_final_recipient) }
  Recipient { ..bare, outcome: :unknown, warnings }
}

pub fn text_of(entries: [Entry], between: Str) -> Text {
  List.filled_by(entries.size, number => entries[number].text(number)).join(between)
}

pub fn records_of(entries: [Entry]) -> List<Recipient> {
  List.filled_by(entries.size, number => entries[number].record(number))
}
