// Decides what one record says about a subscriber's address.
import ./outcomes
import ./recipients { Recipient, Warning }

// `hard` is a dead address, and `blocked` is trouble with the list's own server.
pub type Kind = hard | soft | unclear | blocked | delayed | delivered

spec fn is_in_doubt(record: Recipient) -> Bool {
  record.outcome == :unknown or any warning in record.warnings {
    warning is :unclear_address | :repeated_field | :run_together | :may_be_incomplete
  }
}

// Returns none for a record that a tally ignores.
pub fn kind_of(record: Recipient) -> Kind? {
  claim (result is none) == (record.outcome is :relayed | :expanded)
  claim if result is some(kind) { (kind == :unclear) == is_in_doubt(record) }
  claim (result == :delayed) == (record.outcome == :delayed and not is_in_doubt(record))
  claim (result == :delivered) == (record.outcome == :delivered and not is_in_doubt(record))
  claim (result == :hard)
    == (record.outcome == :failed
      and not is_in_doubt(record)
      and code_of(record) is some(code)
      and code is "5.1.1" | "5.1.2" | "5.1.3" | "5.1.6" | "5.1.10" | "5.2.1" | "5.4.4")
  claim (result == :blocked)
    == (record.outcome == :failed
      and not is_in_doubt(record)
      and code_of(record) is some(code)
      and (code.starts_with("4.7.") or code.starts_with("5.7.") or code is "5.1.7" | "5.1.8"))

  // Only a failure that its server called permanent counts toward dropping someone.
  claim if result == :hard {
    record.outcome == :failed
      and record.status is some(status)
      and status.starts_with("5.")
      and not status.starts_with("5.7.")
  }

  match record.outcome {
    :relayed | :expanded => none
    _ if record.warnings.any(casts_doubt) => :unclear
    :unknown => :unclear
    :delayed => :delayed
    :delivered => :delivered
    :failed => if code_of(record) is some(code) { kind_of_failure(code) } else { :soft }
  }
}

// Whether the record may be wrong about who it's for, or about what happened.
table casts_doubt(warning: Warning) -> Bool {
  :unclear_address or :repeated_field or :run_together or :may_be_incomplete    => true
  :no_final_recipient or :unclear_action or :unclear_status or :unindented_line => false
}

fn kind_of_failure(code: Str) -> Kind {
  match code {
    "5.1.1" | "5.1.2" | "5.1.3" | "5.1.6" | "5.1.10" | "5.2.1" | "5.4.4" => :hard
    "5.1.7" | "5.1.8" => :blocked
    _ if code.starts_with("4.7.") or code.starts_with("5.7.") => :blocked
    else => :soft
  }
}

// Some servers report every failure as 5.0.0, and leave the real code in the explanation.
pub fn code_of(record: Recipient) -> Text? {
  claim if record.status != "5.0.0" { result == record.status }

  if record.status == "5.0.0"
      and record.explanation is some(explanation)
      and code_in_reply(explanation) is some(code) {
    return code
  }

  record.status
}

// Returns the 5.x.x code of a reply such as "550 5.1.1 No such user" or "550-5.1.1".
fn code_in_reply(reply: Str) -> Text? {
  if reply.size < 4 or not reply.bytes[..3].all(c => c.is_digit()) { return none }
  if reply[3] is not ' ' | '-' { return none }

  (word, _) = reply[4..].cut(' ')
  status = try outcomes.parse_status(word)
  if status.class == :permanent and status.code == word { status.code } else { none }
}
