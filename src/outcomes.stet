// Decides what happened to one recipient's mail.
import ./fields { Field }

// RFC 3464's five actions, and `unknown` for a report that gives none or contradicts itself.
pub type Outcome = failed | delayed | delivered | relayed | expanded | unknown

pub type StatusClass = success | temporary | permanent

// An RFC 3463 status code, such as 5.1.1.
pub data Status { code: Text, class: StatusClass }

// Reads a Status field. Any comment or words after the code are dropped.
pub fn parse_status(value: Str) -> Status? {
  text = fields.without_comments(value)
  code = try text.words().first()
  numbers = code.split('.').list()
  if numbers.size != 3 or not numbers.all(is_status_number) { return none }

  match numbers[0] {
    "2" => Status { code, class: :success }
    "4" => Status { code, class: :temporary }
    "5" => Status { code, class: :permanent }
    else => none
  }
}

fn is_status_number(text: Str) -> Bool { text.size <= 3 and text.parse_digits(10) is not none }

// Returns an Action field's value in lower case, without comments.
fn action_word(value: Str) -> Text {
  claim if not value.has('(') { result == value.trim().lower_ascii() }

  fields.without_comments(value).lower_ascii()
}

table outcome_named(word: Str) -> Outcome {
  "failed"    => :failed
  "delayed"   => :delayed
  "delivered" => :delivered
  "relayed"   => :relayed
  "expanded"  => :expanded
  else        => :unknown
}

// Returns what every Action field says, or `unknown` if there are none or they disagree.
fn stated_outcome(block: [Field]) -> Outcome {
  first = block.first_where(field => field.name == "action") else return :unknown
  word = action_word(first.value)
  if block.any(field => field.name == "action" and action_word(field.value) != word) {
    return :unknown
  }

  outcome_named(word)
}

// Whether the block has an Action field, and each one that it has is this word.
pub spec fn says_only(block: [Field], word: Str) -> Bool {
  (any field in block { field.name == "action" }) and every field in block {
    if field.name == "action" { action_word(field.value) == word }
  }
}

// Whether anything in the block says that the server is still trying.
pub spec fn mentions_delay(block: [Field]) -> Bool {
  any field in block {
    field.name == "will-retry-until"
      or (field.name == "action" and action_word(field.value) == "delayed")
  }
}

// The outcome comes from the Action field. A status code never makes mail failed, since servers
// put 5.x.x codes in delay warnings too.
pub fn decide(block: [Field], class: StatusClass?) -> Outcome {
  claim (result == :failed)
    == (says_only(block, "failed") and not mentions_delay(block) and class != :success)
  claim (result == :delayed) == says_only(block, "delayed")

  // Nobody is dropped from a list while a server is still trying to reach them.
  claim if mentions_delay(block) { result != :failed }

  stated = stated_outcome(block)
  will_retry = block.any(field => field.name == "will-retry-until")
  if stated == :failed and (will_retry or class == :success) { :unknown } else { stated }
}
