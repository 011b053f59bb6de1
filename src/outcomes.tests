fn outcome_of(text: Str, class: StatusClass? = none) -> Outcome {
  decide(fields.blocks(text.lines())[0], class)
}

test "each action is read, in any case and with comments" {
  expect outcome_of("Action: failed") == :failed
  expect outcome_of("ACTION: Delayed (failed so far)") == :delayed
  expect outcome_of("Action:\n delivered") == :delivered
  expect outcome_of("Action: relayed") == :relayed
  expect outcome_of("Action: expanded") == :expanded
}

test "a status code doesn't turn a delay or a missing action into a failure" {
  class = each(StatusClass.all)
  expect outcome_of("Action: delayed", class) == :delayed
  expect outcome_of("Status: 5.1.1", class) == :unknown
}

test "mail has failed if the server gave up after a temporary error" {
  expect outcome_of("Action: failed", :temporary) == :failed
}

test "a failure that's in doubt is unknown" {
  expect outcome_of("Action: failed\nAction: delayed") == :unknown
  expect outcome_of("Action: delayed\nAction: failed") == :unknown
  expect outcome_of("Action: failed\nWill-Retry-Until: Fri, 8 Jan 2027 10:00 +0000") == :unknown
  expect outcome_of("Action: failed", :success) == :unknown
  expect outcome_of("Action: failed\n for now") == :unknown
  expect outcome_of("Action:") == :unknown
}

test "status codes" {
  expect parse_status("5.1.10") == Status { code: "5.1.10", class: :permanent }
  expect parse_status("4.4.1(no answer)") == Status { code: "4.4.1", class: :temporary }
  expect parse_status("2.0.0 sent") == Status { code: "2.0.0", class: :success }
  expect parse_status(each("", "550", "5.1", "5.1.", "5.1.1.1", "3.1.1", "5.1.1000", "5.-1.1"))
    is none
}

table Comment | text: Str {
  plain       | "(failed)"
  nested      | "(a (failed) b)"
  escaped     | `(a \) failed)`
  quote       | `(a " b)`
  folded      | "\n (failed\n\tAction: failed)"
}

test "comments don't change an action" (before: List<Comment>, after: List<Comment>) {
  outcome = each(Outcome.all)
  pieces = before.map(comment => comment.text) + [outcome.name] + after.map(comment => comment.text)
  expect outcome_of("Action: {pieces.join(" ")}") == outcome
}
