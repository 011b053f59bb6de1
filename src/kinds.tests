import ./outcomes { Outcome }
import ./reports

fn record_of(status: Str, explanation: Str = "") -> Recipient {
  text = "Final-Recipient: rfc822; ann@x.org\nAction: failed\nStatus: {status}\n"
    + "Diagnostic-Code: smtp; {explanation}\n"
  reports.parse(text).recipients[0]
}

test "a failure is hard, blocked or soft by its code" {
  hard = ["5.1.1", "5.1.2", "5.1.3", "5.1.6", "5.1.10", "5.2.1", "5.4.4"]
  for class in [4, 5] {
    for subject in 0..=70 {
      for detail in [0, 1, 2, 3, 4, 5, 6, 7, 8, 9, 10, 11, 70, 100] {
        code = "{class}.{subject}.{detail}"
        is_blocked = subject == 7 or code is "5.1.7" | "5.1.8"
        expected: Kind = if hard.has(code) { :hard } else if is_blocked { :blocked } else { :soft }
        expect kind_of(record_of(code)) == expected
      }
    }
  }
}

test "a failure with no code is soft, whatever its explanation says" {
  record = record_of(each("", "550", "5.7"), "550 5.1.1 No such user")
  expect code_of(record) is none
  expect kind_of(record) == :soft
}

test "the outcome and the warnings come before the code" (warnings: List<Warning>) {
  outcome = each(Outcome.all)
  doubts = ["unclear_address", "repeated_field", "run_together", "may_be_incomplete"]
  expected = if outcome is :relayed | :expanded {
    "ignored"
  } else if outcome == :unknown or warnings.any(warning => doubts.has(warning.name)) {
    "unclear"
  } else if outcome == :failed {
    "hard"
  } else {
    outcome.name
  }

  kind = kind_of(Recipient { ..record_of("5.1.1"), outcome, warnings })
  expect (kind?.name else "ignored") == expected
}

test "5.0.0 gives way to the code that begins the explanation" {
  code = each("5.1.1", "5.1.10", "5.700.100")
  reply = each("550", "450") + each(" ", "-") + code + each("", " No such user", "\n No such user")
  expect code_of(record_of("5.0.0", reply)) == code
  expect kind_of(record_of("5.0.0", reply)) == kind_of(record_of(code))
}

test "5.0.0 stays if the explanation begins in any other way" {
  reply = each(
    "",
    "550",
    "550 ",
    "5.1.1",
    "55 5.1.1",
    "5500 5.1.1",
    "55x 5.1.1",
    "+55 5.1.1",
    "55é 5.1.1",
    "550é5.1.1",
    "550:5.1.1",
    "550\t5.1.1",
    "550  5.1.1",
    "550- 5.1.1",
    "550 #5.1.1",
    "550 4.1.1",
    "550 2.0.0",
    "550 5.1",
    "550 5.1.",
    "550 5.1.1.",
    "550 5.1.1.1",
    "550 5.1.1000",
    "550 5.1.1: No",
    "550 5.1.1\tNo",
    "550 5.1.1(No)",
    "550 (No)5.1.1",
    "550 See rule 5.1.1",
    "Said 550 5.1.1",
  )

  expect code_of(record_of("5.0.0", reply)) == "5.0.0"
}

test "no other status gives way" {
  status = each("4.0.0", "4.4.7", "5.0.1", "5.2.2")
  expect code_of(record_of(status, "550 5.1.1 Gave up")) == status
}
