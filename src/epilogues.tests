import codec
import server/scenarios { CommandResult, run_command }
import ./bounces { read }
import ./main { with_files }
import ./readings { addresses_in, addresses_of }
import ./runs { dead, dead_record, on_december }
import ./samples {
  bounce, multipart, note, report, report_with, returned, with_either_ending, with_encoded_report,
}

const encoded_bounce = with_encoded_report("base64", codec.base64("Final-Recipient: bob"))
  .replace("\"b\"", "c")
  .replace("--b", "--c")

// What may follow a closing boundary, and whether it has a recipient.
table Epilogue | text: Str                                | has_recipient: Bool {
  nothing      | ""                                       | false
  prose        | "See each Final-Recipient above.\n"      | false
  recipient    | "Final-Recipient: rfc822; bob\n--b--\n"  | true
  indented     | "Action: failed\n FINAL-recipient : bob" | true
  whole        | bounce("c", [note, report("bob")])       | true
  encoded      | encoded_bounce                           | true
}

test "there's a problem exactly when a recipient follows a bounce's or a wrapper's closing boundary" {
  epilogue = each(Epilogue.all)
  gap = each("", " ", "\n")
  last = each(copy note, returned(bounce("in", [note, report("inner")]) + "Final-Recipient: a\n"))
  wrappers = each(0..3)
  place = each(0..=wrappers)
  parts = each(2, 3)

  var mail = multipart("report", "b", [note, report("ann"), last].first_items(parts))
  for depth in 0..=wrappers {
    if depth > 0 {
      mail = multipart("mixed", "m{depth}", [mail, last].first_items(depth))
    }

    if depth == place { mail = mail.trim_end() + gap + epilogue.text }
  }

  found = read(with_either_ending(mail))
  expect addresses_of(found) == ["ann"]

  // A report runs on if the very boundary that should end it has more on its line.
  runs_on = parts == 2 and place == 0 and gap != "\n" and epilogue != :nothing
  expect found.problems.is_empty() != (epilogue.has_recipient or runs_on)
}

test "a closing boundary counts when it's repeated, or is ahead of the report" {
  field = "Final-Recipient: rfc822; bob\n"
  mail = each(bounce("b", [note, report("ann")]) + "--b--{field}", bounce("b", [
    "{note}--b--{field}",
    report("ann"),
  ]))
  expect addresses_in(mail) == ["ann"] and read(mail).problems == [:after_closing]
}

test "a recipient in a wrapper's later part is a problem unless it's in a returned message" {
  field = "Final-Recipient: rfc822; bob\n"
  (later, is_returned) = each(
    (note + field, false),
    (multipart("alternative", "c", [note, note + field]), false),
    (returned(field), true),
    (returned(bounce("c", [report("bob")]), "text/plain"), true),
    (multipart("mixed", "c", [note, returned(field, "text/rfc822-headers")]), true),
  )
  found = read(multipart("mixed", "m", [multipart("report", "b", [note, report("ann")]), later]))
  expect addresses_of(found) == ["ann"]
  expect found.problems.is_empty() == is_returned
}

// ## Through the whole tool

const after_closing = "a recipient comes after the bounce's closing boundary, and wasn't read"

test "a bounce that's joined to a closing boundary isn't lost in silence" with scenarios {
  first = on_december(1, [dead("ann")], "ann1")
  with_files([("a", first.trim_end() + on_december(2, [dead("bob")], "bob2"))], () => {
    expect run_command("a") == CommandResult {
      exit_code: 1,
      stdout: dead_record("a", "ann"),
      stderr: "dsn: a: {after_closing}\n",
    }
  })
}

test "a bounce whose footer names a recipient is read, with a complaint" with scenarios {
  own = multipart("report", "B", [note, report_with([dead("ann")])])
  footer = "Content-Type: text/plain\n\nScanned for viruses.\n{dead("bob")}"
  with_files([("a", multipart("mixed", "W", [own, footer]))], () => {
    expect run_command("a") == CommandResult {
      exit_code: 1,
      stdout: dead_record("a", "ann"),
      stderr: "dsn: a: {after_closing}\n",
    }
  })
}
