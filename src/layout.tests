import ./samples { bounce, multipart, note, report, returned }

// Returns the address in the report that's found.
fn found_in(mail: Str) -> Text? {
  (message, _) = mime.parse(mail, mime.Limits {})
  part = try own_report(message)
  (_, rest) = part.body.cut_bytes("rfc822; ")
  (try rest).cut('\n').0.utf8_lossy()
}

const outer = report("outer")
const inner_bounce = bounce("in", [note, report("inner")])

test "the report is found after a note, or with none" {
  expect found_in(bounce("b", [note, outer])) == "outer"
  expect found_in(bounce("b", [outer])) == "outer"
  expect found_in(bounce("b", [multipart("alternative", "b-2", [note, note]), outer])) == "outer"
  expect found_in(multipart("mixed", "b", [note, outer])) == "outer"
}

test "a bounce is found inside a gateway's wrappers" {
  signed = multipart("signed", "s", [multipart("report", "b", [note, outer]), note])
  expect found_in(multipart("mixed", "m", [signed, note])) == "outer"
}

test "a returned bounce's report is never found" {
  original = each(
    returned(inner_bounce),
    returned(inner_bounce, "message/global"),
    returned(inner_bounce, "text/rfc822-headers"),
    returned(inner_bounce, "text/plain"),
    returned(report("inner")),
    multipart("mixed", "m", [returned(inner_bounce)]),
    inner_bounce,
  )
  subtype = each("report", "mixed")
  expect found_in(multipart(subtype, "b", [note, outer, original])) == "outer"
  expect found_in(multipart(subtype, "b", [note, original])) is none
  expect found_in(multipart(subtype, "b", [original])) is none
  expect found_in(original) == if original == inner_bounce { "inner" } else { none }
}

test "a report isn't taken from where the returned message may be" {
  nested = multipart("report", "in", [note, report("inner")])
  expect found_in(multipart("mixed", "b", [note, nested])) is none
  expect found_in(bounce("b", [nested])) is none
  expect found_in(bounce("b", [note, note, report("inner")])) is none
  expect found_in(bounce("b", [returned(note), report("inner")])) is none
}

test "a report that follows a returned message isn't read, under any label" {
  label = each("message/rfc822", "message/global", "text/rfc822-headers", "Message/Global-Headers")
  expect found_in(bounce("b", [returned(note, label), report("inner")])) is none
}

test "a part with a mail's own field is a returned message" {
  field = each("From: eve@x.org\n", "Received: by x.org\n", "RECEIVED: by x.org\n")
  nested = multipart("report", "in", [note, report("inner")])
  expect found_in(multipart("mixed", "b", [field + nested])) is none
  expect found_in(bounce("b", [field + note, report("inner")])) is none
  expect found_in(bounce("b", [note, field + report("inner")])) is none
  expect found_in(bounce("b", [field + report("inner")])) is none
}

test "no other multipart holds a bounce" {
  subtype = each("digest", "alternative", "related", "parallel", "encrypted")
  nested = multipart("report", "in", [note, report("inner")])
  expect found_in(multipart(subtype, "b", [nested])) is none
  expect found_in(multipart(subtype, "b", [note, report("inner")])) is none
}
