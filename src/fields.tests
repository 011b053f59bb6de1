// Shows each block as a list of "name=value".
fn shown(text: Str) -> List<List<Text>> {
  blocks(text.lines()).map(block => block.map(field => "{field.name}={field.value}"))
}

test "blank lines separate blocks" {
  expect shown("\nA: 1\nB:2\n\n\nC : 3: 4 \n") == [["a=1", "b=2"], ["c=3: 4"]]
  expect shown("").is_empty()
}

test "a folded line belongs to the field above, even if it looks like a field" {
  expect shown("A: 1\r\n\tB: 2\r\n    3\r\nC:\r\n 4") == [["a=1 B: 2 3", "c=4"]]
}

test "a line of spaces doesn't end a folded field" {
  expect shown("A: 1\n  \n 2\nB: 3") == [["a=1 2", "b=3"]]
}

table Word | text: Str {
  plain    | "mailbox"
  field    | "Action: failed"
  dashes   | "--"
  comment  | "(full)"
  accent   | "café"
}

table Gap   | text: Str {
  space     | " "
  fold      | "\n "
  tab_fold  | "\r\n\t"
  wide_fold | " \n     "
  long_fold | "\n \n "
}

test "a value comes out whole wherever it's folded" (values: List<List<(Gap, Word)>>) {
  var text = "", expected = List<List<Text>>()
  for at, pieces in values {
    text.add("Field-{at}:")
    for (gap, word) in pieces { text.add("{gap.text}{word.text}") }
    text.add("\nNext: {at}\n\n")
    words = pieces.map(((_, word)) => word.text).join(" ")
    expected.push(["field-{at}={words}", "next={at}"])
  }

  expect shown(text) == expected
}

test "comments are removed" {
  expect without_comments("5.1.1 (no (such) user)") == "5.1.1"
  expect without_comments(`(a \) "b) delayed`) == "delayed"
  expect without_comments(`"ann (home)"@example.com (Ann)`) == `"ann (home)"@example.com`
  expect without_comments("ann(home@example.com") == "ann(home@example.com"
}

test "a value's type is optional" {
  expect typed("SMTP (x) ; 550 no; sorry") == Typed { type_name: "smtp", text: "550 no; sorry" }
  expect typed("550 no; sorry") == Typed { type_name: none, text: "550 no; sorry" }
  expect typed("ann@example.com") == Typed { type_name: none, text: "ann@example.com" }
}
