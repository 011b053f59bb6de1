fn contents(file: Str) -> List<(Text, Text)> {
  messages_in("box", file).map(message => (message.name, message.mail.utf8_lossy()))
}

test "a message begins at a From line after an empty one, with either line ending" {
  end = each("\n", "\r\n")
  expect contents("From a{end}1{end}{end}From b{end}{end}{end}From c{end}{end}")
    == [("box#1", "From a{end}1{end}"), ("box#2", "From b{end}{end}"), ("box#3", "From c{end}")]
}

test "other lines begin nothing and stay as written, and a lone message has the plain name" {
  rest = each("From b", "\n>From b", " \nFrom b", "\r\r\nFrom b", "\nFrom: b", "\nfrom b", "\nFrom")
  expect contents("From a\n{rest}") == [("box", "From a\n{rest}")]
}

test "a file that doesn't begin with a From line is one message, just as it is" {
  file = each("", "From: a\n\nFrom b\n\n", "\nFrom a\n\nFrom b\n", "\u{feff}From a\n\nFrom b\n")
  expect contents(file) == [("box", file)]
}

table Line | text: Str {
  empty    | "\n"
  empty_cr | "\r\n"
  from     | "From b\n"
  quoted   | ">From b\n"
  field    | "From: b\r\n"
  space    | " \n"
}

test "a mailbox is split as a plain model splits it" (lines: List<Line>) {
  var expected: List<Text> = ["From a\n"]
  for at, line in lines {
    if line == :from and at > 0 and lines[at - 1] is :empty | :empty_cr { expected.push("") }

    is_separator = line is :empty | :empty_cr and lines.get(at + 1) is none | some(:from)
    if not is_separator { expected[expected.size - 1].add(line.text) }
  }

  file = "From a\n" + lines.map(line => line.text).join("")
  expect contents(file).map(message => message.1) == expected
}
