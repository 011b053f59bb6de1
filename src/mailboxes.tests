import ./bounces
import ./dates
import ./readings { addresses_of }
import ./samples {
  bounce, either_ending, mailbox, mailbox_line, multipart, note, report, returned, whole_bounce,
  with_either_ending,
}

fn contents(file: Str) -> List<(Text, Text)> {
  messages_in("box", file).map(message => (message.name, message.mail.utf8_lossy()))
}

test "a message begins at a From line after an empty one, with either line ending" {
  end = either_ending()
  expect contents("From a{end}1{end}{end}From b{end}{end}{end}From c{end}{end}")
    == [("box#1", "From a{end}1{end}"), ("box#2", "From b{end}{end}"), ("box#3", "From c{end}")]
}

test "other lines begin nothing and stay as written, and a lone message has the plain name" {
  rest = each("From b", "\n>From b", " \nFrom b", "\r\r\nFrom b", "\nFrom: b", "\nfrom b", "\nFrom")
  expect contents("From a\n{rest}") == [("box", "From a\n{rest}")]
}

test "a file that doesn't begin with a From line is one message, just as it is" {
  file = each("", "From: a\n\nFrom b\n\n", "\nFrom a\n\nFrom b\n", "\u{feff}From a\n\nFrom b\n")
  expect contents(file) == [("box", file)]
}

table Line | text: Str {
  empty    | "\n"
  empty_cr | "\r\n"
  from     | "From b\n"
  quoted   | ">From b\n"
  field    | "From: b\r\n"
  space    | " \n"
}

test "a mailbox is split as a plain model splits it" (lines: List<Line>) {
  var expected: List<Text> = ["From a\n"]
  for at, line in lines {
    if line == :from and at > 0 and lines[at - 1] is :empty | :empty_cr { expected.push("") }

    is_separator = line is :empty | :empty_cr and lines.get(at + 1) is none | some(:from)
    if not is_separator { expected[expected.size - 1].add(line.text) }
  }

  file = "From a\n" + lines.map(line => line.text).join("")
  expect contents(file).map(message => message.1) == expected
}

// The addresses in a mailbox's records, and whether any of its messages has a problem.
fn reading(file: Str) -> (List<Text>, Bool) {
  var addresses = List<Text>(), is_told = false
  for message in messages_in("box", file) {
    found = bounces.read(message.mail, message.enclosed_in) catch _ {
      is_told = true
      continue
    }

    addresses.append(addresses_of(found))
    if not found.problems.is_empty() { is_told = true }
  }

  (addresses, is_told)
}

test "wherever a bounce is cut, it and the next are each read once or there's a problem" {
  gap = each("", "\n", "\n\n")
  second = mailbox([whole_bounce(report("bob"), each("b", "c"))])
  plain = whole_bounce(report("ann"), "b")
  first = each(plain, multipart("mixed", "m", [plain.cut('\n').1 else panic("no From"), note]))
  for size in 0..=first.size {
    (addresses, is_told) = reading(mailbox_line + first[..size] + gap + second)
    expected: List<Text> = if first[..size].contains("ann") { ["ann", "bob"] } else { ["bob"] }
    expect addresses == expected or is_told
  }
}

// With no From or Received field, only a bounce's From line shows where it begins.
fn dated_bounce(day: Int, address: Str, boundary: Str, is_wrapped: Bool) -> Text {
  original = ">{mailbox_line}To: a\n\n>From the editor\n>>From me\n> Hello\n"
  own = multipart("report", boundary, [note, report(address), returned(original)])
  "Date: {day} Dec 2026 09:00 +0000\nTo: a,\n b\n"
    + if is_wrapped {
      multipart("mixed", "m{boundary}", ["Content-ID: <1>\n{own}", note])
    } else {
      own
    }
}

test "wherever a bounce is cut, the next is read with its own Date or there's a problem" {
  end = either_ending()
  first = (mailbox_line + dated_bounce(1, "ann", "b", each(false, true))).replace("\n", end)
  next = dated_bounce(5, "bob", each("b", "c"), each(false, true))
  rest = (each("", "\n", "\n\n") + mailbox([next])).replace("\n", end)
  for size in 0..=first.size {
    file = first[..size] + rest
    (addresses, is_told) = reading(file)
    last = messages_in("box", file).last() else panic("there's always a message")
    expect is_told
      or (addresses.last() == "bob" and dates.sent_at(last.mail) == dates.sent_at(next))

    // The one that was cut isn't lost in silence either.
    expect is_told or size == 0 or addresses == ["ann", "bob"]
  }
}

test "wherever a bounce is cut, a returned one that begins with a From line isn't read" {
  original = mailbox_line + whole_bounce(report("inner"), each("b", "in"))
  outer =
    each(whole_bounce(report("outer"), "b", original), bounce("b", [note, returned(original)]))
  for size in 0..=outer.size { expect not reading(mailbox([outer[..size]])).0.has("inner") }
}

// One bounce, in a chain where each returns the one before it, behind a From line.
data Layer {
  boundary: Boundary,
  has_report: Bool,
  is_labeled: Bool,
  has_preface: Bool,
  is_twice: Bool,
}

type Boundary = a | b

fn Layer.around(self, original: Str, address: Str) -> Text {
  var parts: List<Text> = if @has_report { [note, report(address)] } else { [note] }
  preface = if @has_preface { "Subject: Fwd\n\nFrom what I see, it failed.\n\n" } else { "" }
  others: List<Text> = if @is_twice { [whole_bounce(report("inner"), @boundary.name)] } else { [] }
  label = if @is_labeled { "message/rfc822" } else { "text/plain" }
  parts.push(returned(preface + mailbox(others + [copy original]), label))
  bounce(@boundary.name, parts)
}

test "only the outermost reports are read, however unquoted mailboxes are nested" (
  outer: Layer,
  inner: List<Layer>,
) {
  var original = whole_bounce(report("inner"), "a")
  for layer in inner { original = layer.around(original, "inner") }

  file = mailbox([
    whole_bounce(report("ann"), "a"),
    outer.around(original, "outer"),
    whole_bounce(report("bob"), "a"),
  ])
  expected: List<Text> = if outer.has_report { ["ann", "outer", "bob"] } else { ["ann", "bob"] }
  expect reading(with_either_ending(file)) == (expected, true)
}

test "a returned bounce isn't read, whatever the one around it was appended to" (
  outer: Layer,
  earlier: List<(Earlier, u16?)>,
  is_mixed: Bool,
) {
  var file = copy mailbox_line
  for (message, cut) in earlier {
    size = cut.map(at => Int(at) % message.text.size) else message.text.size
    file.add(message.text[..size] + mailbox_line)
  }

  around = outer.around(whole_bounce(report("inner"), "in"), "outer")
  file.add(if is_mixed { around.replace_first("/report", "/mixed") } else { around })
  file.add("\n" + mailbox([whole_bounce(report("bob"), "a")]))
  (addresses, is_told) = reading(with_either_ending(file))
  expect is_told and not addresses.has("inner") and addresses.last() == "bob"
}

table Earlier | text: Str {
  plain       | whole_bounce(report("ann"), "a")
  wrapped     | multipart("mixed", "m", [multipart("report", "w", [note, report("ann")]), note])
  reply       | "Subject: Away\n\nI'm away.\n"
}
