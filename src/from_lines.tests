test "a From line is found anywhere in a line, as any usual server writes it" {
  before = each("", "Message-ID: <4F", "From MAILER-DAE", "From ", "To: a\n ")
  line = each(
    "From MAILER-DAEMON Tue Dec  8 09:00:00 2026",
    "From a@x.org  Thu Dec 31 23:59:60 2026",
    "From <> Fri Jan 1 9:00 2027 remote from x",
    "From - Tue Dec 08 09:00:00 +0000 2026",
  )
  expect find_all(before + line + each("", "\n", "\r\nTo: b\n")) == [before.size]
}

test "prose isn't a From line" {
  text = each(
    "Subject: From the editor",
    "From the editor Tue Dec  8 09:00:00 2026",
    "From Tue Dec  8 09:00:00 2026",
    "From: a Tue Dec  8 09:00:00 2026",
    "from a Tue Dec  8 09:00:00 2026",
    "From a Tue, 8 Dec 2026 09:00:00 +0000",
    "From a Tue Dec  8 09:00:00\n2026",
    "From a Tue Dec  8 09:00:00 26",
    "From a Tue Dec  8 noon 2026",
    "From a Tue Dec 8th 09:00:00 2026",
    "From a day Dec  8 09:00:00 2026",
    "From a Tue the  8 09:00:00 2026",
  )
  expect find_all(text) == []
}

// What may come ahead of "From " on its line, and who may have written that to quote it.
table Prefix | text: Str | by_person: Bool | by_server: Bool {
  nothing    | ""        | false           | false
  indent     | " "       | false           | false
  cut        | "<p>"     | false           | false
  mark       | ">"       | true            | true
  marks      | ">>"      | true            | true
  spaced     | "> > "    | true            | false
  indented   | "\t>"     | true            | false
}

test "any quoting hides a From line from find_unquoted, but only a server's does from may_be_in" {
  prefix = each(Prefix.all)
  full = "{prefix.text}From a Tue Dec  8 09:00:00 2026"
  expect find_unquoted("To: a\n{full}").is_empty() == prefix.by_person
  expect may_be_in("{prefix.text}From the editor") != prefix.by_server
  expect may_be_in(full) and is_in(full)
}
