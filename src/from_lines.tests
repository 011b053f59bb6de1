test "a From line is found anywhere in a line, as any usual server writes it" {
  before = each("", "Message-ID: <4F", "From MAILER-DAE", "From ", "To: a\n ")
  line = each(
    "From MAILER-DAEMON Tue Dec  8 09:00:00 2026",
    "From a@x.org  Thu Dec 31 23:59:60 2026",
    "From <> Fri Jan 1 9:00 2027 remote from x",
    "From - Tue Dec 08 09:00:00 +0000 2026",
  )
  expect find_all(before + line + each("", "\n", "\r\nTo: b\n")) == [before.size]
}

test "prose isn't a From line" {
  text = each(
    "Subject: From the editor",
    "From the editor Tue Dec  8 09:00:00 2026",
    "From Tue Dec  8 09:00:00 2026",
    "From: a Tue Dec  8 09:00:00 2026",
    "from a Tue Dec  8 09:00:00 2026",
    "From a Tue, 8 Dec 2026 09:00:00 +0000",
    "From a Tue Dec  8 09:00:00\n2026",
    "From a Tue Dec  8 09:00:00 26",
    "From a Tue Dec  8 noon 2026",
    "From a Tue Dec 8th 09:00:00 2026",
    "From a day Dec  8 09:00:00 2026",
    "From a Tue the  8 09:00:00 2026",
  )
  expect find_all(text) == []
}
