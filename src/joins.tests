import ./bounces { read }
import ./readings { addresses_of }
import ./reports { Report }
import ./samples {
  bounce, mailbox_line, nested, note, report, returned, whole_bounce, with_either_ending,
}

test "only a file's first message is read, and that's a problem" {
  second = bounce("c", [note, report("second")])
  unclosed = nested.trim_suffix("--b--\n")
  found = read(each(nested + second, "{mailbox_line}{unclosed}\n{mailbox_line}{second}"))
  expect addresses_of(found) == ["outer"]
  expect found.problems == [:more_mail]
}

test "a second message is noticed with either line ending, and in any case" {
  mail = each(
    "{mailbox_line}{nested.trim_suffix("--b--\n")}\n{mailbox_line}Subject: next\n",
    "{nested}CONTENT-TYPE: text/plain\n",
  )
  expect read(with_either_ending(mail)).problems == [:more_mail]
}

test "a mailbox's message with no empty line ahead of it is noticed" {
  unclosed = nested.trim_suffix("--b--\n").trim_end()
  second = bounce("c", [note, report("second")])
  joined = each(
    "{nested}{mailbox_line}Subject: failure notice\n\nIt failed.\n",
    "{nested}{mailbox_line}{second.replace("Content-Type:", "Content-Type :")}",
    "{unclosed}\n{mailbox_line}Subject: failure notice\n\nIt failed.\n",
    "{unclosed}\n{mailbox_line}{second}",
    "{unclosed}\n<p>{mailbox_line}{second.upper_ascii()}",
  )
  found = read(with_either_ending(mailbox_line + joined))
  expect addresses_of(found) == ["outer"]
  expect found.problems == [:more_mail]
}

test "prose and quoted From lines aren't taken for another message, even in an unclosed bounce" {
  inner = bounce("in", [note, report("inner")])
  original = each(
    "Subject: From Ann\nTo: bob\n\nHello.\nFrom now on, we meet on Fridays.\n",
    ">From the editor\n{inner}",
    ">>From the editor\n{inner}",
    ">{mailbox_line}From: list@x.org\n\nNews.\n",
  )
  mail = bounce("b", ["{note}From now on, we won't retry.\n", report("outer"), returned(original)])
  expect read(mailbox_line + mail.trim_suffix(each("", "--b--\n"))).problems.is_empty()
}

// Byte for byte, the unclosed one is also a bounce that was cut just after a ">", and the next one.
test "a bounce behind a quoted From line is a problem only if the one around it is unclosed" {
  original = each(">", ">>") + mailbox_line + bounce("in", [note, report("inner")])
  mail = mailbox_line + whole_bounce(report("outer"), "b", original)
  expect read(mail).problems.is_empty()
  expect read(mail.trim_suffix("--b--\n")) == Report { ..read(mail), problems: [:more_mail] }
}
