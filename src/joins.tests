import server/scenarios { CommandResult, run_command }
import ./bounces { read }
import ./main { with_files }
import ./readings { addresses_of }
import ./reports { Report }
import ./runs { cy_full, dead, dead_record, line, more_mail, on_december, seen }
import ./samples {
  bounce, mailbox, mailbox_line, nested, note, report, returned, whole_bounce, with_either_ending,
}

test "only a file's first message is read, and that's a problem" {
  second = bounce("c", [note, report("second")])
  unclosed = nested.trim_suffix("--b--\n")
  found = read(each(nested + second, "{mailbox_line}{unclosed}\n{mailbox_line}{second}"))
  expect addresses_of(found) == ["outer"]
  expect found.problems == [:more_mail]
}

test "a second message is noticed with either line ending, and in any case" {
  mail = each(
    "{mailbox_line}{nested.trim_suffix("--b--\n")}\n{mailbox_line}Subject: next\n",
    "{nested}CONTENT-TYPE: text/plain\n",
  )
  expect read(with_either_ending(mail)).problems == [:more_mail]
}

test "a mailbox's message with no empty line ahead of it is noticed" {
  unclosed = nested.trim_suffix("--b--\n").trim_end()
  second = bounce("c", [note, report("second")])
  joined = each(
    "{nested}{mailbox_line}Subject: failure notice\n\nIt failed.\n",
    "{nested}{mailbox_line}{second.replace("Content-Type:", "Content-Type :")}",
    "{unclosed}\n{mailbox_line}Subject: failure notice\n\nIt failed.\n",
    "{unclosed}\n{mailbox_line}{second}",
    "{unclosed}\n<p>{mailbox_line}{second.upper_ascii()}",
  )
  found = read(with_either_ending(mailbox_line + joined))
  expect addresses_of(found) == ["outer"]
  expect found.problems == [:more_mail]
}

test "prose and quoted From lines aren't taken for another message, even in an unclosed bounce" {
  inner = bounce("in", [note, report("inner")])
  original = each(
    "Subject: From Ann\nTo: bob\n\nHello.\nFrom now on, we meet on Fridays.\n",
    ">From the editor\n{inner}",
    ">>From the editor\n{inner}",
    ">{mailbox_line}From: list@x.org\n\nNews.\n",
  )
  mail = bounce("b", ["{note}From now on, we won't retry.\n", report("outer"), returned(original)])
  expect read(mailbox_line + mail.trim_suffix(each("", "--b--\n"))).problems.is_empty()
}

// Byte for byte, the unclosed one is also a bounce that was cut just after a ">", and the next one.
test "a bounce behind a quoted From line is a problem only if the one around it is unclosed" {
  original = each(">", ">>") + mailbox_line + bounce("in", [note, report("inner")])
  mail = mailbox_line + whole_bounce(report("outer"), "b", original)
  expect read(mail).problems.is_empty()
  expect read(mail.trim_suffix("--b--\n")) == Report { ..read(mail), problems: [:more_mail] }
}

// ## Through the whole tool

test "a file that doesn't begin with a From line isn't split" with scenarios {
  joined = on_december(1, [dead("ann")]) + "\n" + mailbox([on_december(2, [cy_full])])
  with_files([("a", joined)], () => {
    expect run_command("a") == CommandResult {
      exit_code: 1,
      stdout: dead_record("a", "ann"),
      stderr: "dsn: a: the file may hold more than one message, and only the first was read\n",
    }
  })
}

test "a bounce isn't lost in silence after a cut in a quoted From line" with scenarios {
  first = on_december(1, [dead("ann")], "ann1", "From: list@x.org\n\n>From the editor")
  second = on_december(2, [dead("bob")], "bob2")
  with_files([("a", mailbox_line + first.cut_text("tor").0 + mailbox([second]))], () => {
    expect run_command("a") == CommandResult {
      exit_code: 1,
      stdout: dead_record("a", "ann"),
      stderr: "dsn: a: {more_mail}\n",
    }
  })
}

test "a bounce doesn't get the Date of one that was cut short in its header" with scenarios {
  lost = "{mailbox_line}Date: 1 Dec 2026 09:00 +0000\nMessage-ID: <4F"
  messages = [
    on_december(5, [dead("ann")], "ann5"),
    "Subject: From the editor\n" + on_december(5, [dead("ann")], "ann5"),
  ]
  with_files([("a", lost + mailbox(messages))], () => {
    expect run_command("--tally a") == CommandResult {
      exit_code: 1,
      stdout: line("ann", "watch", [1, 0, 0, 0, 0], seen("a#2", 5)),
      stderr: "dsn: a#1: another message begins inside the message's header, so neither was read\n",
    }
  })
}

test "an unclosed bounce that quotes another's From line is read, with a complaint" with scenarios {
  original = ">{mailbox_line}{on_december(1, [dead("carol")], "C")}"
  closed = on_december(2, [dead("ann")], "B", original)
  unclosed = copy closed.trim_suffix("--B--\n")
  with_files([("closed", mailbox([closed])), ("unclosed", mailbox([unclosed]))], () => {
    expect run_command("closed") == CommandResult { stdout: dead_record("closed", "ann") }
    expect run_command("unclosed") == CommandResult {
      exit_code: 1,
      stdout: dead_record("unclosed", "ann"),
      stderr: "dsn: unclosed: {more_mail}\n",
    }
  })
}
