// These tests run the tool on mailboxes whose messages are properly separated.
import server/scenarios { CommandResult, run_command, write_file }
import ./main { with_files }
import ./runs {
  block, bob_delayed, cy_full, dated, dead, dead_record, line, on_december, record, seen, vacation,
}
import ./samples { bounce, mailbox, mailbox_line, note, returned, with_either_ending }

test "a mailbox's bounces are numbered, in a file, in a folder or on standard input"
    with scenarios {
  (argument, name) = each(("box/a", "box/a"), ("box", "box/a"), ("", "-"))
  messages = [
    on_december(1, [dead("ann"), bob_delayed]),
    on_december(2, [cy_full]),
    dated(none, [dead("di")]),
  ]
  input = with_either_ending(mailbox(messages).trim_suffix(each("", "\n")))
  with_files([("box/a", input)], () => {
    expect run_command(argument, input: input) == CommandResult {
      stdout: dead_record("{name}#1", "ann")
        + record("{name}#1", "bob", "delayed", "4.4.1", "451 Try later")
        + record("{name}#2", "cy", "failed", "5.2.2", "552 Mailbox full")
        + dead_record("{name}#3", "di"),
    }
  })
}

test "other mail in a mailbox is numbered and named, and the rest is still read" with scenarios {
  messages = [on_december(1, [dead("ann")]), vacation, on_december(3, [dead("cy")])]
  with_files([("a", mailbox(messages))], () => {
    expect run_command("a") == CommandResult {
      exit_code: 1,
      stdout: dead_record("a#1", "ann") + dead_record("a#3", "cy"),
      stderr: "dsn: a#2: the message has no delivery report of its own\n",
    }
  })
}

test "a mailbox with one message keeps its name, and each file's numbers start at 1"
    with scenarios {
  prose = "delivered.\nFrom now on, we won't retry.\n\n>From here, it looks permanent.\n"
  one = mailbox([on_december(1, [dead("ann")]).replace("delivered.\n", prose)])
  two = mailbox([on_december(1, [dead("bob")]), on_december(2, [dead("cy")])])
  with_files([("one", one), ("two", two)], () => {
    expect run_command("one two") == CommandResult {
      stdout: dead_record("one", "ann") + dead_record("two#1", "bob") + dead_record("two#2", "cy"),
    }
  })
}

test "a tally takes each message in a mailbox on its own Date" with scenarios {
  december = mailbox([
    on_december(1, [dead("ann"), dead("di")]),
    on_december(8, [dead("ann"), dead("di"), cy_full]),
    on_december(8, [cy_full]),
    on_december(9, [block("di", "delivered", "2.0.0", "250 OK")]),
  ])

  with_files([("box/dec", december), ("box/later", on_december(2, [cy_full, bob_delayed]))], () => {
    expect run_command("--tally box") == CommandResult {
      stdout: line("ann", "drop", [2, 0, 0, 0, 0], seen("box/dec#2", 8))
        + line("bob", "keep", [0, 0, 0, 0, 1], seen("box/later", 2, "4.4.1", "451 Try later"))
        + line("cy", "watch", [0, 2, 0, 0, 0], seen("box/dec#2", 8, "5.2.2", "552 Mailbox full"))
        + line("di", "keep", [0, 0, 0, 0, 0], "null"),
    }
  })
}

test "a message with no Date gets none from its From line or its neighbors" with scenarios {
  messages = [on_december(1, [dead("ann")]), dated(none, [dead("ann")]), on_december(8, [cy_full])]
  with_files([("a", mailbox(messages))], () => {
    expect run_command("--tally a") == CommandResult {
      exit_code: 1,
      stdout: line("ann", "watch", [1, 0, 0, 0, 0], seen("a#1", 1))
        + line("cy", "watch", [0, 1, 0, 0, 0], seen("a#3", 8, "5.2.2", "552 Mailbox full")),
      stderr: "dsn: a#2: the message has no Date, so its records were left out\n",
    }
  })
}

const ann_dead = on_december(1, [dead("ann")])

// Mail that a mailbox may hold, much of it with the same boundary.
table Saved  | text: Str {
  failure    | ann_dead
  later      | on_december(8, [dead("ann"), bob_delayed])
  delivery   | on_december(2, [block("ann", "delivered", "2.0.0")])
  undated    | dated(none, [dead("ann")])
  partial    | on_december(3, ["hm\n", cy_full])
  nested     | on_december(4, [cy_full], "b", ">{mailbox_line}{ann_dead}")
  unreported | bounce("b", [note, returned(ann_dead)])
  unclosed   | ann_dead.cut_text("News.").0 + "Ne\n"
  cut_short  | ann_dead.cut_text("Diagnostic-Code").0
  reply      | vacation
  empty      | ""
}

test "a mailbox gives just what its messages do in files of their own" (
  first: Saved,
  second: Saved,
  others: List<Saved>,
  is_tally: Bool,
  line_ends_in_cr: Bool,
) with scenarios {
  end = if line_ends_in_cr { "\r\n" } else { "\n" }
  messages = ([first, second] + others).map(saved => copy saved.text)
  names = List.filled_by(messages.size, at => "a#{at + 1}")
  option = if is_tally { "--tally" } else { "" }
  with_files([("a", mailbox(messages).replace("\n", end))], () => {
    for at, name in names { write_file(name, messages[at].replace("\n", end)) }
    expect run_command("{option} a") == run_command("{option} {names.join(" ")}")
  })
}
