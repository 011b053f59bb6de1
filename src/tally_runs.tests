// These tests run the tool with --tally.
import server/scenarios { CommandResult, run_command }
import ./main { Input, with_files }
import ./runs { block, dated, dead, line, on_december, seen }
import ./samples { bounce, note, returned }

// ## What's counted

test "a tally has a line for each subscriber, and counts a copy once" with scenarios {
  four = [
    block("di", "delayed", "5.1.1"),
    block("cy", "failed", "5.7.1", "554 Blocked"),
    block("bob", "failed", "5.2.2", "552 Full"),
    dead("ann"),
  ]

  files: [(Str, Text)] = [
    ("box/cur/a", on_december(8, four)),
    ("box/cur/b", on_december(1, four)),
    ("box/new/c", on_december(15, [block("ann", "delayed", "4.4.1")])),
    ("box/new/copy", on_december(8, four)),
    ("box/.Trash/d", on_december(15, [dead("ed")])),
  ]

  with_files(files, () => {
    expect run_command("--tally box") == CommandResult {
      stdout: `{"address":"ann@x.org","advice":"drop",`
        + `"days":{"hard":2,"soft":0,"unclear":0,"blocked":0,"delayed":1},`
        + `"evidence":{"file":"box/cur/a","day":"2026-12-08","status":"5.1.1",`
        + `"explanation":"550 No such user"}}`
        + "\n"
        + line("bob", "watch", [0, 2, 0, 0, 0], seen("box/cur/a", 8, "5.2.2", "552 Full"))
        + line("cy", "keep", [0, 0, 0, 2, 0], seen("box/cur/a", 8, "5.7.1", "554 Blocked"))
        + line("di", "keep", [0, 0, 0, 0, 2], seen("box/cur/a", 8, "5.1.1", none)),
    }
  })
}

test "a subscriber is the original address in lower case, and days are in UTC" with scenarios {
  forwarded = "Original-Recipient: rfc822; Ann@X.org\n" + dead("home")
  files: [(Str, Text)] = [
    ("a", dated("Tue, 1 Dec 2026\n 23:30:00 -0500 (EST)", [forwarded, dead("bob")])),
    ("b", dated("2 Dec 2026 01:00 GMT", [dead("BOB")])),
    ("c", dated("Wed, 2 Dec 2026 08:00:00 +0900", [block("ann", "failed", "5.1.10")])),
    ("d", on_december(1, [dead("É"), dead("é")])),
  ]

  with_files(files, () => {
    expect run_command("--tally c b a") == CommandResult {
      stdout: line("ann", "drop", [2, 0, 0, 0, 0], seen("a", 2))
        + line("bob", "watch", [1, 0, 0, 0, 0], seen("a", 2)),
    }

    expect run_command("--tally d").stdout
      == ["É", "é"].map(name => line(name, "watch", [1, 0, 0, 0, 0], seen("d", 1))).join("")
  })
}

test "a delivery cancels what came no later, and relaying cancels nothing" with scenarios {
  three = [dead("ann"), dead("bob"), dead("cy")]
  to_bob = "Original-Recipient: rfc822; bob@x.org\n" + block("home", "delivered", "2.0.0")
  files: [(Str, Text)] = [
    ("box/1", on_december(1, three)),
    ("box/2", on_december(8, [dead("ann"), dead("bob"), dead("cy"), to_bob])),
    ("box/3", dated("8 Dec 2026 08:59:59 +0000", [block("ann", "delivered", "2.0.0")])),
    ("box/4", on_december(15, [block("cy", "relayed", "2.0.0"), block("di", "expanded", "2.0.0")])),
  ]

  with_files(files, () => {
    expect run_command("--tally box") == CommandResult {
      stdout: line("ann", "watch", [1, 0, 0, 0, 0], seen("box/2", 8))
        + line("bob", "keep", [0, 0, 0, 0, 0], "null")
        + line("cy", "drop", [2, 0, 0, 0, 0], seen("box/2", 8)),
    }
  })
}

test "a failure that's cut short doesn't count as hard" with scenarios {
  (start, _) = on_december(2, [dead("ann")]).cut_text("such user")
  with_files([("a", on_december(1, [dead("ann")])), ("b", start)], () => {
    expect run_command("--tally a b") == CommandResult {
      exit_code: 1,
      stdout: line("ann", "watch", [1, 0, 1, 0, 0], seen("a", 1)),
      stderr: "dsn: b: the message ends inside its report, so recipients may be missing\n",
    }
  })
}

test "each failure's kind comes from its code, and one hard day can be enough" with scenarios {
  input = on_december(1, [
    block("ann", "failed", "5.0.0", "550-5.1.1\n No such user"),
    block("bob", "failed", "5.0.0", "553 5.1.8"),
    block("cy", "failed", "5.0.0", "550 See rule 5.1.1"),
    block("di", "failed", "4.4.7", "550 5.1.1 Gave up"),
    dead("ed") + "Will-Retry-Until: Tue, 8 Dec 2026 09:00:00 +0000\n",
    dead("flo") + "Status: 4.4.1\n",
    "Final-Recipient: rfc822; gus@x.org\nAction: failed\n",
  ])

  with_files([], () => {
    expect run_command("--tally --drop-after 1", input: input) == CommandResult {
      stdout: line("ann", "drop", [1, 0, 0, 0, 0], seen("-", 1, "5.1.1", "550-5.1.1 No such user"))
        + line("bob", "keep", [0, 0, 0, 1, 0], seen("-", 1, "5.1.8", "553 5.1.8"))
        + line("cy", "watch", [0, 1, 0, 0, 0], seen("-", 1, "5.0.0", "550 See rule 5.1.1"))
        + line("di", "watch", [0, 1, 0, 0, 0], seen("-", 1, "4.4.7", "550 5.1.1 Gave up"))
        + line("ed", "watch", [0, 0, 1, 0, 0], seen("-", 1))
        + line("flo", "watch", [0, 0, 1, 0, 0], seen("-", 1))
        + line("gus", "watch", [0, 1, 0, 0, 0], seen("-", 1, none, none)),
    }
  })
}

// ## Dates and problems

test "a bounce with no Date is left out of a tally, and so is a returned one" with scenarios {
  files: [(Str, Text)] = [
    ("a", dated(none, [dead("ann"), dead("bob")])),
    ("b", on_december(8, [dead("ann")], "b", on_december(1, [dead("ann"), dead("cy")]))),
  ]

  with_files(files, () => {
    expect run_command("--tally a b") == CommandResult {
      exit_code: 1,
      stdout: line("ann", "watch", [1, 0, 0, 0, 0], seen("b", 8)),
      stderr: "dsn: a: the message has no Date, so its records were left out\n",
    }
  })
}

test "a Date that can't be used is reported after the bounce's other problems" with scenarios {
  (date, flaw) = each(("soon", "can't be read"), ("1 Dec 2026 09:00", "has no known zone"))
  with_files([("a", dated(date, ["hm\n", dead("ann")]))], () => {
    expect run_command("--tally a") == CommandResult {
      exit_code: 1,
      stderr: "dsn: a: the report has text that's in no field, which was skipped\n"
        + "dsn: a: the message's Date {flaw}, so its records were left out\n",
    }
  })
}

test "a tally has the same problems and exit codes as the records do" with scenarios {
  files: [(Str, Text)] = [
    ("good", on_december(1, [dead("ann")])),
    ("partial", on_december(2, ["hm\n", dead("bob")])),
    ("inner", bounce("b", [note, returned(on_december(3, [dead("cy")]))])),
  ]

  names = [each(Input.all).name, each(Input.all).name]
  var stdout = ""
  if names.has("good") {
    stdout += line("ann", "watch", [1, 0, 0, 0, 0], seen("good", 1))
  }

  if names.has("partial") {
    stdout += line("bob", "watch", [1, 0, 0, 0, 0], seen("partial", 2))
  }

  with_files(files, () => {
    records = run_command(names.join(" "))
    expect run_command("--tally {names.join(" ")}") == CommandResult { ..records, stdout }
  })
}

// ## Options

test "--drop-after sets the hard days that it takes" with scenarios {
  (needed, advice) = each((2, "drop"), (3, "watch"), (Int.max_value(), "watch"))
  with_files([("a", on_december(1, [dead("ann")])), ("b", on_december(2, [dead("ann")]))], () => {
    expect run_command("--tally --drop-after {needed} a b")
      == CommandResult { stdout: line("ann", advice, [2, 0, 0, 0, 0], seen("b", 2)) }
  })
}

test "--since ignores the records of earlier days in UTC" with scenarios {
  files: [(Str, Text)] = [
    ("a", dated("Tue, 8 Dec 2026 00:59:59 +0100", [dead("ann"), dead("bob")])),
    ("b", dated("Mon, 7 Dec 2026 19:00:00 -0500", [dead("ann")])),
  ]

  with_files(files, () => {
    expect run_command("--tally --since 2026-12-08 a b")
      == CommandResult { stdout: line("ann", "watch", [1, 0, 0, 0, 0], seen("b", 8)) }
    expect run_command("--tally --since 2026-12-09 a b") == CommandResult {}
  })
}

test "a bad value, or an option without --tally, gives exit code 2 and no output" with scenarios {
  options = ["2026-02-30", "2026-2-3", "20261208", "''"].map(day => "--since {day} --tally")
    + ["0", "-1", "1.5", "two", "''"].map(count => "--drop-after {count} --tally")
    + ["--since 2026-12-01", "--drop-after 2"]
  arguments = options[each(0..options.size)]
  with_files([("a", on_december(1, [dead("ann")]))], () => {
    run = run_command("{arguments} a")
    expect run.exit_code == 2 and run.stdout == "" and run.stderr.contains(arguments.cut(' ').0)
  })
}
