// These tests run the real main on a simulated machine.
import tasks
import server/scenarios { CommandResult, main_host, run_command, start_command, write_file }
import ./samples {
  bounce, mailbox, mailbox_line, multipart, note, report_with, returned, whole_bounce,
  with_either_ending,
}

const example: Str = embed "../examples/bounce.eml"

fn with_files(files: [(Str, Text)], scene: fn()) {
  scenarios.run(main, autostart: false, files: files.map(file => (file.0, file.1.bytes)), scene)
}

fn examples_at(names: [Str]) -> List<(Str, Text)> { names.map(name => (name, copy example)) }

fn example_output(file: Str) -> Text {
  summary = `"report":{"reporting_mta":"mx.example.net","dsn_gateway":null,`
    + `"received_from_mta":null,"original_envelope_id":null,`
    + `"arrival_date":"Wed, 6 Jan 2027 09:00:00 +0000"}`
  ann = `"address":"ann@example.com","address_type":"rfc822","original_address":"ann@example.org",`
    + `"outcome":"failed","status":"5.1.1","status_class":"permanent",`
    + `"explanation":"550 5.1.1 <ann@example.com>: Recipient address rejected: User unknown",`
    + `"explanation_type":"smtp","remote_mta":"mail.example.com","last_attempt_date":null,`
    + `"will_retry_until":null,"final_log_id":null,"warnings":[]`
  bob = `"address":"bob@example.com","address_type":"rfc822","original_address":null,`
    + `"outcome":"delayed","status":"4.2.2","status_class":"temporary","explanation":null,`
    + `"explanation_type":null,"remote_mta":null,"last_attempt_date":null,`
    + `"will_retry_until":"Mon, 11 Jan 2027 09:00:00 +0000","final_log_id":null,"warnings":[]`
  [ann, bob].map(members => "\{\"file\":\"{file}\",{members},{summary}}\n").join("")
}

test "a bounce is read from a file or from standard input, with either line ending" with scenarios {
  with_files([("in", example)], () => {
    expect run_command("in") == CommandResult { stdout: example_output("in") }
    expect run_command("", input: example) == CommandResult { stdout: example_output("-") }
    expect run_command("-", input: example.replace("\n", "\r\n"))
      == CommandResult { stdout: example_output("-") }
  })
}

test "a bad bounce or file is named, and the others are still read" with scenarios {
  no_report = "dsn: none: the message has no delivery report of its own\n"
  with_files([("in", example), ("none", bounce("b", [note, returned(example)]))], () => {
    expect run_command("none in")
      == CommandResult { exit_code: 1, stdout: example_output("in"), stderr: no_report }
    expect run_command("x none in") == CommandResult {
      exit_code: 2,
      stdout: example_output("in"),
      stderr: "dsn: x: no such file or folder\n{no_report}",
    }
  })
}

test "a report's problems are printed" with scenarios {
  with_files([], () => {
    expect run_command("", input: bounce("b", ["Content-Type: message/delivery-status\n"]))
      == CommandResult { exit_code: 1, stderr: "dsn: -: the report names no recipient\n" }
  })
}

test "a reader that goes away ends the tool with 141" with scenarios {
  with_files([("in", example)], () => {
    process = start_command("in")
    process.close_output()
    expect process.wait_for_exit(1m) == 141
  })
}

// Changes one byte of the example, or truncates it there.
test "damaged input doesn't hang, reveal the inner report or fail delayed mail" (
  position: u16,
  new_byte: u8?,
) {
  var input = copy example.bytes
  index = Int(position) % input.size
  if new_byte is some(byte) { input[index] = byte } else { input.truncate(index) }
  found = tasks.isolated(limits: tasks.Limits { cpu: :total(1s), memory: 1 << 28 }, () => {
    bounces.read(input).recipients catch _ { [] }
  })

  for recipient in found {
    expect not recipient.address.contains("carol")
    expect not (recipient.address.contains("bob") and recipient.outcome == :failed)
  }
}

// A file of each kind, with the exit code that it earns.
table Input | code: u8 | complaint: Str?          | has_records: Bool {
  good      | 0        | none                     | true
  partial   | 1        | "the report has text that's in no field, which was skipped" | true
  inner     | 1        | "the message has no delivery report of its own" | false
  missing   | 2        | "no such file or folder" | false
}

test "every file is read, whatever came before it, and the worst sets the exit code"
    with scenarios {
  to_bob = "Final-Recipient: rfc822; bob"
  partial = example.replace(to_bob, "hm\n{to_bob}")
  inner = bounce("b", [note, returned(example)])
  files: [(Str, Text)] = [("good", example), ("partial", partial), ("inner", inner)]
  inputs = [each(Input.all), each(Input.all), each(Input.all)]
  var expected = CommandResult {}
  for input in inputs {
    expected.exit_code = max(expected.exit_code, input.code)
    if input.has_records { expected.stdout.add(example_output(input.name)) }
    if input.complaint is some(text) { expected.stderr.add("dsn: {input.name}: {text}\n") }
  }

  with_files(files, () => {
    expect run_command(inputs.map(input => input.name).join(" ")) == expected
  })
}

test "each of a report's problems is printed" with scenarios {
  with_files([], () => {
    expect run_command("", input: bounce("b", ["Content-Type: message/delivery-status\n\nhm\n"]))
      == CommandResult {
        exit_code: 1,
        stderr: "dsn: -: the report has text that's in no field, which was skipped\n"
          + "dsn: -: the report names no recipient\n",
      }
  })
}

fn outputs(names: [Str]) -> Text { names.map(name => example_output(name)).join("") }

test "a folder's files are read in byte order of path, without the dotted ones" with scenarios {
  shown: [Str] = ["box/Z", "box/a.eml", "box/a/1", "box/a/b/c", "box/a0", "box/é"]
  with_files(examples_at(shown.reversed() + ["box/.index", "box/.Trash/d", "box/a/.b/c"]), () => {
    expect run_command(each("box", "box/")) == CommandResult { stdout: outputs(shown) }
  })
}

test "arguments keep their order, and may be dotted" with scenarios {
  with_files(examples_at(["box/.Trash/d", "box/a", "in"]), () => {
    expect run_command("in box/.Trash - box", input: example)
      == CommandResult { stdout: outputs(["in", "box/.Trash/d", "-", "box/a"]) }
  })
}

test "an empty folder is no problem, and doesn't stand for standard input" with scenarios {
  with_files(examples_at(["box/cur/.keep"]), () => {
    expect run_command(each("box", "box/cur"), input: example) == CommandResult {}
  })
}

test "what can't be read beneath a folder is named, and the rest is still read" with scenarios {
  denied = each("box/b", "box/c")
  names: [Str] = ["box/a", "box/b", "box/c/1", "box/d"]
  with_files(examples_at(names + ["box/.Trash/1"]), () => {
    write_file("box/e", "Not mail")
    main_host().edit_disk(disk => { disk.denied = [denied, "box/.Trash"] })
    expect run_command("box") == CommandResult {
      exit_code: 2,
      stdout: outputs(names.filter(name => not name.starts_with(denied))),
      stderr: "dsn: {denied}: access is denied\n"
        + "dsn: box/e: the message has no delivery report of its own\n",
    }
  })
}

// A tally mustn't use this Date, nor take the "-- " for a boundary line.
const signed_post = "From: list@x.org\nDate: 2 Nov 2026 08:00 +0000\n\nNews.\n-- \nThe list"

// A bounce with a block for each of these recipients.
fn dated(date: Str?, blocks: [Text], boundary: Str = "d", original: Str = signed_post) -> Text {
  header = date.map(value => "Date: {value}\n") else ""
  header + whole_bounce(report_with(blocks), boundary, original)
}

fn on_december(day: Int, blocks: [Text], boundary: Str = "d", original: Str = signed_post) -> Text {
  dated("{day} Dec 2026 09:00:00 +0000", blocks, boundary, original)
}

fn block(name: Str, action: Str, status: Str, said: Str = "") -> Text {
  explanation = if said.is_empty() { "" } else { "Diagnostic-Code: smtp; {said}\n" }
  "Final-Recipient: rfc822; {name}@x.org\nAction: {action}\nStatus: {status}\n{explanation}"
}

fn dead(name: Str) -> Text { block(name, "failed", "5.1.1", "550 No such user") }

// `days` are hard, soft, unclear, blocked and delayed.
fn line(name: Str, advice: Str, days: [Int; 5], evidence: Str) -> Text {
  counts = "\"hard\":{days[0]},\"soft\":{days[1]},\"unclear\":{days[2]},"
    + "\"blocked\":{days[3]},\"delayed\":{days[4]}"
  "\{\"address\":\"{name}@x.org\",\"advice\":\"{advice}\",\"days\":\{{counts}},"
    + "\"evidence\":{evidence}}\n"
}

fn seen(file: Str, day: Int, status: Str? = "5.1.1", said: Str? = "550 No such user") -> Text {
  "\{\"file\":\"{file}\",\"day\":\"2026-12-{day.zero_pad(2)}\","
    + "\"status\":{quoted(status)},\"explanation\":{quoted(said)}}"
}

fn quoted(text: Str?) -> Text { text.map(value => "\"{value}\"") else "null" }

test "a tally has a line for each subscriber, and counts a copy once" with scenarios {
  four = [
    block("di", "delayed", "5.1.1"),
    block("cy", "failed", "5.7.1", "554 Blocked"),
    block("bob", "failed", "5.2.2", "552 Full"),
    dead("ann"),
  ]

  files: [(Str, Text)] = [
    ("box/cur/a", on_december(8, four)),
    ("box/cur/b", on_december(1, four)),
    ("box/new/c", on_december(15, [block("ann", "delayed", "4.4.1")])),
    ("box/new/copy", on_december(8, four)),
    ("box/.Trash/d", on_december(15, [dead("ed")])),
  ]

  with_files(files, () => {
    expect run_command("--tally box") == CommandResult {
      stdout: `{"address":"ann@x.org","advice":"drop",`
        + `"days":{"hard":2,"soft":0,"unclear":0,"blocked":0,"delayed":1},`
        + `"evidence":{"file":"box/cur/a","day":"2026-12-08","status":"5.1.1",`
        + `"explanation":"550 No such user"}}`
        + "\n"
        + line("bob", "watch", [0, 2, 0, 0, 0], seen("box/cur/a", 8, "5.2.2", "552 Full"))
        + line("cy", "keep", [0, 0, 0, 2, 0], seen("box/cur/a", 8, "5.7.1", "554 Blocked"))
        + line("di", "keep", [0, 0, 0, 0, 2], seen("box/cur/a", 8, "5.1.1", none)),
    }
  })
}

test "a subscriber is the original address in lower case, and days are in UTC" with scenarios {
  forwarded = "Original-Recipient: rfc822; Ann@X.org\n" + dead("home")
  files: [(Str, Text)] = [
    ("a", dated("Tue, 1 Dec 2026\n 23:30:00 -0500 (EST)", [forwarded, dead("bob")])),
    ("b", dated("2 Dec 2026 01:00 GMT", [dead("BOB")])),
    ("c", dated("Wed, 2 Dec 2026 08:00:00 +0900", [block("ann", "failed", "5.1.10")])),
    ("d", on_december(1, [dead("É"), dead("é")])),
  ]

  with_files(files, () => {
    expect run_command("--tally c b a") == CommandResult {
      stdout: line("ann", "drop", [2, 0, 0, 0, 0], seen("a", 2))
        + line("bob", "watch", [1, 0, 0, 0, 0], seen("a", 2)),
    }

    expect run_command("--tally d").stdout
      == ["É", "é"].map(name => line(name, "watch", [1, 0, 0, 0, 0], seen("d", 1))).join("")
  })
}

test "a delivery cancels what came no later, and relaying cancels nothing" with scenarios {
  three = [dead("ann"), dead("bob"), dead("cy")]
  to_bob = "Original-Recipient: rfc822; bob@x.org\n" + block("home", "delivered", "2.0.0")
  files: [(Str, Text)] = [
    ("box/1", on_december(1, three)),
    ("box/2", on_december(8, [dead("ann"), dead("bob"), dead("cy"), to_bob])),
    ("box/3", dated("8 Dec 2026 08:59:59 +0000", [block("ann", "delivered", "2.0.0")])),
    ("box/4", on_december(15, [block("cy", "relayed", "2.0.0"), block("di", "expanded", "2.0.0")])),
  ]

  with_files(files, () => {
    expect run_command("--tally box") == CommandResult {
      stdout: line("ann", "watch", [1, 0, 0, 0, 0], seen("box/2", 8))
        + line("bob", "keep", [0, 0, 0, 0, 0], "null")
        + line("cy", "drop", [2, 0, 0, 0, 0], seen("box/2", 8)),
    }
  })
}

test "a bounce with no Date is left out of a tally, and so is a returned one" with scenarios {
  files: [(Str, Text)] = [
    ("a", dated(none, [dead("ann"), dead("bob")])),
    ("b", on_december(8, [dead("ann")], "b", on_december(1, [dead("ann"), dead("cy")]))),
  ]

  with_files(files, () => {
    expect run_command("--tally a b") == CommandResult {
      exit_code: 1,
      stdout: line("ann", "watch", [1, 0, 0, 0, 0], seen("b", 8)),
      stderr: "dsn: a: the message has no Date, so its records were left out\n",
    }
  })
}

test "a Date that can't be used is reported after the bounce's other problems" with scenarios {
  (date, flaw) = each(("soon", "can't be read"), ("1 Dec 2026 09:00", "has no known zone"))
  with_files([("a", dated(date, ["hm\n", dead("ann")]))], () => {
    expect run_command("--tally a") == CommandResult {
      exit_code: 1,
      stderr: "dsn: a: the report has text that's in no field, which was skipped\n"
        + "dsn: a: the message's Date {flaw}, so its records were left out\n",
    }
  })
}

test "a tally has the same problems and exit codes as the records do" with scenarios {
  files: [(Str, Text)] = [
    ("good", on_december(1, [dead("ann")])),
    ("partial", on_december(2, ["hm\n", dead("bob")])),
    ("inner", bounce("b", [note, returned(on_december(3, [dead("cy")]))])),
  ]

  names = [each(Input.all).name, each(Input.all).name]
  var stdout = ""
  if names.has("good") {
    stdout += line("ann", "watch", [1, 0, 0, 0, 0], seen("good", 1))
  }

  if names.has("partial") {
    stdout += line("bob", "watch", [1, 0, 0, 0, 0], seen("partial", 2))
  }

  with_files(files, () => {
    records = run_command(names.join(" "))
    expect run_command("--tally {names.join(" ")}") == CommandResult { ..records, stdout }
  })
}

test "a failure that's cut short doesn't count as hard" with scenarios {
  (start, _) = on_december(2, [dead("ann")]).cut_text("such user")
  with_files([("a", on_december(1, [dead("ann")])), ("b", start)], () => {
    expect run_command("--tally a b") == CommandResult {
      exit_code: 1,
      stdout: line("ann", "watch", [1, 0, 1, 0, 0], seen("a", 1)),
      stderr: "dsn: b: the message ends inside its report, so recipients may be missing\n",
    }
  })
}

test "each failure's kind comes from its code, and one hard day can be enough" with scenarios {
  input = on_december(1, [
    block("ann", "failed", "5.0.0", "550-5.1.1\n No such user"),
    block("bob", "failed", "5.0.0", "553 5.1.8"),
    block("cy", "failed", "5.0.0", "550 See rule 5.1.1"),
    block("di", "failed", "4.4.7", "550 5.1.1 Gave up"),
    dead("ed") + "Will-Retry-Until: Tue, 8 Dec 2026 09:00:00 +0000\n",
    dead("flo") + "Status: 4.4.1\n",
    "Final-Recipient: rfc822; gus@x.org\nAction: failed\n",
  ])

  with_files([], () => {
    expect run_command("--tally --drop-after 1", input: input) == CommandResult {
      stdout: line("ann", "drop", [1, 0, 0, 0, 0], seen("-", 1, "5.1.1", "550-5.1.1 No such user"))
        + line("bob", "keep", [0, 0, 0, 1, 0], seen("-", 1, "5.1.8", "553 5.1.8"))
        + line("cy", "watch", [0, 1, 0, 0, 0], seen("-", 1, "5.0.0", "550 See rule 5.1.1"))
        + line("di", "watch", [0, 1, 0, 0, 0], seen("-", 1, "4.4.7", "550 5.1.1 Gave up"))
        + line("ed", "watch", [0, 0, 1, 0, 0], seen("-", 1))
        + line("flo", "watch", [0, 0, 1, 0, 0], seen("-", 1))
        + line("gus", "watch", [0, 1, 0, 0, 0], seen("-", 1, none, none)),
    }
  })
}

test "--drop-after sets the hard days that it takes" with scenarios {
  (needed, advice) = each((2, "drop"), (3, "watch"), (Int.max_value(), "watch"))
  with_files([("a", on_december(1, [dead("ann")])), ("b", on_december(2, [dead("ann")]))], () => {
    expect run_command("--tally --drop-after {needed} a b")
      == CommandResult { stdout: line("ann", advice, [2, 0, 0, 0, 0], seen("b", 2)) }
  })
}

test "--since ignores the records of earlier days in UTC" with scenarios {
  files: [(Str, Text)] = [
    ("a", dated("Tue, 8 Dec 2026 00:59:59 +0100", [dead("ann"), dead("bob")])),
    ("b", dated("Mon, 7 Dec 2026 19:00:00 -0500", [dead("ann")])),
  ]

  with_files(files, () => {
    expect run_command("--tally --since 2026-12-08 a b")
      == CommandResult { stdout: line("ann", "watch", [1, 0, 0, 0, 0], seen("b", 8)) }
    expect run_command("--tally --since 2026-12-09 a b") == CommandResult {}
  })
}

test "a bad value, or an option without --tally, gives exit code 2 and no output" with scenarios {
  options = ["2026-02-30", "2026-2-3", "20261208", "''"].map(day => "--since {day} --tally")
    + ["0", "-1", "1.5", "two", "''"].map(count => "--drop-after {count} --tally")
    + ["--since 2026-12-01", "--drop-after 2"]
  arguments = options[each(0..options.size)]
  with_files([("a", on_december(1, [dead("ann")]))], () => {
    run = run_command("{arguments} a")
    expect run.exit_code == 2 and run.stdout == "" and run.stderr.contains(arguments.cut(' ').0)
  })
}

// The record of `block(name, outcome, status, said)`.
fn record(file: Str, name: Str, outcome: Str, status: Str, said: Str) -> Text {
  class = if status.starts_with("5") { "permanent" } else { "temporary" }
  "\{\"file\":\"{file}\",\"address\":\"{name}@x.org\","
    + `"address_type":"rfc822","original_address":null,`
    + "\"outcome\":\"{outcome}\",\"status\":\"{status}\",\"status_class\":\"{class}\","
    + "\"explanation\":\"{said}\","
    + `"explanation_type":"smtp","remote_mta":null,"last_attempt_date":null,`
    + `"will_retry_until":null,"final_log_id":null,"warnings":[],"report":{"reporting_mta":null,`
    + `"dsn_gateway":null,"received_from_mta":null,"original_envelope_id":null,`
    + `"arrival_date":null}}`
    + "\n"
}

fn dead_record(file: Str, name: Str) -> Text {
  record(file, name, "failed", "5.1.1", "550 No such user")
}

const bob_delayed = block("bob", "delayed", "4.4.1", "451 Try later")
const cy_full = block("cy", "failed", "5.2.2", "552 Mailbox full")
const vacation = "From: eve@x.org\nDate: 2 Dec 2026 09:00 +0000\nSubject: Away\n\nI'm away.\n"

test "a mailbox's bounces are numbered, in a file, in a folder or on standard input"
    with scenarios {
  (argument, name) = each(("box/a", "box/a"), ("box", "box/a"), ("", "-"))
  messages = [
    on_december(1, [dead("ann"), bob_delayed]),
    on_december(2, [cy_full]),
    dated(none, [dead("di")]),
  ]
  input = with_either_ending(mailbox(messages).trim_suffix(each("", "\n")))
  with_files([("box/a", input)], () => {
    expect run_command(argument, input: input) == CommandResult {
      stdout: dead_record("{name}#1", "ann")
        + record("{name}#1", "bob", "delayed", "4.4.1", "451 Try later")
        + record("{name}#2", "cy", "failed", "5.2.2", "552 Mailbox full")
        + dead_record("{name}#3", "di"),
    }
  })
}

test "other mail in a mailbox is numbered and named, and the rest is still read" with scenarios {
  messages = [on_december(1, [dead("ann")]), vacation, on_december(3, [dead("cy")])]
  with_files([("a", mailbox(messages))], () => {
    expect run_command("a") == CommandResult {
      exit_code: 1,
      stdout: dead_record("a#1", "ann") + dead_record("a#3", "cy"),
      stderr: "dsn: a#2: the message has no delivery report of its own\n",
    }
  })
}

test "a mailbox with one message keeps its name, and each file's numbers start at 1"
    with scenarios {
  prose = "delivered.\nFrom now on, we won't retry.\n\n>From here, it looks permanent.\n"
  one = mailbox([on_december(1, [dead("ann")]).replace("delivered.\n", prose)])
  two = mailbox([on_december(1, [dead("bob")]), on_december(2, [dead("cy")])])
  with_files([("one", one), ("two", two)], () => {
    expect run_command("one two") == CommandResult {
      stdout: dead_record("one", "ann") + dead_record("two#1", "bob") + dead_record("two#2", "cy"),
    }
  })
}

test "a file that doesn't begin with a From line isn't split" with scenarios {
  joined = on_december(1, [dead("ann")]) + "\n" + mailbox([on_december(2, [cy_full])])
  with_files([("a", joined)], () => {
    expect run_command("a") == CommandResult {
      exit_code: 1,
      stdout: dead_record("a", "ann"),
      stderr: "dsn: a: the file may hold more than one message, and only the first was read\n",
    }
  })
}

test "a tally takes each message in a mailbox on its own Date" with scenarios {
  december = mailbox([
    on_december(1, [dead("ann"), dead("di")]),
    on_december(8, [dead("ann"), dead("di"), cy_full]),
    on_december(8, [cy_full]),
    on_december(9, [block("di", "delivered", "2.0.0", "250 OK")]),
  ])

  with_files([("box/dec", december), ("box/later", on_december(2, [cy_full, bob_delayed]))], () => {
    expect run_command("--tally box") == CommandResult {
      stdout: line("ann", "drop", [2, 0, 0, 0, 0], seen("box/dec#2", 8))
        + line("bob", "keep", [0, 0, 0, 0, 1], seen("box/later", 2, "4.4.1", "451 Try later"))
        + line("cy", "watch", [0, 2, 0, 0, 0], seen("box/dec#2", 8, "5.2.2", "552 Mailbox full"))
        + line("di", "keep", [0, 0, 0, 0, 0], "null"),
    }
  })
}

test "a message with no Date gets none from its From line or its neighbors" with scenarios {
  messages = [on_december(1, [dead("ann")]), dated(none, [dead("ann")]), on_december(8, [cy_full])]
  with_files([("a", mailbox(messages))], () => {
    expect run_command("--tally a") == CommandResult {
      exit_code: 1,
      stdout: line("ann", "watch", [1, 0, 0, 0, 0], seen("a#1", 1))
        + line("cy", "watch", [0, 1, 0, 0, 0], seen("a#3", 8, "5.2.2", "552 Mailbox full")),
      stderr: "dsn: a#2: the message has no Date, so its records were left out\n",
    }
  })
}

fn inside(name: Str, earlier: Str) -> Text {
  "dsn: {name}: the report may be inside an earlier message in the mailbox, so it wasn't read"
    + " (see {earlier})\n"
}

test "a returned bounce with an unquoted From line is refused, and never tallied" with scenarios {
  original = mailbox([on_december(1, [dead("ann"), dead("cy")]), vacation])
  outer = on_december(8, [dead("ann")], "b", original)
  stderr = inside("a#2", "a#1") + no_report_in(["a#3"])
  with_files([("a", mailbox([outer, on_december(9, [dead("di")])]))], () => {
    expect run_command("a") == CommandResult {
      exit_code: 1,
      stdout: dead_record("a#1", "ann") + dead_record("a#4", "di"),
      stderr,
    }

    expect run_command("--tally a") == CommandResult {
      exit_code: 1,
      stdout: line("ann", "watch", [1, 0, 0, 0, 0], seen("a#1", 8))
        + line("di", "watch", [1, 0, 0, 0, 0], seen("a#4", 9)),
      stderr,
    }
  })
}

const ann_dead = on_december(1, [dead("ann")])

// Mail that a mailbox may hold, much of it with the same boundary.
table Saved  | text: Str {
  failure    | ann_dead
  later      | on_december(8, [dead("ann"), bob_delayed])
  delivery   | on_december(2, [block("ann", "delivered", "2.0.0")])
  undated    | dated(none, [dead("ann")])
  partial    | on_december(3, ["hm\n", cy_full])
  nested     | on_december(4, [cy_full], "b", ">{mailbox_line}{ann_dead}")
  unreported | bounce("b", [note, returned(ann_dead)])
  unclosed   | ann_dead.cut_text("News.").0 + "Ne\n"
  cut_short  | ann_dead.cut_text("Diagnostic-Code").0
  reply      | vacation
  empty      | ""
}

test "a mailbox gives just what its messages do in files of their own" (
  first: Saved,
  second: Saved,
  others: List<Saved>,
  is_tally: Bool,
  line_ends_in_cr: Bool,
) with scenarios {
  end = if line_ends_in_cr { "\r\n" } else { "\n" }
  messages = ([first, second] + others).map(saved => copy saved.text)
  names = List.filled_by(messages.size, at => "a#{at + 1}")
  option = if is_tally { "--tally" } else { "" }
  with_files([("a", mailbox(messages).replace("\n", end))], () => {
    for at, name in names { write_file(name, messages[at].replace("\n", end)) }
    expect run_command("{option} a") == run_command("{option} {names.join(" ")}")
  })
}

fn no_report_in(names: [Str]) -> Text {
  names.map(name => "dsn: {name}: the message has no delivery report of its own\n").join("")
}

test "a reply that copies a post's Content-Type gets no bounce refused" with scenarios {
  messages = [
    on_december(1, [dead("ann")], "ann1"),
    on_december(2, [dead("ann")], "ann2"),
    "Subject: Away\nContent-Type: multipart/mixed; boundary=P\n\nI am away.\n-- \nEve\n",
    on_december(3, [block("ann", "delivered", "2.0.0")]),
    "Subject: Away\nContent-Type: text/plain; boundary=\"\"\n\nSo am I.\n",
    on_december(4, [dead("bob")], "bob4"),
    on_december(5, [dead("bob")], "bob5"),
    "From: postmaster@x.org\n\nWe could not deliver this:\n\n--P\n\nNews.\n--P--\n",
  ]

  with_files([("a", mailbox(messages))], () => {
    expect run_command("--tally a") == CommandResult {
      exit_code: 1,
      stdout: line("ann", "keep", [0, 0, 0, 0, 0], "null")
        + line("bob", "drop", [2, 0, 0, 0, 0], seen("a#7", 5)),
      stderr: "dsn: a#3: the message's MIME boundary is missing, so its parts can't be found\n"
        + no_report_in(["a#5", "a#8"]),
    }
  })
}

test "a reply that ends by quoting a returned message's label gets no bounce refused"
    with scenarios {
  reply = "{vacation}Your message had this header:\n\nSubject: News\nContent-Type: message/rfc822\n"
  with_files([("a", mailbox([reply, on_december(1, [dead("ann")], "ann1")]))], () => {
    expect run_command("a") == CommandResult {
      exit_code: 1,
      stdout: dead_record("a#2", "ann"),
      stderr: no_report_in(["a#1"]),
    }
  })
}

test "the complaint about an enclosed report names the earlier message" with scenarios {
  messages = [
    copy on_december(1, [dead("ann")], "ann1").trim_suffix("--ann1--\n"),
    on_december(2, [dead("bob")], "bob2"),
    "From: postmaster@x.org\n\nThe bounce lacked this line:\n--ann1--\n",
    on_december(3, [dead("di")], "di3"),
  ]

  with_files([("a", mailbox(messages))], () => {
    expect run_command("a") == CommandResult {
      exit_code: 1,
      stdout: dead_record("a#1", "ann") + dead_record("a#4", "di"),
      stderr: inside("a#2", "a#1") + no_report_in(["a#3"]),
    }
  })
}

test "a bounce that's forwarded inline doesn't count again" with scenarios {
  quoted = "{note}-------- Forwarded Message --------\nDate: 1 Dec 2026 09:00 +0000\n\nSorry."
  forward = multipart("mixed", "F", [quoted, report_with([dead("ann")])])
  mixed = multipart("mixed", "di5", [note, report_with([dead("di")]), returned(signed_post)])
  files: [(Str, Text)] = [
    ("box/a", on_december(1, [dead("ann")], "ann1")),
    ("box/b", "Date: 2 Dec 2026 09:00 +0000\nSubject: Fwd: Undelivered\n{forward}"),
    ("box/c", "Date: 3 Dec 2026 09:00 +0000\nSubject: FW: Undelivered\n{forward}"),
    ("box/d", "Subject: Fwd: News\n" + on_december(4, [dead("bob")], "bob4")),
    ("box/e", "Date: 5 Dec 2026 09:00 +0000\nSubject: Undelivered: Fwd: News\n{mixed}"),
  ]

  complaint = "the report was forwarded, and may be an old one, so it wasn't read"
  with_files(files, () => {
    expect run_command("--tally box") == CommandResult {
      exit_code: 1,
      stdout: line("ann", "watch", [1, 0, 0, 0, 0], seen("box/a", 1))
        + line("bob", "watch", [1, 0, 0, 0, 0], seen("box/d", 4))
        + line("di", "watch", [1, 0, 0, 0, 0], seen("box/e", 5)),
      stderr: "dsn: box/b: {complaint}\ndsn: box/c: {complaint}\n",
    }
  })
}

test "a bounce that's pasted in as the first part isn't read, but one with a footer is"
    with scenarios {
  inner = multipart("report", "B", [note, report_with([dead("carol")]), returned(signed_post)])
  header = "Subject: Undelivered\nmail\nFrom: daemon@x.org\nTo: a@x.org,\nb@x.org\n"
  files: [(Str, Text)] = [
    ("wrapped", multipart("mixed", "A", [inner.replace("\"B\"\n", "\"B\"\n{header}")])),
    ("second", multipart("mixed", "A", [inner, report_with([dead("ann")])])),
    ("footer", multipart("mixed", "A", [inner.replace("carol", "di"), "\nScanned for viruses."])),
  ]

  name = each("wrapped", "second")
  complaint = "the report can't be told from one in the returned message, so it wasn't read"
  with_files(files, () => {
    expect run_command("{name} footer") == CommandResult {
      exit_code: 1,
      stdout: dead_record("footer", "di"),
      stderr: "dsn: {name}: {complaint}\n",
    }
  })
}

test "a bounce doesn't get the Date of one that was cut short in its header" with scenarios {
  lost = "{mailbox_line}Date: 1 Dec 2026 09:00 +0000\nMessage-ID: <4F"
  messages = [
    on_december(5, [dead("ann")], "ann5"),
    "Subject: From the editor\n" + on_december(5, [dead("ann")], "ann5"),
  ]
  with_files([("a", lost + mailbox(messages))], () => {
    expect run_command("--tally a") == CommandResult {
      exit_code: 1,
      stdout: line("ann", "watch", [1, 0, 0, 0, 0], seen("a#2", 5)),
      stderr: "dsn: a#1: another message begins inside the message's header, so neither was read\n",
    }
  })
}

const more_mail = "the file may hold more than one message, and only the first was read"

test "a bounce isn't lost in silence after a cut in a quoted From line" with scenarios {
  first = on_december(1, [dead("ann")], "ann1", "From: list@x.org\n\n>From the editor")
  second = on_december(2, [dead("bob")], "bob2")
  with_files([("a", mailbox_line + first.cut_text("tor").0 + mailbox([second]))], () => {
    expect run_command("a") == CommandResult {
      exit_code: 1,
      stdout: dead_record("a", "ann"),
      stderr: "dsn: a: {more_mail}\n",
    }
  })
}

test "a bounce that's returned in an appended one isn't read" with scenarios {
  inner = on_december(1, [dead("carol")], "carol1")
  original = "From: list@x.org\n\nSee this:\n\n{mailbox_line}{inner}"
  appended = on_december(2, [dead("bob")], "bob2", original)
  messages = [
    on_december(1, [dead("ann")], "ann1") + mailbox_line + appended,
    on_december(3, [dead("di")], "di3"),
  ]
  with_files([("a", mailbox(messages))], () => {
    expect run_command("a") == CommandResult {
      exit_code: 1,
      stdout: dead_record("a#1", "ann") + dead_record("a#3", "di"),
      stderr: "dsn: a#1: {more_mail}\n" + inside("a#2", "a#1"),
    }
  })
}

test "a bounce that's joined to a closing boundary isn't lost in silence" with scenarios {
  first = on_december(1, [dead("ann")], "ann1")
  with_files([("a", first.trim_end() + on_december(2, [dead("bob")], "bob2"))], () => {
    expect run_command("a") == CommandResult {
      exit_code: 1,
      stdout: dead_record("a", "ann"),
      stderr: "dsn: a: a recipient comes after the bounce's closing boundary, and wasn't read\n",
    }
  })
}

const readme: Str = embed "../README.md"
const example_box = embed "../examples/box/"

test "the tally in README.md runs as shown" with scenarios {
  (_, some(rest)) = readme.cut_text("$ out/dsn ") else panic("README.md shows no command")
  (arguments, some(shown)) = rest.cut_text("```").0.cut('\n') else panic("it shows no output")
  with_files([], () => {
    for (name, mail) in example_box { write_file("examples/box/{name}", mail) }
    expect run_command(arguments) == CommandResult { stdout: shown }
  })
}
