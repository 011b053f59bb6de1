// These tests run the real main on a simulated machine.
import tasks
import server/scenarios { CommandResult, main_host, run_command, start_command, write_file }
import ./samples { bounce, multipart, note, report_with, returned }

// The tests of other subjects run the tool through this too.
pub fn with_files(files: [(Str, Text)], scene: fn()) {
  scenarios.run(main, autostart: false, files: files.map(file => (file.0, file.1.bytes)), scene)
}

const example: Str = embed "../examples/bounce.eml"

fn examples_at(names: [Str]) -> List<(Str, Text)> { names.map(name => (name, copy example)) }

fn example_output(file: Str) -> Text {
  summary = `"report":{"reporting_mta":"mx.example.net","dsn_gateway":null,`
    + `"received_from_mta":null,"original_envelope_id":null,`
    + `"arrival_date":"Wed, 6 Jan 2027 09:00:00 +0000"}`
  ann = `"address":"ann@example.com","address_type":"rfc822","original_address":"ann@example.org",`
    + `"outcome":"failed","status":"5.1.1","status_class":"permanent",`
    + `"explanation":"550 5.1.1 <ann@example.com>: Recipient address rejected: User unknown",`
    + `"explanation_type":"smtp","remote_mta":"mail.example.com","last_attempt_date":null,`
    + `"will_retry_until":null,"final_log_id":null,"warnings":[]`
  bob = `"address":"bob@example.com","address_type":"rfc822","original_address":null,`
    + `"outcome":"delayed","status":"4.2.2","status_class":"temporary","explanation":null,`
    + `"explanation_type":null,"remote_mta":null,"last_attempt_date":null,`
    + `"will_retry_until":"Mon, 11 Jan 2027 09:00:00 +0000","final_log_id":null,"warnings":[]`
  [ann, bob].map(members => "\{\"file\":\"{file}\",{members},{summary}}\n").join("")
}

fn outputs(names: [Str]) -> Text { names.map(name => example_output(name)).join("") }

// ## Files and standard input

test "a bounce is read from a file or from standard input, with either line ending" with scenarios {
  with_files([("in", example)], () => {
    expect run_command("in") == CommandResult { stdout: example_output("in") }
    expect run_command("", input: example) == CommandResult { stdout: example_output("-") }
    expect run_command("-", input: example.replace("\n", "\r\n"))
      == CommandResult { stdout: example_output("-") }
  })
}

test "every field of a signed bounce comes out under its key" with scenarios {
  fields = """
    Original-Envelope-Id: news-49
    REPORTING-MTA: dns; mx.x.org (main)
    DSN-Gateway: dns; gate.x.org
    Received-From-MTA: dns; lists.x.org
    Arrival-Date: Tue, 1 Dec 2026 05:00:00 +0000 (UTC)

    Original-Recipient: rfc822; Ann@x.org
    Final-Recipient: RFC822;
    \t<ann@home.org>
    Action: Delayed (still trying)
    Status: 5.2.2 (full)
    Remote-MTA: dns; mx.home.org
    Diagnostic-Code: smtp; 552 Mailbox
        full (over quota)
    Last-Attempt-Date: Tue, 1 Dec 2026 08:59:00 +0000
    Final-Log-ID: 4F2A
    Will-Retry-Until: Sun, 6 Dec 2026
     05:00:00 +0000

    """
  signature = "Content-Type: application/pgp-signature\n\nAAAA\n"
  own = multipart("report", "B", [note, report_with([fields])])
  with_files([("a", multipart("signed", "S", [own, signature]))], () => {
    expect run_command("a") == CommandResult {
      stdout: `{"file":"a","address":"ann@home.org","address_type":"rfc822",`
        + `"original_address":"Ann@x.org","outcome":"delayed","status":"5.2.2",`
        + `"status_class":"permanent","explanation":"552 Mailbox full (over quota)",`
        + `"explanation_type":"smtp","remote_mta":"mx.home.org",`
        + `"last_attempt_date":"Tue, 1 Dec 2026 08:59:00 +0000",`
        + `"will_retry_until":"Sun, 6 Dec 2026 05:00:00 +0000","final_log_id":"4F2A",`
        + `"warnings":[],"report":{"reporting_mta":"mx.x.org","dsn_gateway":"gate.x.org",`
        + `"received_from_mta":"lists.x.org","original_envelope_id":"news-49",`
        + `"arrival_date":"Tue, 1 Dec 2026 05:00:00 +0000 (UTC)"}}`
        + "\n",
    }
  })
}

test "a reader that goes away ends the tool with 141" with scenarios {
  with_files([("in", example)], () => {
    process = start_command("in")
    process.close_output()
    expect process.wait_for_exit(1m) == 141
  })
}

// Changes one byte of the example, or truncates it there.
test "damaged input doesn't hang, reveal the inner report or fail delayed mail" (
  position: u16,
  new_byte: u8?,
) {
  var input = copy example.bytes
  index = Int(position) % input.size
  if new_byte is some(byte) { input[index] = byte } else { input.truncate(index) }
  found = tasks.isolated(limits: tasks.Limits { cpu: :total(1s), memory: 1 << 28 }, () => {
    bounces.read(input).recipients catch _ { [] }
  })

  for recipient in found {
    expect not recipient.address.contains("carol")
    expect not (recipient.address.contains("bob") and recipient.outcome == :failed)
  }
}

// ## Problems and exit codes

test "a bad bounce or file is named, and the others are still read" with scenarios {
  no_report = "dsn: none: the message has no delivery report of its own\n"
  with_files([("in", example), ("none", bounce("b", [note, returned(example)]))], () => {
    expect run_command("none in")
      == CommandResult { exit_code: 1, stdout: example_output("in"), stderr: no_report }
    expect run_command("x none in") == CommandResult {
      exit_code: 2,
      stdout: example_output("in"),
      stderr: "dsn: x: no such file or folder\n{no_report}",
    }
  })
}

test "a report's problems are printed" with scenarios {
  with_files([], () => {
    expect run_command("", input: bounce("b", ["Content-Type: message/delivery-status\n"]))
      == CommandResult { exit_code: 1, stderr: "dsn: -: the report names no recipient\n" }
  })
}

test "each of a report's problems is printed" with scenarios {
  with_files([], () => {
    expect run_command("", input: bounce("b", ["Content-Type: message/delivery-status\n\nhm\n"]))
      == CommandResult {
        exit_code: 1,
        stderr: "dsn: -: the report has text that's in no field, which was skipped\n"
          + "dsn: -: the report names no recipient\n",
      }
  })
}

// A file of each kind, with the exit code that it earns.
pub table Input | code: u8 | complaint: Str?          | has_records: Bool {
  good          | 0        | none                     | true
  partial       | 1        | "the report has text that's in no field, which was skipped" | true
  inner         | 1        | "the message has no delivery report of its own" | false
  missing       | 2        | "no such file or folder" | false
}

test "every file is read, whatever came before it, and the worst sets the exit code"
    with scenarios {
  to_bob = "Final-Recipient: rfc822; bob"
  partial = example.replace(to_bob, "hm\n{to_bob}")
  inner = bounce("b", [note, returned(example)])
  files: [(Str, Text)] = [("good", example), ("partial", partial), ("inner", inner)]
  inputs = [each(Input.all), each(Input.all), each(Input.all)]
  var expected = CommandResult {}
  for input in inputs {
    expected.exit_code = max(expected.exit_code, input.code)
    if input.has_records { expected.stdout.add(example_output(input.name)) }
    if input.complaint is some(text) { expected.stderr.add("dsn: {input.name}: {text}\n") }
  }

  with_files(files, () => {
    expect run_command(inputs.map(input => input.name).join(" ")) == expected
  })
}

// ## Folders

test "a folder's files are read in byte order of path, without the dotted ones" with scenarios {
  shown: [Str] = ["box/Z", "box/a.eml", "box/a/1", "box/a/b/c", "box/a0", "box/é"]
  with_files(examples_at(shown.reversed() + ["box/.index", "box/.Trash/d", "box/a/.b/c"]), () => {
    expect run_command(each("box", "box/")) == CommandResult { stdout: outputs(shown) }
  })
}

test "arguments keep their order, and may be dotted" with scenarios {
  with_files(examples_at(["box/.Trash/d", "box/a", "in"]), () => {
    expect run_command("in box/.Trash - box", input: example)
      == CommandResult { stdout: outputs(["in", "box/.Trash/d", "-", "box/a"]) }
  })
}

test "an empty folder is no problem, and doesn't stand for standard input" with scenarios {
  with_files(examples_at(["box/cur/.keep"]), () => {
    expect run_command(each("box", "box/cur"), input: example) == CommandResult {}
  })
}

test "what can't be read beneath a folder is named, and the rest is still read" with scenarios {
  denied = each("box/b", "box/c")
  names: [Str] = ["box/a", "box/b", "box/c/1", "box/d"]
  with_files(examples_at(names + ["box/.Trash/1"]), () => {
    write_file("box/e", "Not mail")
    main_host().edit_disk(disk => { disk.denied = [denied, "box/.Trash"] })
    expect run_command("box") == CommandResult {
      exit_code: 2,
      stdout: outputs(names.filter(name => not name.starts_with(denied))),
      stderr: "dsn: {denied}: access is denied\n"
        + "dsn: box/e: the message has no delivery report of its own\n",
    }
  })
}

// ## The examples

test "the example bounce has a Date, so it can be tallied" with scenarios {
  with_files([("in", example)], () => {
    expect run_command("--tally in") == CommandResult {
      stdout: `{"address":"ann@example.org","advice":"watch",`
        + `"days":{"hard":1,"soft":0,"unclear":0,"blocked":0,"delayed":0},`
        + `"evidence":{"file":"in","day":"2027-01-06","status":"5.1.1",`
        + `"explanation":"550 5.1.1 <ann@example.com>: Recipient address rejected: User unknown"}}`
        + "\n"
        + `{"address":"bob@example.com","advice":"keep",`
        + `"days":{"hard":0,"soft":0,"unclear":0,"blocked":0,"delayed":1},`
        + `"evidence":{"file":"in","day":"2027-01-06","status":"4.2.2","explanation":null}}`
        + "\n",
    }
  })
}

const readme: Str = embed "../README.md"
const example_box = embed "../examples/box/"

test "the tally in README.md runs as shown" with scenarios {
  (_, some(rest)) = readme.cut_text("$ out/dsn ") else panic("README.md shows no command")
  (arguments, some(shown)) = rest.cut_text("```").0.cut('\n') else panic("it shows no output")
  with_files([], () => {
    for (name, mail) in example_box { write_file("examples/box/{name}", mail) }
    expect run_command(arguments) == CommandResult { stdout: shown }
  })
}
