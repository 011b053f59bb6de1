// dsn [--tally [--drop-after N] [--since YYYY-MM-DD]] [FILE...]
//
// Reads saved bounces, and writes a line of JSON for each recipient that they report on, or with
// --tally for each subscriber.
import cli
import format
import io
import json { Json }
import system
import time { Date }
import ./bounces
import ./dates
import ./folders
import ./mailboxes { Message }
import ./recipients { Recipient }
import ./reports { Report, Summary }
import ./tally { DropAfter, Event }

// Reads RFC 3464 bounce emails, and writes a line of JSON for each recipient.
data Options {
  files: List<cli.FileOrDash>,  // saved bounces, mailboxes or folders, or else standard input
  tally: Bool,  // write a line for each subscriber instead, with advice on who to drop
  drop_after: DropAfter?,  // with --tally, the days of hard failures that it takes (default: 2)
  since: Date?,  // with --tally, ignore the records of earlier days
}
  where tally or drop_after is none, "--drop-after needs --tally",
    tally or since is none, "--since needs --tally"

Options is cli.Cli { files as "FILE", since as "--since YYYY-MM-DD" }

// One line of output.
data Record { file: Text, recipient: format.Flat<Recipient>, report: Summary }

Record is Json

// A run exits with the highest code that any of its files or messages earns.
table Exit     | code: u8 {
  read_in_full | 0
  bad_bounce   | 1
  bad_file     | 2
  output_lost  | 3
}

fn complain(exit: Exit, message: Str) -> u8 {
  io.report(exit.code, "dsn: {system.unquoted_line(message)}")
}

// Each of these four functions complains of what it can't read, and passes every other bounce to
// `handle`, which returns the exit code that it earns. They return the highest code, and fail only
// if `handle` does.
fn read_arguments<E>(files: [cli.FileOrDash], handle: fn(Message, Report) -> u8 fails E) -> u8 {
  if files.is_empty() { return read_file_or_folder("-", none, handle) }

  var code = Exit.read_in_full.code
  for file in files {
    code = max(code, read_file_or_folder(file.text(), file.path(), handle))
  }

  code
}

// With no path, this reads standard input.
fn read_file_or_folder<E>(name: Str, path: Path?, handle: fn(Message, Report) -> u8 fails E) -> u8 {
  mail = io.reader_or_stdin(path).read_all() catch e {
    if e.reason == :is_folder and path is some(folder) { return read_folder(name, folder, handle) }

    return complain(:bad_file, e.unquoted())
  }

  read_messages(name, mail, handle)
}

fn read_folder<E>(name: Str, path: Path, handle: fn(Message, Report) -> u8 fails E) -> u8 {
  folder = io.Folder.open_to_read(path) catch e { return complain(:bad_file, e.unquoted()) }
  listing = folders.list(folder)

  var code = Exit.read_in_full.code
  for problem in listing.errors { code = complain(:bad_file, problem.unquoted()) }
  for file in listing.files {
    mail = folder.read(file) catch e {
      code = complain(:bad_file, e.unquoted())
      continue
    }

    code = max(code, read_messages("{name.trim_suffix("/")}/{file}", mail, handle))
  }

  code
}

fn read_messages<E>(name: Str, file: [u8], handle: fn(Message, Report) -> u8 fails E) -> u8 {
  var code = Exit.read_in_full.code
  for message in mailboxes.messages_in(name, file) {
    report = bounces.read(message.mail, message.enclosed_in) catch e {
      code = max(code, complain(:bad_bounce, "{message.name}: {e.message()}"))
      continue
    }

    code = max(code, handle(message, report))
  }

  code
}

// Prints one bounce's records, and returns its exit code. It fails only if output is lost.
fn print_bounce(message: Message, report: Report) -> u8 {
  io.with_stdout(
    add => for recipient in report.recipients {
      add(json.encode(Record {
        file: message.name,
        recipient: format.Flat(recipient),
        report: report.summary,
      }))

      add("\n")
    }
  )

  print_problems(message.name, report)
}

fn print_problems(name: Str, report: Report) -> u8 {
  var code = Exit.read_in_full.code
  for problem in report.problems { code = complain(:bad_bounce, "{name}: {problem.message}") }
  code
}

// Adds one bounce's records to `events`, and returns its exit code.
fn collect_bounce(message: Message, report: Report, edit events: List<Event>) -> u8 {
  name = message.name
  code = print_problems(name, report)
  sent_at = dates.sent_at(message.mail) catch e {
    return complain(:bad_bounce, "{name}: {e.message}, so its records were left out")
  }

  events.append(report.recipients.filter_map(record => tally.event_of(record, name, sent_at)))
  code
}

// Returns the exit code. It fails only if output is lost.
fn print_tally(options: Options) -> u8 {
  var events = List<Event>()
  code = read_arguments(options.files, (message, report) => {
    collect_bounce(message, report, edit events)
  })

  standings = tally.standings(events, options.drop_after else tally.usual_drop_after, options.since)
  io.with_stdout(add => for standing in standings { add("{json.encode(standing)}\n") })
  code
}

fn run(options: Options) -> u8 {
  if options.tally { print_tally(options) } else { read_arguments(options.files, print_bounce) }
}

fn main() -> u8 {
  options = cli.read<Options>("dsn") catch e { return cli.report(e) }
  run(options) catch e {
    complain(:output_lost, "the output is incomplete: {e.text()}")
  }
}
