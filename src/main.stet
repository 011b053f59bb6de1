// dsn [--tally [--drop-after N] [--since YYYY-MM-DD]] [FILE...]
//
// Reads saved bounces, and writes a line of JSON for each recipient that they report on, or with
// --tally for each subscriber.
import cli
import format
import io
import json { Json }
import system
import time { Date }
import ./bounces
import ./dates
import ./folders
import ./mailboxes { Message }
import ./recipients { Recipient }
import ./reports { Report, Summary }
import ./tally { DropAfter, Event }

// Reads RFC 3464 bounce emails, and writes a line of JSON for each recipient.
data Options {
  files: List<cli.FileOrDash>,  // saved bounces, mailboxes or folders, or else standard input
  tally: Bool,  // write a line for each subscriber instead, with advice on who to drop
  drop_after: DropAfter?,  // with --tally, the days of hard failures that it takes (default: 2)
  since: Date?,  // with --tally, ignore the records of earlier days
}
  where tally or drop_after is none, "--drop-after needs --tally",
    tally or since is none, "--since needs --tally"

Options is cli.Cli { files as "FILE", since as "--since YYYY-MM-DD" }

// One line of output.
data Record { file: Text, recipient: format.Flat<Recipient>, report: Summary }

Record is Json

// A run exits with the highest code that any of its files or messages earns.
table Exit     | code: u8 {
  read_in_full | 0
  bad_bounce   | 1
  bad_file     | 2
  output_lost  | 3
}

fn complain(exit: Exit, message: Str) -> u8 {
  io.report(exit.code, "dsn: {system.unquoted_line(message)}")
}

// Passes each message to `handle`, which returns the exit code that it earns. This returns the
// highest code, and fails only if `handle` does.
fn each_bounce<E>(files: [cli.FileOrDash], handle: fn(Message) -> u8 fails E) -> u8 {
  if files.is_empty() { return each_bounce_at("-", none, handle) }

  var code = Exit.read_in_full.code
  for file in files {
    code = max(code, each_bounce_at(file.text(), file.path(), handle))
  }

  code
}

fn each_bounce_at<E>(name: Str, path: Path?, handle: fn(Message) -> u8 fails E) -> u8 {
  mail = io.reader_or_stdin(path).read_all() catch e {
    if e.reason == :is_folder and path is some(folder) {
      return each_bounce_in(name, folder, handle)
    }

    return complain(:bad_file, e.unquoted())
  }

  each_message(name, mail, handle)
}

fn each_bounce_in<E>(name: Str, path: Path, handle: fn(Message) -> u8 fails E) -> u8 {
  folder = io.Folder.open_to_read(path) catch e { return complain(:bad_file, e.unquoted()) }
  listing = folders.list(folder)

  var code = Exit.read_in_full.code
  for problem in listing.errors { code = complain(:bad_file, problem.unquoted()) }
  for file in listing.files {
    mail = folder.read(file) catch e {
      code = complain(:bad_file, e.unquoted())
      continue
    }

    code = max(code, each_message("{name.trim_suffix("/")}/{file}", mail, handle))
  }

  code
}

fn each_message<E>(name: Str, file: [u8], handle: fn(Message) -> u8 fails E) -> u8 {
  var code = Exit.read_in_full.code
  for message in mailboxes.messages_in(name, file) { code = max(code, handle(message)) }
  code
}

// Prints one bounce's records, and returns its exit code. It fails only if output is lost.
fn print_bounce(message: Message) -> u8 {
  Message { name, mail, enclosed_in } = message
  report = bounces.read(mail, enclosed_in is not none) catch e { return refuse(message, e) }

  io.with_stdout(
    add => for recipient in report.recipients {
      add(json.encode(Record {
        file: name,
        recipient: format.Flat(recipient),
        report: report.summary,
      }))

      add("\n")
    }
  )

  print_problems(name, report)
}

fn refuse(message: Message, reason: bounces.Unreadable) -> u8 {
  var text = "{message.name}: {reason.message}"
  if reason == :enclosed and message.enclosed_in is some(earlier) { text.add(" (see {earlier})") }
  complain(:bad_bounce, text)
}

fn print_problems(name: Str, report: Report) -> u8 {
  var code = Exit.read_in_full.code
  for problem in report.problems { code = complain(:bad_bounce, "{name}: {problem.message}") }
  code
}

// Adds one bounce's records to `events`, and returns its exit code.
fn collect_bounce(message: Message, edit events: List<Event>) -> u8 {
  Message { name, mail, enclosed_in } = message
  report = bounces.read(mail, enclosed_in is not none) catch e { return refuse(message, e) }

  code = print_problems(name, report)
  sent_at = dates.sent_at(mail) catch e {
    return complain(:bad_bounce, "{name}: {e.message}, so its records were left out")
  }

  events.append(report.recipients.filter_map(record => tally.event_of(record, name, sent_at)))
  code
}

// Returns the exit code. It fails only if output is lost.
fn print_tally(options: Options) -> u8 {
  var events = List<Event>()
  code = each_bounce(options.files, message => collect_bounce(message, edit events))
  standings = tally.standings(events, options.drop_after else tally.usual_drop_after, options.since)
  io.with_stdout(add => for standing in standings { add("{json.encode(standing)}\n") })
  code
}

fn run(options: Options) -> u8 {
  if options.tally { print_tally(options) } else { each_bounce(options.files, print_bounce) }
}

fn main() -> u8 {
  options = cli.read<Options>("dsn") catch e { return cli.report(e) }
  run(options) catch e {
    complain(:output_lost, "the output is incomplete: {e.text()}")
  }
}
