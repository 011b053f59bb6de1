// dsn [FILE...]
//
// Reads saved bounces, and writes a line of JSON for each recipient that they report on.
import cli
import format
import io
import json { Json }
import system
import ./bounces
import ./recipients { Recipient }
import ./reports { Summary }

// Reads RFC 3464 bounce emails, and writes a line of JSON for each recipient.
data Options {
  files: List<cli.FileOrDash>,  // one saved bounce each, or standard input if there are none
}

Options is cli.Cli { files as "FILE" }

// One line of output.
data Record { file: Text, recipient: format.Flat<Recipient>, report: Summary }

Record is Json

// A run exits with the highest code that any of its files earns.
table Exit     | code: u8 {
  read_in_full | 0
  bad_bounce   | 1
  bad_file     | 2
  output_lost  | 3
}

fn complain(exit: Exit, message: Str) -> u8 {
  io.report(exit.code, "dsn: {system.unquoted_line(message)}")
}

// Prints one bounce's records, and returns its exit code. It fails only if output is lost.
fn print_bounce(name: Str, path: Path?) -> u8 {
  mail = io.reader_or_stdin(path).read_all() catch e { return complain(:bad_file, e.unquoted()) }
  report = bounces.read(mail) catch e { return complain(:bad_bounce, "{name}: {e.message}") }

  io.with_stdout(
    add => for recipient in report.recipients {
      add(json.encode(Record {
        file: name,
        recipient: format.Flat(recipient),
        report: report.summary,
      }))

      add("\n")
    }
  )

  var code = Exit.read_in_full.code
  for problem in report.problems { code = complain(:bad_bounce, "{name}: {problem.message}") }
  code
}

fn print_bounces(files: [cli.FileOrDash]) -> u8 {
  if files.is_empty() { return print_bounce("-", none) }

  var code = Exit.read_in_full.code
  for file in files { code = max(code, print_bounce(file.text(), file.path())) }
  code
}

fn main() -> u8 {
  options = cli.read<Options>("dsn") catch e { return cli.report(e) }
  print_bounces(options.files) catch e {
    complain(:output_lost, "the output is incomplete: {e.text()}")
  }
}
