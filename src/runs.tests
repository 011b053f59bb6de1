// Builds bounces with Dates, and what the tool should print for them, for the tests that run it.
import ./samples { report_with, whole_bounce }

// ## Input

// A tally mustn't use this Date, nor take the "-- " for a boundary line.
pub const signed_post = "From: list@x.org\nDate: 2 Nov 2026 08:00 +0000\n\nNews.\n-- \nThe list"

// A bounce with a block for each of these recipients.
pub fn dated(date: Str?, blocks: [Text], boundary: Str = "d", original: Str = signed_post) -> Text {
  header = date.map(value => "Date: {value}\n") else ""
  header + whole_bounce(report_with(blocks), boundary, original)
}

pub fn on_december(
  day: Int,
  blocks: [Text],
  boundary: Str = "d",
  original: Str = signed_post,
) -> Text {
  dated("{day} Dec 2026 09:00:00 +0000", blocks, boundary, original)
}

pub fn block(name: Str, action: Str, status: Str, said: Str = "") -> Text {
  explanation = if said.is_empty() { "" } else { "Diagnostic-Code: smtp; {said}\n" }
  "Final-Recipient: rfc822; {name}@x.org\nAction: {action}\nStatus: {status}\n{explanation}"
}

pub fn dead(name: Str) -> Text { block(name, "failed", "5.1.1", "550 No such user") }

pub const bob_delayed = block("bob", "delayed", "4.4.1", "451 Try later")
pub const cy_full = block("cy", "failed", "5.2.2", "552 Mailbox full")

pub const vacation = "From: eve@x.org\nDate: 2 Dec 2026 09:00 +0000\nSubject: Away\n\nI'm away.\n"

// ## Output

// The record of `block(name, outcome, status, said)`.
pub fn record(file: Str, name: Str, outcome: Str, status: Str, said: Str) -> Text {
  class = if status.starts_with("5") { "permanent" } else { "temporary" }
  "\{\"file\":\"{file}\",\"address\":\"{name}@x.org\","
    + `"address_type":"rfc822","original_address":null,`
    + "\"outcome\":\"{outcome}\",\"status\":\"{status}\",\"status_class\":\"{class}\","
    + "\"explanation\":\"{said}\","
    + `"explanation_type":"smtp","remote_mta":null,"last_attempt_date":null,`
    + `"will_retry_until":null,"final_log_id":null,"warnings":[],"report":{"reporting_mta":null,`
    + `"dsn_gateway":null,"received_from_mta":null,"original_envelope_id":null,`
    + `"arrival_date":null}}`
    + "\n"
}

pub fn dead_record(file: Str, name: Str) -> Text {
  record(file, name, "failed", "5.1.1", "550 No such user")
}

// A line of a tally. `days` are hard, soft, unclear, blocked and delayed.
pub fn line(name: Str, advice: Str, days: [Int; 5], evidence: Str) -> Text {
  counts = "\"hard\":{days[0]},\"soft\":{days[1]},\"unclear\":{days[2]},"
    + "\"blocked\":{days[3]},\"delayed\":{days[4]}"
  "\{\"address\":\"{name}@x.org\",\"advice\":\"{advice}\",\"days\":\{{counts}},"
    + "\"evidence\":{evidence}}\n"
}

// A line's evidence.
pub fn seen(file: Str, day: Int, status: Str? = "5.1.1", said: Str? = "550 No such user") -> Text {
  "\{\"file\":\"{file}\",\"day\":\"2026-12-{day.zero_pad(2)}\","
    + "\"status\":{quoted(status)},\"explanation\":{quoted(said)}}"
}

fn quoted(text: Str?) -> Text { text.map(value => "\"{value}\"") else "null" }

pub fn no_report_in(names: [Str]) -> Text {
  names.map(name => "dsn: {name}: the message has no delivery report of its own\n").join("")
}

pub fn inside(name: Str, earlier: Str) -> Text {
  "dsn: {name}: the report may be inside an earlier message in the mailbox, so it wasn't read"
    + " (see {earlier})\n"
}

pub const more_mail = "the file may hold more than one message, and only the first was read"
