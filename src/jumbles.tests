// Writes reports whose lines come in any order, sensible or not.
import ./reports { Report }

// A # stands for the line's number, so that each address is in the report just once.
pub table Line | text: Str {
  final        | "Final-Recipient: rfc822; #@x.org"
  original     | "Original-Recipient: rfc822; #@x.org"
  failed       | "Action: failed"
  delayed      | "Action: delayed"
  retry        | "Will-Retry-Until: day #"
  explanation  | "Diagnostic-Code: smtp; 550 #"
  summary      | "Arrival-Date: day #"
  extension    | "X-Queue: #"
  empty        | ""
  spaces       | " "
  folded       | "\t(more)"
  unindented   | "(more)"
}

pub fn jumbled(lines: [Line]) -> Text {
  List.filled_by(lines.size, at => lines[at].text.replace("#", "{at}") + "\n").join("")
}

// Whether each address is in exactly one record. It may be in none if the report has a problem.
pub fn accounts_for(report: Report, lines: [Line]) -> Bool {
  for at, line in lines {
    if line is not :final | :original { continue }

    records = report.recipients.count(recipient => {
      (if line == :final { recipient.address } else { recipient.original_address else "" })
        == "{at}@x.org"
    })

    if records > 1 or (records == 0 and report.problems.is_empty()) { return false }
  }

  true
}
