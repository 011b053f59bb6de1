// Writes reports whose lines come in any order, sensible or not.
import ./reports { Report }

// A # stands for the line's number, so that each address is in the report just once.
pub table Line      | text: Str {
  final             | "Final-Recipient: rfc822; #@x.org"
  original          | "Original-Recipient: rfc822; #@x.org"
  failed            | "Action: failed"
  delayed           | "Action: delayed"
  retry             | "Will-Retry-Until: day #"
  explanation       | "Diagnostic-Code: smtp; 550 #"
  summary           | "Arrival-Date: day #"
  extension         | "X-Queue: #"
  empty             | ""
  spaces            | " "
  folded            | "\t(more)"
  unindented        | "(more)"
  indented_final    | " Final-Recipient: rfc822; #@x.org"
  indented_original | "\tORIGINAL-RECIPIENT : rfc822; #@x.org"
  after_lone_cr     | "X-Queue: #\rFinal-Recipient: rfc822; #@x.org"
}

pub fn jumbled(lines: [Line]) -> Text {
  List.filled_by(lines.size, at => lines[at].text.replace("#", "{at}") + "\n").join("")
}

// Whether a line that follows these is more of a server's explanation, which may say anything.
fn ends_in_explanation(lines: [Line]) -> Bool {
  lines.last_where(
    line => line is not :spaces | :folded | :unindented | :indented_final | :indented_original
  ) == :explanation
}

// Whether each address is in exactly one record. It may be in none if the report has a problem.
pub fn accounts_for(report: Report, lines: [Line]) -> Bool {
  for at, line in lines {
    is_indented = line is :indented_final | :indented_original
    is_hidden = line == :after_lone_cr or (is_indented and not ends_in_explanation(lines[..at]))
    if is_hidden and report.problems.is_empty() { return false }
    if line is not :final | :original { continue }

    records = report.recipients.count(recipient => {
      (if line == :final { recipient.address } else { recipient.original_address else "" })
        == "{at}@x.org"
    })

    if records > 1 or (records == 0 and report.problems.is_empty()) { return false }
  }

  true
}
