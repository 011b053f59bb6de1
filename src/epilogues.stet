// Notices recipients who come after a bounce's closing boundary, where no report is read.
import extra/mime { Part }
import ./layout { Multipart }

pub fn has_recipient(mail: [u8], around: [Multipart], report: Part) -> Bool {
  wrappers = around[..around.size - 1]
  around.any(multipart => has_one_after_closing(mail, multipart, report))
    or wrappers.any(wrapper => wrapper.part.parts[1..].any(part => has_own_recipient(mail, part)))
}

// extra/mime doesn't see a closing boundary that has more on its line, as one does when a file with
// no final newline is joined to another. So this looks for it on both sides of the report.
fn has_one_after_closing(mail: [u8], multipart: Multipart, report: Part) -> Bool {
  Multipart { part, boundary } = multipart
  [mail[part.start..report.start], mail[report.start..part.end]].any(text => {
    text.split_bytes("\n--{boundary.declared}--")[1..].any(epilogue => names_recipient(epilogue))
  })
}

// Whether the part names a recipient outside any returned message.
fn has_own_recipient(mail: [u8], part: Part) -> Bool {
  if layout.is_returned(part) { return false }

  var at = part.start
  for inner in part.parts {
    if names_recipient(mail[at..inner.start]) or has_own_recipient(mail, inner) { return true }
    at = inner.end
  }

  // A returned message may also have been pasted in as text.
  text = mail[at..part.end].lower_ascii()
  names_recipient(text.cut_bytes("\nfrom:").0.cut_bytes("\nreceived:").0)
}

// A report's label counts too, since its fields may be in base64.
fn names_recipient(text: [u8]) -> Bool {
  text.split('\n').any(line => {
    (name, some(value)) = line.cut(':') else return false
    name.trim().equals_no_case_ascii("final-recipient")
      or (name.trim().equals_no_case_ascii("content-type")
        and value.lower_ascii().contains("delivery-status"))
  })
}
