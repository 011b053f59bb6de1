// Decides whether one saved message is a bounce that's safe to read, and if so returns its report.
import extra/mime { Part }
import ./epilogues
import ./headers
import ./joins
import ./layout { Multipart }
import ./report_texts
import ./reports { Report }
import ./tangles

pub type Unreadable =
  | no_report
  | no_parts
  | tangled
  | enclosed(earlier: Text)
  | forwarded
  | cut_header
  | bad_encoding

pub fn Unreadable.message(self) -> Text {
  match self {
    :no_report => "the message has no delivery report of its own"
    :no_parts => "the message's MIME boundary is missing, so its parts can't be found"
    :tangled => "the report can't be told from one in the returned message, so it wasn't read"
    :enclosed(earlier) => {
      "the report may be inside an earlier message in the mailbox, so it wasn't read (see {earlier})"
    }
    :forwarded => "the report was forwarded, and may be an old one, so it wasn't read"
    :cut_header => "another message begins inside the message's header, so neither was read"
    :bad_encoding => "the report's transfer encoding is unknown or damaged"
  }
}

spec fn is_reading_of(report: Report, parsed: Report) -> Bool {
  report.recipients == parsed.recipients and parsed.problems.is_prefix_of(report.problems)
}

// `enclosed_in` names an earlier message in a mailbox, if the mail was split off from inside one.
pub fn read(mail: [u8], enclosed_in: Str? = none) -> Report {
  claim if enclosed_in is not none { fails }

  // The records come from the bounce's own report and nowhere else, and no problem is dropped.
  spec whole = mime.parse(mail, mime.Limits {}).0
  claim if succeeds {
    layout.own_report(whole) is some(own)
      and layout.multiparts_around(whole, own) is some(multiparts)
      and not tangles.is_tangled(multiparts, own)
      and is_reading_of(
        result,
        reports.parse(report_texts.of(mail, own), layout.is_cut_short(whole, own)),
      )
  }

  // This comes first, since the parser may take such prose for the start of the body.
  if tangles.has_prose_ahead_of_type(mail) { fail Unreadable.tangled }

  // The parser's complaints are about the whole mail, and most are about the returned message,
  // which may be as malformed as it likes.
  (message, _) = mime.parse(mail, mime.Limits {})
  if message.headers.content_type().starts_with("multipart/") and message.parts.is_empty() {
    fail Unreadable.no_parts
  }

  part = layout.own_report(message) else fail Unreadable.no_report
  if is_forwarded(message) { fail Unreadable.forwarded }

  // Without a boundary, a pasted message that shares it couldn't be noticed.
  around = layout.multiparts_around(message, part) else fail Unreadable.tangled
  if tangles.is_tangled(around, part) { fail Unreadable.tangled }
  if joins.has_cut_header(mail, around, part) { fail Unreadable.cut_header }

  text = report_texts.of(mail, part) catch _ { fail Unreadable.bad_encoding }
  var report = reports.parse(text, layout.is_cut_short(message, part))

  // This comes last, so that other mail gets its usual complaint.
  if enclosed_in is some(earlier) { fail Unreadable.enclosed(earlier) }

  report.problems.append(unread_in(mail, around, part))
  report
}

// The signs of recipients outside the message's own report.
fn unread_in(mail: [u8], around: [Multipart], report: Part) -> List<reports.Problem> {
  message = around[0].part
  var problems = List<reports.Problem>()
  if layout.report_count(message) > 1 { problems.push(:more_reports) }
  if joins.may_hold_more_mail(mail, message, report) { problems.push(:more_mail) }

  // Either of those would usually be about the same recipients.
  if problems.is_empty() and epilogues.has_recipient(mail, around, report) {
    problems.push(:after_closing)
  }

  problems
}

// A bounce that's forwarded inline has the same parts as a real one in a multipart/mixed. But only
// a server writes a multipart/report, and it may have copied the Subject of the mail that failed.
fn is_forwarded(message: Part) -> Bool {
  message.headers.content_type() != "multipart/report"
    and headers.values_in(message, "subject").first() is some(subject)
    and (subject.starts_with_no_case_ascii("fwd:") or subject.starts_with_no_case_ascii("fw:"))
}
