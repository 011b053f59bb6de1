// Finds a bounce's own report among its MIME parts, and the multiparts that are around it.
//
// This isn't a search of the tree. It looks only where RFC 6522 puts the report: as the second
// part, after a note for people to read, or as the first if there's no note. Whatever comes later
// may be the returned message, however it's labeled.
import extra/mime { Part }
import ./boundaries { Boundary }

// A `wrapper` is what a gateway puts around a bounce to add a footer or a signature. Some servers
// use one in place of multipart/report too.
type Role = report | returned_message | bounce | wrapper | other

table role_of_type(content_type: Str) -> Role {
  "message/delivery-status" or "message/global-delivery-status" => :report
  "message/rfc822" or "message/global"    => :returned_message
  "text/rfc822-headers" or "message/global-headers" => :returned_message
  "multipart/report"                      => :bounce
  "multipart/mixed" or "multipart/signed" => :wrapper
  else                                    => :other
}

fn role(part: Part) -> Role { role_of_type(part.headers.content_type()) }

pub fn is_returned_type(content_type: Str) -> Bool {
  role_of_type(content_type) == :returned_message
}

// Whether the part is a report that isn't itself a returned message.
pub fn is_report(part: Part) -> Bool { role(part) == :report and not is_returned(part) }

// A part with a mail's own fields is a message that was pasted in with no label around it.
pub fn is_returned(part: Part) -> Bool {
  role(part) == :returned_message
    or part.headers.get("from") is not none
    or part.headers.get("received") is not none
}

// The claims' terms spell out the types and fields again, and mustn't call the functions above, or
// a slip there would change the claims too.

spec fn is_labeled_report(part: Part) -> Bool {
  part.headers.content_type() is "message/delivery-status" | "message/global-delivery-status"
}

spec fn may_be_returned(part: Part) -> Bool {
  part.headers.content_type() is "message/rfc822" | "message/global"
    or part.headers.content_type() is "text/rfc822-headers" | "message/global-headers"
    or part.headers.get("from") is not none
    or part.headers.get("received") is not none
}

spec fn is_gateway_wrapper(part: Part) -> Bool {
  part.headers.content_type() is "multipart/mixed" | "multipart/signed"
}

spec fn may_hold_report(part: Part) -> Bool {
  part.headers.content_type() == "multipart/report" or is_gateway_wrapper(part)
}

// Whether `found` is below `parent`, and neither it nor any part on the way down to it is a
// returned message or has one as an earlier sibling.
spec fn is_outside_returned(parent: Part, found: Part) -> Bool {
  may_hold_report(parent) and any at in 0..parent.parts.size {
    (every earlier in 0..=at { not may_be_returned(parent.parts[earlier]) })
      and (identical(parent.parts[at], found) or is_outside_returned(parent.parts[at], found))
  }
}

// Whether `found` is the first or second part of the message, or of a bounce that's wrapped as the
// first part. A returned message with no label at all could be anywhere else.
spec fn is_in_place(message: Part, found: Part) -> Bool {
  (any at in 0..min(2, message.parts.size) { identical(message.parts[at], found) })
    or (is_gateway_wrapper(message)
      and message.parts.size > 0
      and is_in_place(message.parts[0], found))
}

// Whether the message has a report in place, and nothing that may be a returned message is in the
// way.
spec fn has_clear_report(message: Part) -> Bool {
  parts = message.parts
  may_hold_report(message)
    and parts.size > 0
    and not may_be_returned(parts[0])
    and (is_labeled_report(parts[0])
      or (parts.size > 1 and is_labeled_report(parts[1]) and not may_be_returned(parts[1]))
      or (is_gateway_wrapper(message) and has_clear_report(parts[0])))
}

// Whether these are a note and then a report, as RFC 6522 lays them out.
spec fn is_note_then_report(message: Part) -> Bool {
  message.headers.content_type() == "multipart/report"
    and message.parts.size >= 2
    and not is_labeled_report(message.parts[0])
    and is_labeled_report(message.parts[1])
    and not may_be_returned(message.parts[0])
    and not may_be_returned(message.parts[1])
}

pub fn own_report(message: Part) -> read Part? {
  claim if result is some(found) {
    is_labeled_report(found) and is_outside_returned(message, found) and is_in_place(message, found)
  }

  claim (result is not none) == has_clear_report(message)
  claim if is_note_then_report(message) {
    result is some(found) and identical(found, message.parts[1])
  }

  if role(message) is not :bounce | :wrapper { return none }

  first = try message.parts.get(0)
  if is_returned(first) { return none }
  if role(first) == :report { return first }
  if role(message) == :wrapper and own_report(first) is some(wrapped) { return wrapped }

  second = try message.parts.get(1)
  if is_report(second) { second } else { none }
}

// Counts the reports anywhere in the message, except in a returned message.
pub fn report_count(message: Part) -> Int {
  message.parts.sum(part => {
    if is_returned(part) { 0 } else if role(part) == :report { 1 } else { report_count(part) }
  })
}

// Whether the message's own report is inside its first part.
pub fn is_wrapped(message: Part, report: Part) -> Bool {
  first = message.parts[0]
  first.start < report.start < first.end
}

pub data Multipart { part: read Part, boundary: Boundary }

// The message's wrappers, from the outermost in, and then the bounce whose part its report is.
// Returns none if the boundary of any of them can't be read.
pub fn multiparts_around(message: Part, report: Part) -> List<Multipart>? {
  boundary = try boundaries.declared_in(message.headers)
  var around: List<Multipart> = [Multipart { part: message, boundary }]
  if is_wrapped(message, report) {
    around.append(try multiparts_around(message.parts[0], report))
  }

  around
}

// Whether the bounce ends with no boundary after its report. A wrapper's boundary doesn't count,
// since a gateway may have wrapped a bounce that was already cut short.
pub fn is_cut_short(message: Part, report: Part) -> Bool {
  report.end == message.end
    or (is_wrapped(message, report) and is_cut_short(message.parts[0], report))
}
