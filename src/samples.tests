// Builds mail for the tests.

pub const note = "Content-Type: text/plain\n\nYour mail couldn't be delivered.\n"

pub fn multipart(subtype: Str, boundary: Str, parts: [Text]) -> Text {
  var text = "Content-Type: multipart/{subtype};\n\tboundary=\"{boundary}\"\n\n"
  for part in parts { text.add("--{boundary}\n{part}\n") }
  text + "--{boundary}--\n"
}

pub const report_type = "Content-Type: message/delivery-status\n"

// A message/delivery-status part, with a blank line between each two of these blocks of fields.
pub fn report_with(blocks: [Text]) -> Text { "{report_type}\n{blocks.join("\n")}" }

// A message/delivery-status part, for one recipient.
pub fn report(address: Str, action: Str = "failed") -> Text {
  """
    Content-Type: message/delivery-status

    Reporting-MTA: dns; mx.example.net

    Final-Recipient: rfc822; {address}
    Action: {action}
    Status: 5.1.1

    """
}

pub fn bounce(boundary: Str, parts: [Text]) -> Text {
  "From: MAILER-DAEMON@example.net\n" + multipart("report", boundary, parts)
}

pub fn returned(message: Str, label: Str = "message/rfc822") -> Text {
  "Content-Type: {label}\n\n{message}"
}

pub const post = "From: list@x.org\n\nNews.\n"

// A bounce with all three of its parts.
pub fn whole_bounce(
  status: Str = report("ann"),
  boundary: Str = "b",
  original: Str = post,
) -> Text {
  bounce(boundary, [note, status, returned(original)])
}

// A bounce for "outer" that returns one for "inner".
pub const nested = whole_bounce(report("outer"), "b", bounce("in", [note, report("inner")]))

pub fn with_encoded_report(encoding: Str, body: Str) -> Text {
  header = "Content-Type: message/global-delivery-status\nContent-Transfer-Encoding: {encoding}\n"
  bounce("b", [note, "{header}\n{body}"])
}

pub const mailbox_line = "From MAILER-DAEMON Wed Jan  6 09:00:00 2027\n"

// Nothing in the messages is quoted, as a careless server would leave it.
pub fn mailbox(messages: [Text]) -> Text {
  messages.map(message => "{mailbox_line}{message}\n").join("")
}

// A test that calls either of these runs once with LF, and once with CR LF.
pub fn either_ending() -> Str { each("\n", "\r\n") }
pub fn with_either_ending(mail: Str) -> Text { mail.replace("\n", either_ending()) }
