import ./mailboxes
import ./samples { bounce, mailbox, mailbox_line, multipart, note, report, returned }

// The numbers of the mailbox's messages that are inside an earlier one, with either line ending.
fn enclosed_in(messages: [Text]) -> List<Int> {
  file = mailbox(messages).replace("\n", each("\n", "\r\n"))
  var numbers = List<Int>()
  for at, message in mailboxes.messages_in("box", file) {
    if message.is_enclosed { numbers.push(at + 1) }
  }

  numbers
}

const post = "From: list@x.org\n\nNews.\n"

fn returning(original: Str, boundary: Str = "b") -> Text {
  bounce(boundary, [note, report("ann"), returned(original)])
}

fn unclosed(mail: Str) -> Text { mail.trim_suffix("--b--\n") }

test "bounces in a row aren't enclosed, even if they're unclosed and share a boundary" {
  whole = returning(post)
  wrapped = multipart("mixed", "m", [multipart("report", "b", [note, report("bob")])])
  first = each(whole, unclosed(whole), unclosed(returning("")), whole.cut_text("Action").0)
  second = each(whole, unclosed(whole), wrapped, returning(whole), returning(post, "b--"), post)
  expect enclosed_in([first, second, whole]) == []
}

test "a returned message that begins with a From line is enclosed, even if nothing is closed" {
  label = each("message/rfc822", "message/global", "text/rfc822-headers", "Message/Global-Headers")
  original = mailbox_line + unclosed(returning(post, each("b", "in")))
  outer = bounce("b", [note, returned(original, label)])
  expect enclosed_in([each(outer, unclosed(outer), returned(original, label)), returning(post)])
    == [2]
}

test "everything up to the bounce's next boundary is enclosed, and nothing after it" {
  boundary = each("b", "b--", "A b")
  inner = returning(post, each(boundary, "in"))
  original = "{post}\nFrom here on, it's a copy.\n\n{mailbox([inner, post, inner])}"
  outer =
    returning(original, boundary).replace("Content-Type:", each("Content-Type:", "CONTENT-TYPE :"))
  expect enclosed_in([returning(post), outer, inner]) == [3, 4, 5, 6]
}

test "a boundary needn't be the closing one, and may be padded" {
  pasted = "{note}\n{mailbox([returning(post, "in")])}"
  outer = unclosed(bounce("b", [pasted, report("ann")])).replace("--b\n", each("--b\n", "--b \t\n"))
  expect enclosed_in([outer, returning(post)]) == [2]
}

test "a boundary belongs to the latest message that left it open, and is closed only once" {
  outer = returning("{post}\n{mailbox([returning(post, "in")])}")
  expect enclosed_in([unclosed(returning(post)), returning(post), outer]) == [4]
  expect enclosed_in([outer, returning(post), "{post}--b--\n"]) == [2]
}

test "quoting one post in several bounces doesn't tie them together" {
  (header, some(body)) = multipart("mixed", "post", [note]).cut_text("\n\n") else panic("no body")
  first = each(unclosed(returning("{header}\n")), "Subject: failure\n\n{header}\n")
  expect enclosed_in([first, returning(post), returning("\n{body}")]) == []
}
