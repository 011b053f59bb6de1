// Each of these needs the right form of a boundary that ends in a space.
import ./bounces { read }
import ./mailboxes
import ./samples { bounce, mailbox, note, report, returned, whole_bounce }

test "a pasted message shares a boundary that differs only by a space at its end" {
  (own, other) = each(("b ", "b"), ("b", "b "))
  pasted = bounce(other, [report("inner")]).replace("boundary=", "boundary*0=")
  expect read(bounce(own, [returned(pasted, "text/plain")])) fails :tangled
}

test "a boundary that ends in a space encloses the messages up to its next line" {
  pasted = "{note}\n{mailbox([whole_bounce(boundary: "in")])}"
  file = mailbox([bounce("b ", [pasted, report("ann")])])
  expect mailboxes.messages_in("box", file)[1].enclosed_in == "box#1"
}

test "a recipient is noticed after a closing boundary that's written with its space" {
  mail = whole_bounce(boundary: "b ") + "Final-Recipient: rfc822; bob\n"
  expect read(mail).problems == [:after_closing]
}
