import codec
import ./samples { bounce, note, report, returned }

fn with_encoded_report(encoding: Str, body: Str) -> Text {
  header = "Content-Type: message/global-delivery-status\nContent-Transfer-Encoding: {encoding}\n"
  bounce("b", [note, "{header}\n{body}"])
}

test "a report's transfer encoding is undone" {
  plain = "Final-Recipient: utf-8; zoë@x.org\n"
  mail = each(
    with_encoded_report("8bit", plain),
    with_encoded_report("base64", codec.base64(plain)),
    with_encoded_report("quoted-printable", "Final-Recipient: utf-8; zo=C3=AB@=\nx.org\n"),
  )
  expect read(mail).recipients[0].address == "zoë@x.org"
}

test "a report that can't be decoded is refused" {
  expect read(with_encoded_report(each("base64", "x-zip"), "RmluY!")) fails :bad_encoding
}

test "other mail has no report" {
  expect read(each("", "Subject: hello\n\nAction: failed\n", bounce("b", [note]))) fails :no_report
}

const nested = bounce("b", [note, report("outer"), returned(bounce("in", [note, report("inner")]))])

test "a damaged boundary doesn't let the returned message into the report" {
  damaged = each("", "--x\n", "\u{0}-b\n", " --b\n")
  found = read(
    nested.replace("--b\nContent-Type: message/rfc822", "{damaged}Content-Type: message/rfc822")
  )
  expect found.recipients.map(recipient => recipient.address) == ["outer"]
  expect found.problems == [:runs_on]
}

test "a file that's cut short is a problem only if it ends in the report" {
  expect read(nested.cut_text("5.1.1").0).problems == [:cut_short]
  expect read(nested.cut_text("inner").0).problems.is_empty()
}
