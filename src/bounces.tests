import codec
import ./samples { bounce, note }

fn with_encoded_report(encoding: Str, body: Str) -> Text {
  header = "Content-Type: message/global-delivery-status\nContent-Transfer-Encoding: {encoding}\n"
  bounce("b", [note, "{header}\n{body}"])
}

test "a report's transfer encoding is undone" {
  plain = "Final-Recipient: utf-8; zoë@x.org\n"
  mail = each(
    with_encoded_report("8bit", plain),
    with_encoded_report("base64", codec.base64(plain)),
    with_encoded_report("quoted-printable", "Final-Recipient: utf-8; zo=C3=AB@=\nx.org\n"),
  )
  expect read(mail).recipients[0].address == "zoë@x.org"
}

test "a report that can't be decoded is refused" {
  expect read(with_encoded_report(each("base64", "x-zip"), "RmluY!")) fails :bad_encoding
}

test "other mail has no report" {
  expect read(each("", "Subject: hello\n\nAction: failed\n", bounce("b", [note]))) fails :no_report
}
