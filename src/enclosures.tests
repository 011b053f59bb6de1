import server/scenarios { CommandResult, run_command }
import ./mailboxes
import ./main { with_files }
import ./runs {
  block, dead, dead_record, inside, line, more_mail, no_report_in, on_december, seen, vacation,
}
import ./samples {
  bounce, mailbox, mailbox_line, multipart, note, post, report, returned, whole_bounce,
  with_either_ending,
}

// The numbers of the mailbox's messages that are inside an earlier one, with either line ending.
fn enclosed_in(messages: [Text]) -> List<Int> {
  file = with_either_ending(mailbox(messages))
  var numbers = List<Int>()
  for at, message in mailboxes.messages_in("box", file) {
    if message.enclosed_in is not none { numbers.push(at + 1) }
  }

  numbers
}

fn unclosed(mail: Str) -> Text { mail.trim_suffix("--b--\n") }

test "bounces in a row aren't enclosed, even if they're unclosed and share a boundary" {
  whole = whole_bounce()
  wrapped = multipart("mixed", "m", [multipart("report", "b", [note, report("bob")])])
  first =
    each(whole, unclosed(whole), unclosed(whole_bounce(original: "")), whole.cut_text("Action").0)
  second = each(
    whole,
    unclosed(whole),
    wrapped,
    whole_bounce(original: whole),
    whole_bounce(boundary: "b--"),
    post,
  )
  expect enclosed_in([first, second, whole]) == []
}

test "a returned message that begins with a From line is enclosed, even if nothing is closed" {
  label = each("message/rfc822", "message/global", "text/rfc822-headers", "Message/Global-Headers")
  original = mailbox_line + unclosed(whole_bounce(boundary: each("b", "in")))
  outer = bounce("b", [note, returned(original, label)])
  expect enclosed_in([each(outer, unclosed(outer), returned(original, label)), whole_bounce()])
    == [2]
}

test "everything up to the bounce's next boundary is enclosed, and nothing after it" {
  boundary = each("b", "b--", "A b")
  inner = whole_bounce(boundary: each(boundary, "in"))
  original = "{post}\nFrom here on, it's a copy.\n\n{mailbox([inner, post, inner])}"
  outer = whole_bounce(boundary: boundary, original: original)
    .replace("Content-Type:", each("Content-Type:", "CONTENT-TYPE :"))
  expect enclosed_in([whole_bounce(), outer, inner]) == [3, 4, 5, 6]
}

test "a boundary needn't be the closing one, and may be padded" {
  pasted = "{note}\n{mailbox([whole_bounce(boundary: "in")])}"
  outer = unclosed(bounce("b", [pasted, report("ann")])).replace("--b\n", each("--b\n", "--b \t\n"))
  expect enclosed_in([outer, whole_bounce()]) == [2]
}

test "a boundary belongs to the latest message that left it open, and is closed only once" {
  outer = whole_bounce(original: "{post}\n{mailbox([whole_bounce(boundary: "in")])}")
  expect enclosed_in([unclosed(whole_bounce()), whole_bounce(), outer]) == [4]
  expect enclosed_in([outer, whole_bounce(), "{post}--b--\n"]) == [2]
}

test "quoting one post in several bounces doesn't tie them together" {
  (header, some(body)) = multipart("mixed", "post", [note]).cut_text("\n\n") else panic("no body")
  first = each(unclosed(whole_bounce(original: "{header}\n")), "Subject: failure\n\n{header}\n")
  expect enclosed_in([first, whole_bounce(), whole_bounce(original: "\n{body}")]) == []
}

// What a reply with no parts may say that it is, having copied that from a post.
table ReplyType | field: Str {
  untyped       | ""
  text          | "Content-Type: text/plain; boundary=post\n"
  empty_text    | "Content-Type: text/plain; boundary=\"\"\n"
  mixed         | "Content-Type: multipart/mixed; boundary=copied\n"
  alternative   | "Content-Type: multipart/alternative; boundary=copied\n"
  empty_mixed   | "Content-Type: multipart/mixed; boundary=\" \"\n"
}

table Quote | text: Str {
  prose     | "From what I see, you sent this:\n"
  empty     | "Here it is.\n\n "
  signature | "-- \n"
  rule      | "----\n"
  post_type | "Content-Type: multipart/mixed; boundary=post\n"
  post_part | "--post\n"
  post_end  | "--post--\n"
  own_type  | "Content-Type: multipart/report; boundary=b\n"
  own_part  | "--b\n"
  own_end   | "--b--\n"
  label     | "Content-Type: message/rfc822\n"
  from_line | ">{mailbox_line}"
}

test "plain replies get no bounce refused, whatever they copy or quote" (
  replies: List<(ReplyType, List<Quote>)>,
) {
  ending = each("", Quote.label.text)
  original = "{post}--post\n--post--\n--copied\n--copied--\n-- \n----\n"
  var messages = List<Text>()
  for (copied, quotes) in replies {
    body = quotes.map(quote => quote.text).join("")
    messages.push("Subject: Away\n{copied.field}\nI'm away.\n{body}{ending}")
    messages.push(whole_bounce(original: original))
  }

  expect enclosed_in(messages) == []
}

test "only a multipart/report, or a multipart with a part, has a boundary that encloses" {
  label = each("multipart/report", "Multipart/Mixed", "multipart/related", "text/plain")
  boundary = each("p", "")
  has_part = each(false, true)
  body = if has_part { "--{boundary}\n{note}" } else { "--px\nSorry.\n" }
  first = "Content-Type: {label}; boundary=\"{boundary}\"\n\n{body}"
  encloses =
    boundary != "" and (label == "multipart/report" or (has_part and label != "text/plain"))
  expected: List<Int> = if encloses { [2, 3] } else { [] }
  expect enclosed_in([first, whole_bounce(), "{post}--{boundary}{each("", "--")}\n"]) == expected
}

test "a returned message's label counts in a part that a boundary shows to be real" {
  original = returned(mailbox_line + whole_bounce(boundary: "in"))
  pasted = multipart("mixed", "post", [note, original])
  expect enclosed_in(["Subject: failure\n\n{pasted}", whole_bounce()]) == [2]

  split = unclosed(bounce("b", ["{note}\nFrom now on, we won't retry.", original]))
  expect enclosed_in([split, whole_bounce()]) == [2, 3]
}

test "a message that's inside several is said to be in the first of them" {
  (first, second) = (unclosed(whole_bounce()), whole_bounce(boundary: "c").trim_suffix("--c--\n"))
  file = mailbox([post, first, second, "{post}--b--\n", "{post}--c--\n", post])
  expect mailboxes.messages_in("box", file).map(message => message.enclosed_in else "")
    == ["", "", "box#2", "box#2", "box#3", ""]
}

test "a post that's returned in part isn't taken for an appended message" {
  start = multipart("mixed", "post", [note]).trim_suffix("--post--\n")
  first = each(
    whole_bounce(original: "{post}{mailbox_line}{start}"),
    unclosed(whole_bounce(original: ">{mailbox_line}{start}")),
  )
  expect enclosed_in([first, whole_bounce(), "{post}--post--\n"]) == []
}

test "a From line that a reply quotes doesn't begin an appended message" {
  reply = "{post}{each(">", " >", "> > ")}{mailbox_line}Content-Type: message/rfc822\n"
  expect enclosed_in([reply, whole_bounce()]) == []
}

test "a From line ahead of a bounce's first part doesn't hide its boundary" {
  outer = multipart("mixed", "m", [note, returned("{post}\n{mailbox([whole_bounce()])}")])
  expect enclosed_in([outer.replace_first("--m\n", "Sorry.\n{mailbox_line}--m\n"), post]) == [2]
}

// ## Through the whole tool

test "a returned bounce with an unquoted From line is refused, and never tallied" with scenarios {
  original = mailbox([on_december(1, [dead("ann"), dead("cy")]), vacation])
  outer = on_december(8, [dead("ann")], "b", original)
  stderr = inside("a#2", "a#1") + no_report_in(["a#3"])
  with_files([("a", mailbox([outer, on_december(9, [dead("di")])]))], () => {
    expect run_command("a") == CommandResult {
      exit_code: 1,
      stdout: dead_record("a#1", "ann") + dead_record("a#4", "di"),
      stderr,
    }

    expect run_command("--tally a") == CommandResult {
      exit_code: 1,
      stdout: line("ann", "watch", [1, 0, 0, 0, 0], seen("a#1", 8))
        + line("di", "watch", [1, 0, 0, 0, 0], seen("a#4", 9)),
      stderr,
    }
  })
}

test "a bounce that's returned in an appended one isn't read" with scenarios {
  inner = on_december(1, [dead("carol")], "carol1")
  original = "From: list@x.org\n\nSee this:\n\n{mailbox_line}{inner}"
  appended = on_december(2, [dead("bob")], "bob2", original)
  messages = [
    on_december(1, [dead("ann")], "ann1") + mailbox_line + appended,
    on_december(3, [dead("di")], "di3"),
  ]
  with_files([("a", mailbox(messages))], () => {
    expect run_command("a") == CommandResult {
      exit_code: 1,
      stdout: dead_record("a#1", "ann") + dead_record("a#3", "di"),
      stderr: "dsn: a#1: {more_mail}\n" + inside("a#2", "a#1"),
    }
  })
}

test "the complaint about an enclosed report names the earlier message" with scenarios {
  messages = [
    copy on_december(1, [dead("ann")], "ann1").trim_suffix("--ann1--\n"),
    on_december(2, [dead("bob")], "bob2"),
    "From: postmaster@x.org\n\nThe bounce lacked this line:\n--ann1--\n",
    on_december(3, [dead("di")], "di3"),
  ]

  with_files([("a", mailbox(messages))], () => {
    expect run_command("a") == CommandResult {
      exit_code: 1,
      stdout: dead_record("a#1", "ann") + dead_record("a#4", "di"),
      stderr: inside("a#2", "a#1") + no_report_in(["a#3"]),
    }
  })
}

test "a reply that copies a post's Content-Type gets no bounce refused" with scenarios {
  messages = [
    on_december(1, [dead("ann")], "ann1"),
    on_december(2, [dead("ann")], "ann2"),
    "Subject: Away\nContent-Type: multipart/mixed; boundary=P\n\nI am away.\n-- \nEve\n",
    on_december(3, [block("ann", "delivered", "2.0.0")]),
    "Subject: Away\nContent-Type: text/plain; boundary=\"\"\n\nSo am I.\n",
    on_december(4, [dead("bob")], "bob4"),
    on_december(5, [dead("bob")], "bob5"),
    "From: postmaster@x.org\n\nWe could not deliver this:\n\n--P\n\nNews.\n--P--\n",
  ]

  with_files([("a", mailbox(messages))], () => {
    expect run_command("--tally a") == CommandResult {
      exit_code: 1,
      stdout: line("ann", "keep", [0, 0, 0, 0, 0], "null")
        + line("bob", "drop", [2, 0, 0, 0, 0], seen("a#7", 5)),
      stderr: "dsn: a#3: the message's MIME boundary is missing, so its parts can't be found\n"
        + no_report_in(["a#5", "a#8"]),
    }
  })
}

test "a reply that ends by quoting a returned message's label gets no bounce refused"
    with scenarios {
  reply = "{vacation}Your message had this header:\n\nSubject: News\nContent-Type: message/rfc822\n"
  with_files([("a", mailbox([reply, on_december(1, [dead("ann")], "ann1")]))], () => {
    expect run_command("a") == CommandResult {
      exit_code: 1,
      stdout: dead_record("a#2", "ann"),
      stderr: no_report_in(["a#1"]),
    }
  })
}
