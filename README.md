# dsn

Reads saved bounce emails (RFC 3464 delivery status notifications), and writes one line of JSON for
each recipient. It reads only the bounce's own report, never one inside the returned message. With
`--tally`, it says who to drop from a mailing list.

    stet release -o out/dsn             # builds it
    out/dsn examples/bounce.eml         # takes any number of files, each a bounce or a mailbox
    out/dsn < examples/bounce.eml       # reads standard input if there's no file, or for -
    out/dsn examples/box                # reads every file beneath a folder

A folder's regular files are read in byte order of path. Beneath it, symbolic links are skipped, and
so are files and folders whose names begin with a dot.

examples/bounce.eml has a failed recipient and a delayed one. This is its first line, spread out:

```json
{
  "file": "examples/bounce.eml",
  "address": "ann@example.com",
  "address_type": "rfc822",
  "original_address": "ann@example.org",
  "outcome": "failed",
  "status": "5.1.1",
  "status_class": "permanent",
  "explanation": "550 5.1.1 <ann@example.com>: Recipient address rejected: User unknown",
  "explanation_type": "smtp",
  "remote_mta": "mail.example.com",
  "last_attempt_date": null,
  "will_retry_until": null,
  "final_log_id": null,
  "warnings": [],
  "report": {
    "reporting_mta": "mx.example.net",
    "dsn_gateway": null,
    "received_from_mta": null,
    "original_envelope_id": null,
    "arrival_date": "Wed, 6 Jan 2027 09:00:00 +0000"
  }
}
```

Every key is always there, and is null if the report doesn't give it.

- `address` is the Final-Recipient. If mail was forwarded, `original_address` is likelier to be the
  one on your list. Both lose any name or source route, so `Bob Lee <bob@x.org>` and
  `<@relay.org:bob@x.org>` give `bob@x.org`.
- `outcome` is the Action: `failed`, `delayed`, `delivered`, `relayed` or `expanded`. It's `unknown`
  if the report is unclear, and is never guessed from the status code.
- `status_class` is `permanent` (5.x.x), `temporary` (4.x.x) or `success` (2.x.x). Mail that's
  `failed` and `temporary` was retried until the server gave up, so the address may still be good.
- `explanation` is the Diagnostic-Code, which is what the receiving server said.

| Warning | Meaning |
|-|-|
| `unclear_address` | `address` or `original_address` isn't one plain Internet address, so it may not match your list. |
| `no_final_recipient` | `address` is the Original-Recipient, since there was no other. |
| `unclear_action` | The action is missing, unknown or contradicted, so the outcome is `unknown`. |
| `unclear_status` | The status code is missing or malformed. |
| `repeated_field` | A field came twice. The first was used, except that actions have to agree. |
| `unindented_line` | An unindented line was joined to the field above it. In an explanation, that includes one such as `Reason: spam`. |
| `run_together` | No blank line separated this recipient from another, or from what may be another. |
| `may_be_incomplete` | The report ended badly after this recipient began, so their fields may be cut short. |

| Exit code | Meaning |
|-|-|
| 0 | Every report was read, though its records may have warnings. |
| 1 | A message had no report of its own, or some of it couldn't be read. With `--tally`, that includes its Date. |
| 2 | A file or a folder couldn't be read, or the command line was wrong. |
| 3 | The output couldn't be written. |
| 141 | The output's reader went away, as `head` does. |

Problems go to standard error with the file's name, and the other files are still read. The exit code
is the highest that any of them earns.

## Mailboxes
A file that begins with `From ` is a mailbox (mbox), whether it's named, found in a folder or given on
standard input. Each further message begins at a line that starts with `From ` and follows an empty
line. Lines may end in LF or CR LF. A line such as `>From here` begins nothing, and stays as written.

The messages are read in order, each as if it had a file of its own, with its own problems and its own
Date. Other mail, such as a vacation reply, gets the usual complaint, and the rest are still read. The
exit code is the highest that any message earns.

If there are several, each is called by the file's name, `#` and its number from 1, such as
`bounces.mbox#2` or `-#2`, in records, evidence and problems. Messages with no report are numbered too.
A mailbox with one message keeps its plain name.

Your server should write `>From ` for a message's own lines that start with `From `, and put an empty
line between messages. If it doesn't:
- A bounce is split at such a line, and each piece is numbered. A report in a later piece may be a
  returned one, so it's refused, with exit code 1. The signs of that are that the `From ` line is the
  first in a part that's labeled as a returned message, or that an earlier message's unclosed boundary
  comes again further on. That has to be a multipart/report, or another multipart in which a part has
  begun, and the boundary can't be empty. The complaint names the earlier message, or the first of
  several, as in `(see bounces.mbox#1)`.
- A message with no empty line ahead of it isn't read, and the one before it gets exit code 1.
- If a write was cut short in a header, the next message's `From ` line ends up in that header. Both
  are refused, with exit code 1, since the Date may be the lost one's.

## Who to drop
`--tally` writes one line for each subscriber in place of the records, in byte order of address:

```console
$ out/dsn --tally examples/box
{"address":"ann@example.com","advice":"drop","days":{"hard":2,"soft":0,"unclear":0,"blocked":0,"delayed":0},"evidence":{"file":"examples/box/new/b","day":"2026-12-08","status":"5.1.1","explanation":"550 No such user"}}
{"address":"bob@example.com","advice":"watch","days":{"hard":0,"soft":1,"unclear":0,"blocked":0,"delayed":0},"evidence":{"file":"examples/box/cur/a","day":"2026-12-01","status":"5.2.2","explanation":"552 Mailbox full"}}
{"address":"cy@example.com","advice":"keep","days":{"hard":0,"soft":0,"unclear":0,"blocked":1,"delayed":0},"evidence":{"file":"examples/box/new/b","day":"2026-12-08","status":"5.7.1","explanation":"554 Blocked"}}
```

- `address` is a record's `original_address`, or else its `address`, with ASCII letters in lower case.
- `days` counts, for each kind of record, the different days in UTC on which they have one. A
  delivered record cancels all of theirs with the same or an earlier time.
- `advice` is `drop` with two or more hard days. Otherwise it's `watch` if there's any hard, soft or
  unclear day, and else `keep`.
- `evidence` is the latest uncanceled record of the first kind in `days` that isn't 0, or null if all
  are. Of records with the same time, it's the one that was read first.

`relayed` and `expanded` records are ignored. Every other is of the first kind that fits:

| Kind | Record |
|-|-|
| unclear | Its outcome is `unknown`, or it warns of `unclear_address`, `repeated_field`, `run_together` or `may_be_incomplete`. |
| delayed, delivered | That's its outcome. |
| hard | Its code is 5.1.1, 5.1.2, 5.1.3, 5.1.6, 5.1.10, 5.2.1 or 5.4.4, so the address is dead. |
| blocked | Its code is 4.7.x, 5.7.x, 5.1.7 or 5.1.8, so the trouble is with your own server. |
| soft | Any other failure, such as a full mailbox, even with no code. |

The code is the record's `status`. But if that's 5.0.0, and the explanation begins with three digits,
one space or hyphen, and a 5.x.x code followed by a space or the end, it's that code.

A record's time is its bounce's own Date, the first in the outermost header. If that's missing, isn't
as RFC 5322 writes it or has no known zone, the bounce's records are left out, with exit code 1.

| Option | Meaning |
|-|-|
| `--drop-after N` | The hard days that `drop` takes, from 1 up. |
| `--since YYYY-MM-DD` | Ignores the records of earlier days, so a subscriber with no others gets no line. |

Both need `--tally`.

## What's covered
- **MIME:** nested multiparts, LF or CR LF, and reports in base64 or quoted-printable. The report is
  a message/delivery-status or message/global-delivery-status part of a multipart/report or
  multipart/mixed. A gateway may have wrapped that in a multipart/mixed or multipart/signed.
- **RFC 3464:** all of its fields, in any order and case, with folding and comments.

## What's left out
- Bounces that are only prose, such as qmail's, and read receipts and abuse reports.
- A bounce that's forwarded as an attachment, or any other nested report that can't be told from a
  returned one. It's refused.
- A bounce whose header has a stray line ahead of its Content-Type, even a badly wrapped Subject. It
  looks like a notice with an old bounce pasted in, so it's refused.
- A bounce that's forwarded inline, since it would count again on the forward's Date. A report is
  refused if its message's Subject begins with `Fwd:` or `Fw:`, unless that's a multipart/report.
- A report that isn't the first or second part, or whose MIME boundary is missing. A boundary isn't
  found if it's declared with a comment touching it, as in `B(report)`, or with a backslash in quotes.
- A second report in the same bounce. It may be a returned message, so it's skipped, with exit code 1.
  If a wrapper's first part is a bounce and its second is a report, neither is read.
- Other ways to split a mailbox, such as by Content-Length.
- Telling whose every field is when recipients run together. A status, date or explanation that's
  written ahead of someone's address goes to the recipient above, if they have none. And a neighbor
  with no Action, as in a report that's cut short, may be taken for more of the same person.
- A recipient whose lines are indented under an explanation. They're read as more of its text. So is
  an indented Will-Retry-Until there, which then doesn't stop `failed`.
- Keeping all of every explanation. Its start may be taken for its type, so `Rejected (no user); bye`
  gives `bye`, and an unindented `X-` line ends it.
- Warning of every odd address. `ann@x.org;` and `mailto:ann@x.org` stay as written, and
  `Dr. ann@x.org` gives `Dr.ann@x.org`.
- Addresses of other types than rfc822 and utf-8, such as X.400's. They're left as written, with no
  warning.
- Extension fields, such as X-Postfix-Queue-ID, and Localized-Diagnostic.
- Decoding of values. A report's dates, `=?…?=` words and `+2B` or `\x{…}` escapes are left as
  written, and bytes that aren't UTF-8 become U+FFFD.
- message/partial, and lines that end in CR alone.
- Checking that a bounce is genuine. Anyone can forge one, and signatures aren't verified. A tally
  takes each Date at its word, even one in the future.

## What can still go wrong
Damaged or pasted mail is recognized by signs, which NOTES.md gives exactly. They can be wrong both ways.

**An old bounce can be read as a real one,** often with exit code 0, if:
- It's forwarded inline as a multipart/report, or under another Subject, such as `WG:`, `Re: Fwd:`,
  `[list] Fwd:` or an encoded one.
- It's pasted in with no From field, and joins the header with no stray line ahead of the first
  Content-Type. Or it has no From or Received, and is the first part of a wrapper whose second part
  isn't a report.
- It's pasted in and shares the outer boundary, but declares that in a garbled way or not at all.
- It's returned in a mailbox behind an unquoted `From ` line, with neither of the signs under
  "Mailboxes". That can happen if the outer bounce:
  - is only prose, is cut short, or returns it after the closing boundary
  - isn't a multipart/report, and returns it ahead of its first part
  - has a boundary that's empty, undeclared, ends in a space, looks like `=?…?=`, or is shared by an
    unclosed inner bounce
  - was itself appended with no empty line, behind a `From ` line that's quoted or has no sender and time

**A good bounce can be refused,** always with exit code 1. If it told of a delivery, someone may then be
advised `drop` who shouldn't be, so read the complaints first. That happens if:
- It comes between an unclosed multipart and a later message that quotes that one's boundary. A reply
  that copies the type multipart/report counts as one, and so does a reply that copies another
  multipart's type and a boundary line, or pastes in a multipart with an unquoted `From ` line.
- It comes straight after a bounce that was cut just where its returned message would begin.
- It isn't a multipart/report, and its server copied a Subject that begins with `Fwd:` or `Fw:`.
- It's in a mailbox, and a field in its header quotes a `From ` line with its sender and time.
- A gateway wrapped it, and added a report as the second part.

**A bounce or a recipient can be lost or misdated** with exit code 0:
- A cut in a header is noticed only if the next `From ` line has a sender of one word and a time like
  `Tue Dec  8 09:00:00 2026`. Otherwise the next bounce may get the lost one's Date. A cut just after a
  line's opening `>` needs the same.
- After a cut in mid-line in a returned message, the next message is missed if it has no report. After
  any cut there, it can also be missed if it happens to have the cut bounce's closing boundary.
- In a file that isn't a mailbox, a second bounce after an unclosed one may be missed. A mailbox that
  was saved with a byte order mark is such a file.
- After a closing boundary, only a Final-Recipient field or a report's Content-Type is noticed, and not
  a lone Original-Recipient, or a field that's quoted or encoded. Nor is a field in the bounce's note or
  in its other text parts.

**A complaint can be needless,** though the records are still written. An unclosed bounce in a mailbox
gets one if it returns a bounce behind a `>From ` line with a sender and a time, since a cut just after
the `>` looks the same. So does a wrapped bounce whose footer has a Final-Recipient field.

**A tally can mislead:**
- It trusts Original-Recipient, even if a server puts the list's own address there.
- Each spelling of an address is a subscriber, so a delivery to `"ann"@x.org` cancels nothing of
  ann@x.org's.
- Records are unclear, and so never hard or a delivery, if a line of spaces is all that separates them.
  So is a failure with any Will-Retry-Until, even an empty one.
- A Date whose comment has an escaped parenthesis can't be read, so that bounce is left out.

## What's proved and what's tested
The proofs hold for every input, on runs that don't crash or run out of memory. The numbers are those
of the rules in NOTES.md.

No proof says that every good bounce is read, or that each message in a mailbox is really one whole
email. The cases under "What can still go wrong" can break rules 1 and 5 to 8.

**1. Never the inner report**
- Proved: A message's records come from one part, which is labeled as a report and is the first or
  second part, inside any wrappers. That part is never a returned message or inside one, and never
  follows one in the same multipart. A part counts as a returned message if its type says so, or if it
  has a From or Received field. If there's such a report, one is chosen, though it may then be refused.
  The report stops at the first line that begins with `--`, or is a Content-Type, From or Received
  field.
- Only tested: Splitting the mail into parts, which extra/mime does. Getting the report's text from
  its part, including what's in the part's header. Noticing a pasted message that shares the
  bounce's boundary or header, or passes for a wrapped bounce, as when its From is between badly
  wrapped fields. Noticing that a mailbox's message is inside an earlier one.

**2. Delayed is never failed**
- Proved: A record is `failed` only if the report's text has a block with that address, in which
  there's an Action, every Action says "failed", and there's no Will-Retry-Until. If the block
  repeats Final-Recipient or Original-Recipient, that's true of the recipient's own stretch of it. A
  recipient whose Actions all say "delayed" is `delayed`, whatever the status code, unless their
  fields can't be told from a neighbor's.
- Only tested: That the rule for separating recipients who run together, which is proved under 4,
  never gives one person's address to another, in either key, so long as each has an Action.
  Removing comments from an Action. Telling `delivered`, `relayed`, `expanded` and `unknown` apart.

**3. Folded fields are whole**
- Proved: Each line that begins a field gives one field, in order, in its own block. Its value is
  all the text up to the next field or empty line, with a space for each fold. An indented line
  never begins a field. After a Diagnostic-Code, the next field is one of RFC 3464's, a
  Localized-Diagnostic or an `X-` field, and any other line is part of the explanation.
- Only tested: Taking a value apart afterward, into its type, address, server name or status code,
  and dropping an address's name and route.

**4. One record each, with their own fields**
- Proved: There's one record for each recipient who has an address, in order, and no other. Each
  value comes from the first field of the right name among that recipient's own. Who counts as a
  recipient, and which fields are theirs, is just as NOTES.md says. So someone whose lines are indented
  gets no record, and a neighbor with no blank line and no Action may be taken for the same person.
- Only tested: The warnings, the values under `report`, and writing the JSON.

**5. Nothing is lost in silence**
- Proved: If a report has no problem, each address in its Final-Recipient and Original-Recipient
  fields is in a record. Lines that are indented under an explanation aren't fields, so a recipient
  there is missed, and you aren't told. A report's text has a problem exactly when it's cut short, runs
  on into another part, names nobody, has text in no field or a recipient with no address, has an
  Original-Recipient that was skipped, or has a field in which another recipient was noticed.
- Only tested: Which message a problem gets, printing it, the exit code, and going on to the next
  file. Noticing a recipient inside another field, a bounce that's cut short, a second report or a
  second message.
- Proved: A mailbox is split at every `From ` line that follows an empty line, and nowhere else. Each
  piece is one message, in order and as written, apart from an empty line at its end. Any other file
  is one message, unchanged.
- Only tested: That each piece is then read and numbered. That after a cut at any byte, the next bounce
  has its own Date or you're told. Noticing a Final-Recipient after a closing boundary.

**6. Nobody is dropped too soon**
- Proved: Someone is advised `drop` only if they have hard records on at least `--drop-after`
  different days since their last delivery. A delivery counts only if it's clear, and its bounce was
  read and has a usable Date. A record is hard only if it's `failed`, with a 5.x.x status and no
  warning that makes it unclear. Given its code, each record's kind is as the table says. Each
  subscriber with a record that isn't ignored has one line, in order, whose `days` and `advice` are
  just as described, with or without `--since`.
- Only tested: Finding a folder's files, reading a Date, recognizing a delivery, taking a code from an
  explanation, and passing the records and options to the tally. Refusing a forwarded bounce.
  Choosing the `evidence`, and writing the JSON.

**7. Order and repeats don't matter**
- Proved: Two tallies of the same records, in any order, from any files and however often each is
  repeated, have the same subscribers, with the same `days` and `advice`.
- Only tested: Gathering those records from the files.

**8. A mailbox tallies as its bounces do**
- Proved: Given the earlier messages that one may be inside, the first of them is chosen.
- Only tested: Finding those messages, and naming the chosen one in the complaint. Generated mailboxes
  with no message inside another give the same records, tally, problems and exit code as their messages
  do in files of their own. Generated replies that copy a post's type, and quote boundaries and labels,
  get no bounce refused.

Rules 6 and 7 are proved from the records and their times to the tally's lines, in the terms of
src/counting.stet. Rules 2 to 5 are proved from the report's decoded text to its records. The terms
that their claims use are in src/syntax.stet, src/grouping.stet and src/layout.stet, apart from the
code that they judge. They do share the functions that take a value apart, so a slip in one of those
is left to the tests.

The tests generate recipients with any of the nine fields in any order, and send them through whole
bounces in each encoding. Reports with jumbled lines check that nobody is lost, even in the part's
header, and chains of bounces check that only the outermost report is read. There are also tests of
damaged input, bounces cut at any place, stray lines in a header, names, routes, folds and comments
in an address, where an explanation ends, the JSON, good and bad files in every order, a report on
100,000 recipients and a bounce of 50 MB. A tally is compared with a plain model, and is run on a
folder of 30,000 files and a mailbox of as many. Each file is held in memory while it's read, even a
whole mailbox, and a tally keeps a summary of every record, which takes about 650 MB for a million
short ones.
