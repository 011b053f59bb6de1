# dsn

dsn tells a mailing list's administrator who to drop from the list. It reads saved bounces, which are
the automatic emails that report delivery trouble, in the format of RFC 3464. It can also write a line
of JSON for each recipient in them.

A bounce often returns the original email, which may itself be an old bounce. dsn reads the bounce's own
report and not the returned one, and it doesn't take mail that's merely delayed for failed.

## Finding who to drop
Build the program with `stet release -o out/dsn`. Then run it with `--tally` on your saved bounces. This
example reads a folder with two bounces, which came a week apart:

```console
$ out/dsn --tally examples/box
{"address":"ann@example.com","advice":"drop","days":{"hard":2,"soft":0,"unclear":0,"blocked":0,"delayed":0},"evidence":{"file":"examples/box/new/b","day":"2026-12-08","status":"5.1.1","explanation":"550 No such user"}}
{"address":"bob@example.com","advice":"watch","days":{"hard":0,"soft":1,"unclear":0,"blocked":0,"delayed":0},"evidence":{"file":"examples/box/cur/a","day":"2026-12-01","status":"5.2.2","explanation":"552 Mailbox full"}}
{"address":"cy@example.com","advice":"keep","days":{"hard":0,"soft":0,"unclear":0,"blocked":1,"delayed":0},"evidence":{"file":"examples/box/new/b","day":"2026-12-08","status":"5.7.1","explanation":"554 Blocked"}}
```

There's one line for each subscriber, in byte order of address. Ann's address was dead on two days, so
the advice is to drop her. Bob's mailbox was full, so he's one to watch. Cy's server blocked the list,
which isn't Cy's fault.

Read any complaints on standard error before you drop anyone, since a bounce that wasn't read may have
told of a delivery. "Limits" below lists the other ways in which the advice can be wrong.

- `address` is the address that the list sent to (a record's `original_address`), or else the one that
  bounced, with ASCII letters in lower case.
- `advice` is `drop` with two or more hard days. Otherwise it's `watch` if there's any hard, soft or
  unclear day, and else `keep`.
- `days` counts, for each kind of record, the different days in UTC on which they have one. A
  delivered record cancels all of theirs with the same or an earlier time.
- `evidence` is the latest uncanceled record of the first kind in `days` that isn't 0, or null if all
  are. Of records with the same time, it's the one that was read first.

These two options need `--tally`:

| Option | Meaning |
|-|-|
| `--drop-after N` | The hard days that `drop` takes, from 1 up. |
| `--since YYYY-MM-DD` | Ignores the records of earlier days, so a subscriber with no others gets no line. |

### How records are counted
A record is what one bounce says about one recipient. A tally ignores `relayed` and `expanded` records,
and every other is of the first kind that fits:

| Kind | Record |
|-|-|
| unclear | Its outcome is `unknown`, or it warns of `unclear_address`, `repeated_field`, `run_together` or `may_be_incomplete`. |
| delayed, delivered | That's its outcome. |
| hard | Its code is 5.1.1, 5.1.2, 5.1.3, 5.1.6, 5.1.10, 5.2.1 or 5.4.4, so the address is dead. |
| blocked | Its code is 4.7.x, 5.7.x, 5.1.7 or 5.1.8, so the trouble is with your own server. |
| soft | Any other failure, such as a full mailbox, even with no code. |

The code is the record's `status`. But if that's 5.0.0, and the explanation begins with three digits,
one space or hyphen, and a 5.x.x code followed by a space or the end, it's that code.

A record's time is its bounce's own Date, the first in the outermost header. If that's missing, isn't
as RFC 5322 writes it or has no known zone, the bounce's records are left out, with exit code 1. So a
delivery cancels nothing if it's unclear or has no usable Date.

## Seeing each record
Without `--tally`, dsn writes a line for each recipient of each bounce. `out/dsn examples/bounce.eml`
writes two, for a failed recipient and a delayed one. This is the first, spread out:

```json
{
  "file": "examples/bounce.eml",
  "address": "ann@example.com",
  "address_type": "rfc822",
  "original_address": "ann@example.org",
  "outcome": "failed",
  "status": "5.1.1",
  "status_class": "permanent",
  "explanation": "550 5.1.1 <ann@example.com>: Recipient address rejected: User unknown",
  "explanation_type": "smtp",
  "remote_mta": "mail.example.com",
  "last_attempt_date": null,
  "will_retry_until": null,
  "final_log_id": null,
  "warnings": [],
  "report": {
    "reporting_mta": "mx.example.net",
    "dsn_gateway": null,
    "received_from_mta": null,
    "original_envelope_id": null,
    "arrival_date": "Wed, 6 Jan 2027 09:00:00 +0000"
  }
}
```

Every key is always there, and is null if the report doesn't give it.

- `address` is the Final-Recipient. If mail was forwarded, `original_address` is likelier to be the
  one on your list. Both lose any name or source route, so `Bob Lee <bob@x.org>` and
  `<@relay.org:bob@x.org>` give `bob@x.org`.
- `outcome` is the Action: `failed`, `delayed`, `delivered`, `relayed` or `expanded`. It's `unknown`
  if the report is unclear, and is never guessed from the status code.
- `status_class` is `permanent` (5.x.x), `temporary` (4.x.x) or `success` (2.x.x). Mail that's
  `failed` and `temporary` was retried until the server gave up, so the address may still be good.
- `explanation` is the Diagnostic-Code, which is what the receiving server said.

| Warning | Meaning |
|-|-|
| `unclear_address` | `address` or `original_address` isn't one plain Internet address, so it may not match your list. |
| `no_final_recipient` | `address` is the Original-Recipient, since there was no other. |
| `unclear_action` | The action is missing, unknown or contradicted, so the outcome is `unknown`. |
| `unclear_status` | The status code is missing or malformed. |
| `repeated_field` | A field came twice. The first was used, except that actions have to agree. |
| `unindented_line` | An unindented line was joined to the field above it. In an explanation, that includes one such as `Reason: spam`. |
| `run_together` | No blank line separated this recipient from another, or from what may be another. |
| `may_be_incomplete` | The report ended badly after this recipient began, so their fields may be cut short. |

## What it reads
You can name any number of files and folders. Each file is one bounce or a mailbox. If you name none, or
name `-`, dsn reads standard input.

**A folder** gives every regular file beneath it, in byte order of path. Symbolic links beneath it are
skipped, and so are files and folders whose names begin with a dot.

**A mailbox** (mbox) is any input that begins with `From `. Each further message begins at a line that
starts with `From ` and follows an empty line. A line such as `>From here` begins nothing, and stays as
written. The messages are read in order, each as if it had a file of its own, with its own problems and
its own Date. Other mail, such as a vacation reply, gets a complaint that it has no report.

If a mailbox has several messages, each is called by the file's name, `#` and its number from 1, such as
`bounces.mbox#2` or `-#2`, in records, evidence and problems. Messages with no report are numbered too.
A mailbox with one message keeps its plain name.

**A bounce** is a multipart/report or multipart/mixed, which a gateway may have wrapped in a
multipart/mixed or multipart/signed. Its report is a message/delivery-status or
message/global-delivery-status part, which may be in base64 or quoted-printable. All of RFC 3464's fields
are read, in any order and case, with folding and comments. Lines may end in LF or CR LF.

## Problems and exit codes
Each problem goes to standard error with the name of its file or message, and the rest are still read.
The exit code is the highest that any of them earns.

| Exit code | Meaning |
|-|-|
| 0 | Every report was read, though its records may have warnings. |
| 1 | A message had no report of its own, or some of it couldn't be read. With `--tally`, that includes its Date. |
| 2 | A file or a folder couldn't be read, or the command line was wrong. |
| 3 | The output couldn't be written. |
| 141 | The output's reader went away, as `head` does. |

## Limits
dsn recognizes damaged or pasted mail by signs, which NOTES.md gives exactly. They can be wrong both
ways. Many of these limits don't arise if your server puts an empty line between a mailbox's messages,
and writes `>From ` for a message's own lines that start with `From `.

### Mail that isn't read
These get a complaint and exit code 1:
- Bounces that are only prose, such as qmail's, aren't understood. Nor are read receipts, abuse reports,
  message/partial or mail whose lines end in CR alone.
- A report has to be the first or second part, and its MIME boundary has to be found. A boundary isn't
  found if it's declared with a comment touching it, as in `B(report)`, or with a backslash in quotes.
- A bounce that's forwarded as an attachment is refused, like any other nested report that can't be told
  from a returned one.
- A bounce that's forwarded inline is refused, since it would count again on the forward's Date. The
  sign is a Subject that begins with `Fwd:` or `Fw:` on anything but a multipart/report, so a good bounce
  of another type is refused too if its server copied such a Subject.
- A bounce is refused if its header has a stray line ahead of its Content-Type, even a badly wrapped
  Subject. It looks like a notice with an old bounce pasted in.
- A second report in the same bounce is skipped, since it may be a returned message. If a wrapper's
  first part is a bounce and its second is a report, neither is read, even if a gateway added that one.

A mailbox is split only at its `From ` lines, and never in another way, such as by Content-Length. So
these get a complaint and exit code 1 too:
- A message with no empty line ahead of it isn't read. The complaint is about the one before it.
- If a write was cut short in a header, the next message's `From ` line ends up in that header. Both are
  refused, since the Date may be the lost one's. So is a good bounce whose header quotes a `From ` line
  with its sender and time.
- A bounce is split at an unquoted `From ` line of its own that follows an empty line, and each piece is
  numbered. A report in a later piece may be a returned one, so it's refused if it comes just after a
  returned message's label, or if an earlier message's unclosed boundary comes again. The complaint names
  the earlier message, or the first of several, as in `(see bounces.mbox#1)`.
- The first of those signs also fits a good bounce that comes straight after one that was cut just where
  its returned message would begin.
- The second also fits a good bounce that comes between an unclosed multipart and a later message that
  quotes that one's boundary. A reply that copies the type multipart/report counts as such a multipart.
  So does a reply that copies another multipart's type and a boundary line, or pastes in a multipart with
  an unquoted `From ` line.

### Complaints that may be needless
These bounces get their records, a complaint and exit code 1:
- A bounce in a mailbox is unclosed, and returns a bounce behind a `>From ` line with a sender and a
  time. A cut just after the `>` looks the same.
- A wrapped bounce has a Final-Recipient field in its footer.

### Old bounces that pass for new ones
An old bounce can be read as a real one, often with exit code 0, in these cases:
- It's forwarded inline as a multipart/report, or under another Subject, such as `WG:`, `Re: Fwd:`,
  `[list] Fwd:` or an encoded one.
- It's pasted in with no From field, and joins the header with no stray line ahead of the first
  Content-Type. Or it has no From or Received, and is the first part of a wrapper whose second part
  isn't a report.
- It's pasted in and shares the outer boundary, but declares that in a garbled way or not at all.
- It's returned in a mailbox behind an unquoted `From ` line, with neither of the two signs above. That
  can happen if:
  - The outer bounce is only prose, is cut short, has no closing boundary, or returns it after that
    boundary.
  - The outer bounce isn't a multipart/report, and returns it ahead of its first part.
  - The outer boundary is empty or undeclared, ends in a space, looks like `=?…?=`, or is shared by an
    unclosed inner bounce.
  - The outer bounce was itself appended with no empty line, behind a `From ` line that's quoted or has
    no sender and time.

### Losses that you aren't told of
A bounce or a recipient can be lost or misdated with exit code 0:
- A cut in a header is noticed only if the next `From ` line has a sender of one word and a time like
  `Tue Dec  8 09:00:00 2026`. Otherwise the next bounce may get the lost one's Date. A cut just after a
  line's opening `>` needs the same.
- After a cut in mid-line in a returned message, the next message is missed if it has no report. After
  any cut there, it can also be missed if it happens to have the cut bounce's closing boundary.
- In a file that isn't a mailbox, a second bounce after an unclosed one may be missed. A mailbox that
  was saved with a byte order mark is such a file.
- After a closing boundary, only a Final-Recipient field or a report's Content-Type is noticed, and not
  a lone Original-Recipient, or a field that's quoted or encoded. Nor is a field in the bounce's note or
  in its other text parts. Even a Final-Recipient is missed if the boundary isn't UTF-8, or is declared
  with a space at its end that the closing line lacks.
- A recipient whose lines are indented under an explanation is read as more of its text.

### Records that are wrong or incomplete
- When recipients run together, a status, date or explanation that's written ahead of someone's address
  goes to the recipient above, if they have none.
- A neighbor with no Action and no blank line, as in a report that's cut short, may be taken for more of
  the same person, with no warning. If Ann's lone Original-Recipient touches Bob's fields, a tally gives
  her his failure.
- A Will-Retry-Until that's indented under an explanation is read as more of its text, and then doesn't
  stop `failed`.
- An explanation can lose text with no warning. Its start may be taken for its type, so
  `Rejected (no user); bye` gives `bye`. An unindented `X-` line ends it, and any prose after that is lost.
- Some odd addresses get no warning. `ann@x.org;` and `mailto:ann@x.org` stay as written,
  `rfc822;rfc822;ann@x.org` gives `rfc822;ann@x.org`, and `Dr. ann@x.org` gives `Dr.ann@x.org`, which may
  be someone else's. Addresses of other types than rfc822 and utf-8, such as X.400's, stay as written too.
- Values aren't decoded. A report's dates, `=?…?=` words and `+2B` or `\x{…}` escapes are left as
  written, and bytes that aren't UTF-8 become U+FFFD.
- Localized-Diagnostic and extension fields, such as X-Postfix-Queue-ID, are left out.

### Tallies that mislead
- Nothing checks that a bounce is genuine, and signatures aren't verified. Anyone can get a subscriber
  advised `drop` by sending two made-up bounces with different Dates.
- Each Date is taken at its word, even one in the future, so that a tally never depends on when it's run.
- A Date whose comment has an escaped parenthesis can't be read, so that bounce is left out.
- Original-Recipient is trusted. If a server puts the list's own address there, the list gets everyone's
  failures, and they get no lines.
- Each spelling of an address is a subscriber, including the odd and undecoded ones above. So a delivery
  to `"ann"@x.org` or to `smtp; <ann@x.org>` cancels nothing of ann@x.org's.
- Records are unclear, and so never hard or a delivery, if a line of spaces is all that separates them.
  So is a failure with any Will-Retry-Until, even one that's empty or long past.

### Memory
Each file is held in memory while it's read, even a whole mailbox. A tally keeps a summary of every
record, which takes about 650 MB for a million short ones.

## What's proved and what's tested
The proofs hold for every input, on runs that don't crash or run out of memory. None of them says that
every good bounce is read, or that each message in a mailbox is really one whole email. So the cases
under "Limits" can still break the rules in NOTES.md, whose numbers are used here.

**1. The inner report is never taken for the outer one.** It's proved that a message's records come from
one part, which is labeled as a report and is the first or second part, inside any wrappers. That part is
never a returned message or inside one, and never follows one in the same multipart. A part counts as a
returned message if its type says so, or if it has a From or Received field. If there's such a report,
one is chosen, though it may then be refused. The report stops at the first line that begins with `--`,
or is a Content-Type, From or Received field.

It's only tested that the mail is split into the right parts, which extra/mime does, and that the
report's text is taken from its part correctly. The same goes for noticing a message that was pasted in,
or a mailbox's message that's inside an earlier one.

**2. Delayed mail is never reported as failed.** It's proved that a record is `failed` only if the
report's text has a block with that address, in which there's an Action, every Action says "failed", and
there's no Will-Retry-Until. If the block repeats Final-Recipient or Original-Recipient, that's true of
the recipient's own stretch of it. A recipient whose Actions all say "delayed" is `delayed`, whatever the
status code, unless their fields can't be told from a neighbor's.

It's only tested that recipients who run together, and each have an Action, never get one another's
addresses. The tests also check that comments are removed from an Action, and that the other four
outcomes are told apart.

**3. Folded fields come out whole.** It's proved that each line that begins a field gives one field, in
order, in its own block. Its value is all the text up to the next field or empty line, with a space for
each fold. An indented line never begins a field. After a Diagnostic-Code, the next field is one of RFC
3464's, a Localized-Diagnostic or an `X-` field, and any other line is part of the explanation.

It's only tested that a value is then taken apart correctly, into its type, address, server name or
status code, and that an address loses its name and route.

**4. Each recipient gets one record, with their own fields.** It's proved that there's one record for
each recipient who has an address, in order, and no other. Each value comes from the first field of the
right name among that recipient's own. Who counts as a recipient, and which fields are theirs, is just as
NOTES.md says.

The warnings, the values under `report` and the writing of the JSON are only tested.

**5. Nothing is lost in silence.** It's proved that if a report has no problem, each address in its
Final-Recipient and Original-Recipient fields is in a record. A report's text has a problem exactly when
it's cut short, runs on into another part, names nobody, has text in no field or a recipient with no
address, has an Original-Recipient that was skipped, or has a field in which another recipient was
noticed. It's also proved that a mailbox is split at every `From ` line that follows an empty line, and
nowhere else. Each piece is one message, in order and as written, apart from an empty line at its end.
Any other file is one message, unchanged.

It's only tested that each message is then read and numbered, that the right complaint is printed with
the right exit code, and that the next file is still read. It's also left to the tests that dsn notices a
recipient inside another field or after a closing boundary, a bounce that's cut short, a second report
and a second message. They cut plain and wrapped bounces at every byte, and check that the next one has
its own Date or there's a complaint.

**6. Nobody is dropped too soon.** It's proved that someone is advised `drop` only if they have hard
records on at least `--drop-after` different days since their last delivery. A delivery counts only if
it's clear, and its bounce was read and has a usable Date. A record is hard only if it's `failed`, with a
5.x.x status and no warning that makes it unclear. Given its code, each record's kind is as the table
says. Each subscriber with a record that isn't ignored has one line, in order, whose `days` and `advice`
are just as described, with or without `--since`.

The steps around that are only tested. They find a folder's files, refuse a forwarded bounce, read a
Date, recognize a delivery, take a code from an explanation, pass the records and options to the tally,
choose the `evidence` and write the JSON.

**7. Order and repeats don't matter.** It's proved that two tallies of the same records have the same
subscribers, with the same `days` and `advice`. The records may be in any order, from any files and
repeated any number of times.

It's only tested that those records are gathered correctly from the files.

**8. A mailbox tallies as its bounces do.** All that's proved is that, given the earlier messages that one
may be inside, the first of them is chosen.

It's only tested that those messages are found, and that the complaint names the chosen one. Generated
mailboxes with no message inside another give the same records, tally, problems and exit code as their
messages do in files of their own. Generated replies that copy a post's type, and quote boundaries and
labels, get no bounce refused.

### Where the proofs and the tests are
The claims use terms that are kept apart from the code that they judge, in src/layout.stet,
src/syntax.stet, src/grouping.stet, src/mailboxes.stet and src/counting.stet. Those about records start
from the report's decoded text, and those about a tally start from the records and their times. The claims
and the code do share the functions that take a value apart, so a slip in one of those is left to the
tests.

The .tests files in src/ each cover one subject. They generate recipients with any of the nine fields in
any order, and send them through whole bounces in each encoding. They also try jumbled and damaged
reports, odd headers and addresses, chains of bounces that return one another, and good and bad files in
every order, and they compare a tally with a plain model. The scripts in test/ give the built program a
report on 100,000 recipients, a bounce of 50 MB, a folder of 30,000 files and a mailbox of as many.

To check it all, run `stet prove --thorough` and `stet test --thorough --scripts`.
