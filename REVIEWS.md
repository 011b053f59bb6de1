# Reviews
Each review describes the program at the commit that it names. README.md has the limits that remain.

## 2027-01-06, at 1d8c1cb
Four bugs were found. The first three need a mailbox with a damaged or sloppy message in it.

**Tried, and right:** 300 generated mailboxes against a separate model of the tally, with ties, zones,
mixed line endings, shared boundaries and unclosed bounces. 40,000 mangled mailboxes, with no panic.
A mailbox of 30,000 bounces (1 s), one of 4.5 GB by name and by pipe (8 and 10 s), and floods of
`From ` lines, types, boundaries and comments. Folders with links, pipes and odd names, bad options, a
full disk, and the program piped into itself.

**Also tried:** a bounce cut at every byte with another appended, bounces inside bounces, and odd
Dates, addresses and boundaries. Those gave what's below.

The inputs use these shell functions, with the built program as `dsn`. `bounce NAME DAY [ACTION STATUS]`
writes a well-formed bounce as a mailbox holds it, and `opening` is the same up to its returned message.

```sh
from() { printf 'From MAILER-DAEMON Tue Dec  8 09:00:00 2026\n'; }
opening() {
  from
  printf '%s\n' "Received: by mx.x.org" "Date: $2 Dec 2026 09:00 +0000" "From: daemon@x.org" \
    "Content-Type: multipart/report; boundary=$1$2" "" \
    "--$1$2" "Content-Type: message/delivery-status" "" \
    "Final-Recipient: rfc822; $1@x.org" "Action: ${3:-failed}" "Status: ${4:-5.1.1}" "" \
    "--$1$2" "Content-Type: message/rfc822" ""
}
bounce() { opening "$@"; printf '%s\n' "From: list@x.org" "" "News." "-- " "The list" "--$1$2--" ""; }
```

### Bug 1: Other mail gets good bounces refused, and the wrong people are dropped
```sh
{ bounce ann 1; bounce ann 2
  from; printf 'Content-Type: multipart/alternative; boundary=P\n\nI am away.\n\n'
  bounce ann 3 delivered 2.0.0; bounce bob 4; bounce bob 5
  from; printf 'Subject: failure\n\nWe could not deliver this:\n\n--P\n\nNews.\n--P--\n\n'
} | dsn --tally
```
A vacation reply has copied a post's Content-Type, and a later notice quotes that post's body. Every
message has its `From ` line and an empty line ahead of it, and there's no other `From ` line.

- **Right:** Ann is `keep` and Bob is `drop`, as they are when the messages are in separate files. That's
  rule 9, and the ticket says that after other mail "the rest are still read".
- **Seen:** Ann is `drop`, and Bob has no line. Messages 4 to 6 "may be inside an earlier message". The
  exit code is 1, which the vacation reply earns anyway. With 30,000 good bounces between those two
  messages, all 30,000 are refused, and the tally is empty.

NOTES.md describes this sign, but not that it can break rule 9. These do the same:
- One message with `Content-Type: text/plain; boundary=""`, and no notice. Every bounce is refused from
  there to the last whose returned post has a `-- ` signature line. The same goes for an
  unclosed `boundary="--"` with a later `----` line.
- A bounce with no closing boundary, whose body someone later forwards inline.
- A bounce that ends where its returned message would begin, which costs the next message:
  `{ bounce ann 1; bounce ann 2; opening cy 2; bounce ann 3 delivered 2.0.0; } | dsn --tally` drops
  Ann. In separate files she's `keep`, with exit code 0.

### Bug 2: After a write that was cut short, a bounce is lost or misdated with exit code 0
```sh
# a. The cut is in a quoted line of the returned message.
{ opening ann 1; printf 'From: list@x.org\n\n>From the edi'; bounce bob 2; } | dsn
# b. The cut is in a header field, ahead of the From field.
{ from; printf 'Received: by mx.x'; bounce bob 2; } | dsn
# c. The same, with the Date already written.
{ from; printf 'Date: 1 Dec 2026 09:00 +0000\nMessage-ID: <4F'; bounce ann 5; bounce ann 5; } | dsn --tally
```
- **Right:** Exit code 1 for each. Rule 8 says that each bounce is read or I'm told, and README.md says
  that the message before one with no empty line "gets exit code 1". In c, Ann failed on just one day,
  so rule 6 rules out `drop`.
- **Seen:** Exit code 0, and nothing on standard error. In a, Bob has no record. In b, nothing tells of
  the first bounce. In c, Ann is `drop` with two hard days, and one of them is the lost bounce's Date.

### Bug 3: A returned bounce is read as a real one, in more cases than README.md admits
```sh
# a. The outer bounce is whole, and returns the message after its closing boundary.
{ opening ann 2 | head -n 12; printf -- '--ann2--\n\nThe original follows.\n\n'; bounce carol 1; } | dsn
# b. The outer bounce has all its boundary lines, but doesn't declare the boundary.
{ opening ann 2 | sed 's/; boundary=.*//'; printf 'Subject: Fwd\n\nSee this:\n\n'; bounce carol 1
  echo --ann2--; } | dsn
# c. The outer bounce is well formed, and its boundary looks like an encoded word.
{ opening ann 2; printf 'Subject: Fwd\n\nSee this:\n\n'; bounce carol 1; echo --ann2--; } |
  sed 's/=ann2/="=?utf-8?q?a?="/; s/^--ann2/--=?utf-8?q?a?=/' | dsn
```
- **Right:** No record for Carol, by SPEC.md and rule 1. README.md says that a miss takes an outer bounce
  that's only prose, is cut short or shares its boundary, and these are none of those. In b and c, the
  boundary "comes again further on". But a looks just like two messages, so it may only be possible to
  admit it.
- **Seen:** Carol is `failed`, as `-#2`. The exit code is 0 in a and c, and in b the only complaint is
  about `-#1`. A boundary that ends in a space does the same as c.

### Bug 4: A valid Date is unreadable if its comment has an escaped parenthesis
```sh
bounce ann 1 | sed 's/+0000/+0000 (a \\( b)/' | dsn --tally
```
- **Right:** Ann is `watch`, with exit code 0, since RFC 5322 allows `\(` in a comment.
- **Seen:** "the message's Date can't be read", and Ann has no line. This one is minor.

### For the owner to decide
README.md or NOTES.md admits each of these. Each was tried, and could hurt.
1. **A returned bounce with an unquoted `From ` line counts as real** if the outer one is only prose, has
   no closing boundary, or shares its boundary with an unclosed inner one. The last two exit 0. Does
   your server write `>From `? If so, this and bug 3 can't happen, and the refusals in bug 1 protect
   you from nothing.
2. **A second bounce after an unclosed one is lost with exit code 0** if the file doesn't begin with
   `From `. That includes a mailbox that an editor saved with a byte order mark.
3. **A pasted bounce with no From** that directly follows a notice's header is read, with exit code 0.
4. **A neighbor with no Action can be dropped.** If Ann's lone Original-Recipient touches failed Bob's
   fields, it's taken for his, with no warning, and the tally gives Ann his hard day.
5. **A recipient who's indented under an explanation** gets no record, with exit code 0. An indented
   Will-Retry-Until there leaves `Action: failed` as `failed`.
6. **Some addresses can't match a list, and have no warning:** `ann+2Blist@x.org`, `\x{17E}a@x.org`,
   `ann@x.org;`, `mailto:ann@x.org`, and what's left of `rfc822;rfc822;ann@x.org`. Each is tallied as a
   subscriber of its own.

You've already settled that an undated delivery cancels nothing, and that a future Date is believed.
Both work as you said.

## 2027-01-06, second review, at fd543c8
This one looked mostly at single messages, since the first looked mostly at mailboxes. It found five
more bugs, numbered on from those above. The code hasn't changed, so bugs 1 to 4 are still open.

**Tried, and right:** 5,000 generated bounces with known answers, with folds at any space, shuffled
fields, each encoding, wrappers, a returned bounce, and explanations that look like fields. 8,000
orders of three recipients' fields run together, with no delayed address on a failed record. Boundaries
that begin with another, are padded, folded or in RFC 2231's form. Some 45 odd Dates, and a leap second
beside a delivery. Messages nested 300 deep, and 200,000 recipients, returned parts or stray lines
(about 3 s at worst). A folder 600 deep, a file moved during a run, and closed or non-blocking streams.

The inputs use these Bash functions, with the built program as `dsn`. `eml DAY NAME [ACTION STATUS]`
writes a well-formed bounce, with no mailbox `From ` line.

```sh
top() { printf 'From: daemon@x.org\nDate: %s Dec 2026 09:00 +0000\n' "$1"; }
multi() { printf 'Content-Type: multipart/%s; boundary=%s\n\n' "$1" "$2"; }
part() { printf -- '--%s\nContent-Type: %s\n\n' "$1" "${2:-message/delivery-status}"; }
rcpt() { printf '%s\n' "Final-Recipient: rfc822; $1@x.org" "Action: ${2:-failed}" "Status: ${3:-5.1.1}" ""; }
body() { part B text/plain; echo Sorry.; part B; rcpt "$@"; part B message/rfc822; echo --B--; }
eml() { top "$1"; shift; multi report B; body "$@"; }
```

### Bug 5: A bounce that's forwarded inline counts as a new one, so one failure gets someone dropped
```sh
forward() {
  printf 'From: helper@x.org\nDate: 2 Dec 2026 09:00 +0000\nSubject: Fwd: Undelivered\n'
  multi mixed F; part F text/plain; echo '-------- Forwarded Message --------'; top 1; printf '\nSorry.\n'
  part F 'message/delivery-status; name="Attached Message Part"'; rcpt ann; echo --F--
}
dsn --tally <(eml 1 ann) <(forward)
```
A person forwards yesterday's bounce, with its text quoted and its report kept as an attachment. Both
messages are well formed.

- **Right:** Ann is `watch`, since her mail failed once (rule 6). The forward has no report of its own,
  and README.md says that a nested report that can't be told from a returned one is refused. Its parts
  are laid out like a multipart/mixed bounce's, so it may only be possible to admit this.
- **Seen:** Ann is `drop` with two hard days, and the forward is the evidence. The exit code is 0.

### Bug 6: A pasted bounce is read as the outer one, in a plain file
```sh
# a. It shares the outer boundary, and its quoted header has a From but no Content-Type.
{ top 2; multi report B; printf 'We could not deliver this:\n\n'; top 1; echo; body carol; } | dsn
# b. It's the first part, with its own boundary, and its From is between two badly wrapped fields.
{ top 2; multi mixed A; echo --A; multi report B | head -n 1; printf 'Subject: Undelivered\nmail\n'
  top 1; printf 'To: a@x.org,\nb@x.org\n\n'; body carol; echo --A--; } | dsn
# c. It's the first part, with a Date but no From, and the outer report is the second.
{ top 2; multi mixed A; echo --A; eml 1 carol | sed 1d; part A; rcpt ann; echo --A--; } | dsn
```
- **Right:** No record for Carol, by SPEC.md and rule 1. README.md admits a miss only if the pasted
  bounce has no From and joins the header, or declares the shared boundary in a garbled way. Neither is
  so in a or b. In c, the outer bounce has its own report in the usual place, so it should give Ann's
  record or be refused.
- **Seen:** Carol is `failed` in each, with no warning. The exit code is 0 in a and b. In c it's 1, but
  the report that's skipped as "may be a returned one" is Ann's.

### Bug 7: A reply that ends by quoting a header gets the next bounce refused
```sh
boxed() { echo 'From x'; "$@"; echo; }
away() { printf 'Subject: Away\n\nYour message had this header:\n\nSubject: News\nContent-Type: message/rfc822\n'; }
{ boxed eml 1 ann; boxed eml 2 ann; boxed away; boxed eml 3 ann delivered 2.0.0; } | dsn --tally
```
The harm is bug 1's, but no message is damaged or sloppy, and no boundary is left open.

- **Right:** Ann is `keep`, as she is when the messages are in separate files (rule 9). The reply is
  plain text with no parts, so neither of the signs in NOTES.md applies.
- **Seen:** Ann is `drop`, and her delivery "may be inside an earlier message". The exit code is 1,
  which the reply earns anyway.

### Bug 8: Recipients who follow a boundary line are lost with exit code 0
```sh
# a. Two whole bounces are joined, and the first has no newline after its closing boundary.
{ eml 1 ann | head -c -1; eml 1 bob | sed 's/B/C/'; } | dsn
# b. Two whole bounces are in a wrapper's first part.
{ top 1; multi mixed A; echo --A; multi report B; body ann; eml 1 bob; echo --A--; } | dsn
# c. A server closes the boundary after each recipient.
{ top 1; multi report B; part B; rcpt ann; echo --B--; rcpt bob; echo --B--; } | dsn
```
- **Right:** A record for Bob, or exit code 1 (rule 5). With the newline, a does give exit code 1.
  README.md admits only a second bounce after one whose closing boundary is missing.
- **Seen:** Only Ann has a record. The exit code is 0, and standard error is empty.

### Bug 9: Two valid ways to write a boundary get a bounce refused
```sh
eml 1 ann | sed 's/=B/=B(report)/' | dsn
eml 1 ann | sed 's/=B/="\\B"/' | dsn
```
- **Right:** Ann's record. RFC 2045 allows a comment after a value, and a backslash in quotes, so the
  boundary is `B` in both. With a space ahead of the comment, the bounce is read.
- **Seen:** "the message's MIME boundary is missing", with exit code 1. This one is minor.

### More for the owner to decide
Each follows from README.md or NOTES.md. Each was tried, exits 0, and could hurt.

7. **The tally trusts Original-Recipient.** If a server puts the list's own address there, one failure
   each for Ann and Bob gives `drop` for list@x.org, and no line for either of them. Does yours?
8. **A delivery under another spelling cancels nothing.** After two failures, ann@x.org stays `drop`
   though mail was then delivered to `"ann"@x.org`, or to `smtp; <ann@x.org>`.
9. **A space on the line between recipients makes them all unclear.** Their failures then never count
   as hard, and their deliveries cancel nothing, so someone who was just reached can stay `drop`.
10. **A Will-Retry-Until that's empty or long past still makes a failure unclear.** If a server always
    writes that field, its dead addresses stay `watch`.
11. **An explanation can lose text with no warning.** `Rejected (no such user); bye` gives just `bye`,
    of type `rejected`. An unindented `X-Spam: 5` in one is dropped, with the prose after it.
12. **A name with no angle brackets can become part of the address.** `Dr. ann@x.org` gives
    `Dr.ann@x.org`, with no warning, which may be someone else's.
13. **Anyone can get a subscriber dropped** by sending two made-up bounces with different Dates, such
    as `eml 1 ann` and `eml 2 ann`.
