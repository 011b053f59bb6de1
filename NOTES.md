# Notes

## Rules that must always hold
1. A report inside the returned message is never taken for the bounce's own, even if the bounce
   has none.
2. Mail that's merely delayed is never reported as failed. Where recipients run together, a delayed
   person's address is never on a failed record, in either key.
3. A field that's folded across several lines comes out whole.
4. Each recipient gets one record, which has their own fields and nobody else's.
5. Nothing is lost in silence. If a bounce can't be read, or only part of it can, I'm told, and the
   other bounces are still read. That includes a Final-Recipient after a closing boundary, outside any
   returned message. Each bounce in a mailbox is read once, with its own Date wherever the one before it
   is cut short, or I'm told that something in that file wasn't read.
6. Nobody is advised `drop` without `--drop-after` different days of hard failures of their own since
   their last delivery. Delayed, blocked and unclear records never count toward it.
7. Reading a bounce twice, or the bounces in another order, changes nobody's `days` or `advice`.
8. A tally of a mailbox gives the same `days` and `advice` as its bounces do in files of their own,
   except that a report that may be inside an earlier message is refused. A plain reply never gets a
   bounce refused, but an earlier unclosed multipart can, even if its boundary comes again only in such
   a reply.

## Other rules
### A report's fields
- A line begins a field if it has a name and a colon, and isn't a URL. A name has only letters, digits
  and `-_.`, unless it begins with `X-`.
- An indented line is always a fold, even if it has only spaces. Each fold, with its indentation,
  becomes one space. If any field but a Diagnostic-Code has `Final-Recipient:` or `Original-Recipient:`
  inside it, that recipient gets no record, and the exit code is 1.
- An explanation goes on up to an empty line, the report's end, a field that RFC 3464 defines, a
  Localized-Diagnostic or an `X-` field, in any case. Other lines are joined to it as written. After
  any other field, an unknown field is ignored.
- Comments are dropped from actions, status codes, server names and Internet addresses. Explanations
  and dates keep theirs.
- `Action: failed` is `unknown` if the recipient also has a Will-Retry-Until or a 2.x.x status.

### Addresses
- An address keeps its case. An empty one, or `<>`, counts as missing and not as unclear.
- An Internet address (type rfc822, utf-8 or none) loses the angle brackets around it, and any spaces or
  folds beside its dots and its @. It loses its name and its source route only if what's left is plain.
- A name is what comes before angle brackets that end the address, if it has no `@`, `<`, `>`,
  `Final-Recipient:` or `Original-Recipient:` outside quotes. Each hop of a route is an `@` and a domain.
- A plain address has exactly one `@` outside quotes, with something on each side, and no space, tab,
  comma or angle bracket there. It has no U+FFFD, and its quotes are closed. Any other Internet address
  gives `unclear_address`, once, ahead of the record's other warnings.

### Who counts as a recipient
- A recipient who's listed twice gets two records.
- Recipients with no blank line between them are separated only if each has their address first, an
  action and no field twice, and none begins with an Original-Recipient or a Final-Recipient that the
  one just above lacks. Otherwise each gets a record with just their address, as `unknown`.
  If there are Final-Recipients among them, any Original-Recipient is skipped, and the exit code is 1.
- One Original-Recipient and one Final-Recipient in a block are one person, unless Action is repeated
  and one comes before the second address. Then the Final-Recipient gets a record with just their
  address, as `unknown`, and the exit code is 1.

### Where a report begins and ends
- A nested bounce is read only if it's the first part of its wrapper.
- If the report part's header has any of RFC 3464's fields, the report is taken to begin there.
- A report is cut short unless its bounce's own boundary follows it. A wrapper's doesn't count. An
  unfinished last line is then dropped. A missing closing boundary alone is no problem.
- If a Final-Recipient follows the closing boundary of a bounce or of its wrapper, or is in a wrapper's
  later part, the report's records are written, and the exit code is 1. That boundary may have more on
  its line. The field has to begin a line, or the rest of that one, apart from spaces. A Content-Type
  with `delivery-status` counts too. In a wrapper's later part, text from a From or Received field on is
  taken for a returned message.

### Signs of pasted or forwarded mail
- A stray line in a header is one that's neither a field nor an indented fold. A mailbox's opening
  `From ` line isn't one. A field's name there is any visible ASCII characters, so a line that begins
  with a URL is a field.
- A report is refused if the message's header has two From fields, or if text ahead of the report
  declares the bounce's own boundary again.
- A multipart's From, Received or Subject field counts anywhere ahead of its first empty line or part,
  even between badly wrapped fields.
- Only a message's first Subject marks it as forwarded, with nothing decoded and in any case.

### Signs of damage in a mailbox
- The empty line that ends a message in a mailbox isn't part of it, even at the end of the file.
- A full `From ` line has a sender of one word, and a time like `Tue Dec  8 09:00:00 2026`. The seconds
  may be missing, and a zone may come ahead of the year.
- A message is refused if a full `From ` line, other than its first, begins anywhere in its header or in
  that of a bounce that it wraps. For this, a header goes on to its first empty line.
- If a file or a mailbox's message has a report and seems to hold a second message, the first one's
  records are written, and the exit code is 1. In a mailbox, the signs are looked for after the closing
  boundary, or after the report if there's none. They're a `From ` line with a field below it, or a
  `From ` anywhere in a line with `delivery-status` somewhere after it. The one in a line's opening
  `>From ` counts only if it's full.
- A message is inside an earlier one if that one's outermost boundary wasn't closed, and comes again in
  this message or a later one, which hasn't itself declared it or has already closed it. The earlier one
  has to be a multipart/report, or another multipart in which a part has begun, and its boundary can't
  be empty. The same goes for a message that was appended to an earlier one behind a full, unquoted
  `From ` line, and for any multipart/report further on in such a multipart, unless a boundary around it
  was closed.
- It also is if its `From ` line is the first line of a part that's labeled as a returned message. A
  label in the text of a message with no parts counts only if it's below a boundary line, and the next
  message ends by closing that boundary, without having it open itself.
- The complaint that a message is inside another is made only if its report could otherwise be read.

### Folders and options
- A folder that the command line names is read even if it's a link or its name begins with a dot. A
  slash at its end isn't doubled in its files' names. Pipes and devices beneath it are skipped.
- Subfolders that can't be read are reported before any of the folder's files is read.
- `--drop-after` has to fit in a signed 64-bit number. If an option is given twice, the last counts.

### Dates
- A Date has RFC 5322's order: an optional weekday and comma, then day, month, year, time and zone,
  with a space or a comment between those five. The weekday isn't checked. A year of two digits is
  1950 to 2049, and one before 1900 is unreadable. A leap second stays in the day that it ends.
- A known zone is an offset of under 24 hours, where -0000 is UTC, or a name with one meaning, such
  as GMT, UTC, EST or CET. IST, a military letter other than Z and a name in a comment aren't.
- With `--tally`, a bounce that's refused gets no second complaint about its Date. Any other needs a
  Date, even if all its records are ignored. `--since` hides no problem.
