# dsn

Reads saved bounce emails (RFC 3464 delivery status notifications), and writes one line of JSON for
each recipient. It reads only the bounce's own report, never one inside the returned message.

    stet release -o out/dsn             # builds it
    out/dsn examples/bounce.eml         # takes any number of files, with one bounce in each
    out/dsn < examples/bounce.eml       # reads standard input if there's no file, or for -

The example has a failed recipient and a delayed one. This is the first line, spread out:

```json
{
  "file": "examples/bounce.eml",
  "address": "ann@example.com",
  "address_type": "rfc822",
  "original_address": "ann@example.org",
  "outcome": "failed",
  "status": "5.1.1",
  "status_class": "permanent",
  "explanation": "550 5.1.1 <ann@example.com>: Recipient address rejected: User unknown",
  "explanation_type": "smtp",
  "remote_mta": "mail.example.com",
  "last_attempt_date": null,
  "will_retry_until": null,
  "final_log_id": null,
  "warnings": [],
  "report": {
    "reporting_mta": "mx.example.net",
    "dsn_gateway": null,
    "received_from_mta": null,
    "original_envelope_id": null,
    "arrival_date": "Wed, 6 Jan 2027 09:00:00 +0000"
  }
}
```

Every key is always there, and is null if the report doesn't give it.

- `address` is the Final-Recipient. If mail was forwarded, `original_address` is likelier to be the
  one on your list.
- `outcome` is the Action: `failed`, `delayed`, `delivered`, `relayed` or `expanded`. It's `unknown`
  if the report is unclear, and is never guessed from the status code.
- `status_class` is `permanent` (5.x.x), `temporary` (4.x.x) or `success` (2.x.x). Mail that's
  `failed` and `temporary` was retried until the server gave up, so the address may still be good.
- `explanation` is the Diagnostic-Code, which is what the receiving server said.

| Warning | Meaning |
|-|-|
| `no_final_recipient` | `address` is the Original-Recipient, since there was no other. |
| `unclear_action` | The action is missing, unknown or contradicted, so the outcome is `unknown`. |
| `unclear_status` | The status code is missing or malformed. |
| `repeated_field` | A field came twice. The first was used, except that actions have to agree. |
| `unindented_line` | A line that wasn't a field was joined to the field above it. |
| `run_together` | No blank line separated this recipient from another. |
| `may_be_incomplete` | The report ended badly after this recipient began, so their fields may be cut short. |

| Exit code | Meaning |
|-|-|
| 0 | Every report was read, though its records may have warnings. |
| 1 | A message had no report of its own, or some of it couldn't be read. |
| 2 | A file couldn't be read, or the command line was wrong. |
| 3 | The output couldn't be written. |

Problems go to standard error with the file's name, and the other files are still read.

## What's covered
- **MIME:** nested multiparts, LF or CR LF, and reports in base64 or quoted-printable. The report is
  a message/delivery-status or message/global-delivery-status part of a multipart/report or
  multipart/mixed. A gateway may have wrapped that in a multipart/mixed or multipart/signed.
- **RFC 3464:** all of its fields, in any order and case, with folding and comments.

## What's left out
- Bounces that are only prose, such as qmail's, and read receipts and abuse reports.
- A bounce that's forwarded as an attachment, since it looks like a returned message.
- A report that isn't the first or second part, or whose MIME boundary is missing.
- Mailbox (mbox) files. Only the first message is read, so save each bounce in its own file.
- Extension fields, such as X-Postfix-Queue-ID.
- Decoding of values. Dates, `=?…?=` words and `+2B` or `\x{…}` escapes are left as written, and
  bytes that aren't UTF-8 become U+FFFD.
- message/partial, and lines that end in CR alone.
- Checking that a bounce is genuine. Anyone can forge one, and signatures aren't verified.

## What's proved and what's tested
Proved, for every input:
- Among a message's parts, the one that's chosen is a report, and is neither inside nor after a part
  that's recognized as a returned message. In the standard layout, a note and then a report, that
  report is chosen. Splitting a message into parts, recognizing each one's kind and refusing a
  pasted message that shares the bounce's boundary are only tested.
- A report's lines are kept up to the first that's recognized as beginning another part, and no
  further. Recognizing that line is only tested.
- Given a recipient's fields, their outcome is `failed` only if they have an Action, every Action
  says "failed" and there's no Will-Retry-Until. If they have an Action and every one says
  "delayed", it's `delayed`, whatever the status code. Removing an Action's comments and ignoring
  its case are only tested.

Everything else is only tested. Generated reports check that folded fields come out whole and that
each field goes to the right recipient. Generated chains of bounces check that only the outermost
report is read. There are also tests of damaged input, the JSON, the exit codes, a report on
100,000 recipients and a bounce of 50 MB. Each file is held in memory while it's read.
