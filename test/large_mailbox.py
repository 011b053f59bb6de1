#!/usr/bin/env python3
"""Reads mailboxes of 30,000 bounces, and a few awkward ones, with the built $PROGRAM."""
import datetime

from support import bounce, date_field, dead, run, save

COUNT = 30_000
FROM_LINE = "From MAILER-DAEMON Thu Dec 31 09:00:00 2026\n"
POST = "From: list@x.org\n\n" + "This is one line of the list's news.\n" * 50


def numbered(number, returned=POST, is_closed=True):
    day = datetime.date(2026, 12, 1 + number % 31)
    report = dead(f"{number % 20_000}@x.org")
    return date_field(day) + bounce(f"b{number}", report, returned, note=None, is_closed=is_closed)


def mailbox(messages):
    return "".join(f"{FROM_LINE}{message}\n" for message in messages)


def files_in(title, text, problems=0):
    save("awkward", text)
    return [record["file"] for record in run(title, "awkward", problems=problems)]


bounces = [numbered(number) for number in range(COUNT)]
save("month", mailbox(bounces))
for number, mail in enumerate(bounces):
    save(f"box/{number + 1:05}", mail)

expected = run("a folder", "box")
assert len(expected) == COUNT
for number, record in enumerate(expected):
    record["file"] = f"month#{number + 1}"
assert run("a mailbox", "month") == expected

expected = run("a folder, tallied", "--tally", "box")
assert [line["advice"] for line in expected].count("drop") == 10_000
for line in expected:
    line["evidence"]["file"] = f"month#{int(line['evidence']['file'][4:])}"
assert run("a mailbox, tallied", "--tally", "month") == expected

names = [f"awkward#{number + 1}" for number in range(COUNT)]
unclosed = [numbered(number, POST + "-- \nThe list\n", is_closed=False) for number in range(COUNT)]
assert files_in("no bounce is closed", mailbox(unclosed)) == names

returning = mailbox([numbered(COUNT, mailbox(bounces))])
assert files_in("a bounce returns the whole mailbox", returning, problems=COUNT) == names[:1]

closings = "".join(f"--b{number}--\n" for number in reversed(range(COUNT)))
assert files_in("deep nesting", mailbox(unclosed) + closings, problems=COUNT - 1) == names[:1]

quoting = POST + "Content-Type: a/b; boundary=c\n" * 200_000 + "--d\n" * 500_000
assert files_in("many boundaries", mailbox([numbered(0, quoting), numbered(1)])) == names[:2]

reply = "Content-Type: multipart/mixed; boundary=post\n\nI'm away.\n"
between = mailbox([reply] + bounces[1:] + [POST + "--post--\n"])
assert files_in("a reply copies a post's type", between, problems=2) == names[1:]

appended = "".join(FROM_LINE + mail.rstrip() + "\n" for mail in unclosed) + "\n" + mailbox([numbered(COUNT)])
assert files_in("no empty lines", appended, problems=1) == names[:2]

header = "Subject: " + "From " * 100_000 + "\n"
quoting = POST + "From " * 1_000_000 + "\n" + f">{FROM_LINE}" * 200_000
flooded = mailbox([header + numbered(0, quoting, is_closed=False), numbered(1)])
assert files_in("many From lines", flooded) == names[:2]
