#!/usr/bin/env python3
"""Tallies a folder of 30,000 bounces, and a few very large ones, with the built $PROGRAM."""
import datetime
import json
import os
import subprocess
import time

FIRST_DAY = datetime.date(2026, 1, 1)


def day(number):
    return FIRST_DAY + datetime.timedelta(number)


def bounce(number, addresses, comment=""):
    report = "\n".join(
        f"Final-Recipient: rfc822; {address}\nAction: failed\nStatus: 5.1.1\n"
        for address in addresses
    )
    return (
        f"Date: {day(number):%d %b %Y} 09:00 +0000{comment}\n"
        "Content-Type: multipart/report; boundary=b\n\n"
        f"--b\nContent-Type: message/delivery-status\n\n{report}\n--b--\n"
    )


def save(path, mail):
    os.makedirs(os.path.dirname(path), exist_ok=True)
    with open(path, "w") as file:
        file.write(mail)


def run(title, *arguments):
    started = time.monotonic()
    done = subprocess.run([os.environ["PROGRAM"], *arguments], capture_output=True)
    print(f"{title}: {time.monotonic() - started:.1f} s")
    assert (done.returncode, done.stderr) == (0, b""), (title, done.returncode, done.stderr)
    return [json.loads(line) for line in done.stdout.splitlines()]


def tally(title, *arguments):
    return [
        (line["address"], line["advice"], line["days"]["hard"], line["evidence"]["day"])
        for line in run(title, "--tally", *arguments)
    ]


# Each bounce is for one subscriber of its own, and for one who fails on every day.
paths = [f"box/{number % 7}/{number}" for number in range(30_000)]
for number, path in enumerate(paths):
    save(path, bounce(number, [f"{number}@x.org", "always@x.org"]))

assert [record["file"] for record in run("many files", "box")[::2]] == sorted(paths)
expected = [(f"{number}@x.org", "watch", 1, str(day(number))) for number in range(30_000)]
expected.append(("always@x.org", "drop", 30_000, str(day(29_999))))
assert tally("many files, tallied", "box") == sorted(expected)

names = [f"{number}@x.org" for number in range(100_000)]
save("wide/a", bounce(0, names))
save("wide/b", bounce(1, reversed(names)))
assert tally("many recipients", "wide") == [(name, "drop", 2, str(day(1))) for name in sorted(names)]

save("long/a", bounce(0, ["ann@x.org"], comment="\n (a: (b))" * 50_000))
assert tally("a long Date", "long") == [("ann@x.org", "watch", 1, str(day(0)))]

save("deep/" + "d/" * 300 + "a", bounce(0, ["ann@x.org"]))
assert tally("a deep folder", "deep") == [("ann@x.org", "watch", 1, str(day(0)))]
