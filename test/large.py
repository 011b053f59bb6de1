#!/usr/bin/env python3
"""Runs very large and very deep bounces through the built program, $PROGRAM."""
import json
import os
import subprocess
import time


def bounce(boundary, report, returned, note="Sorry.\n"):
    parts = [f"\n{note}"]
    if report is not None:
        parts.append(f"Content-Type: message/delivery-status\n\n{report}")
    parts.append(f"Content-Type: message/rfc822\n\n{returned}")
    body = "".join(f"--{boundary}\n{part}\n" for part in parts)
    return f"Content-Type: multipart/report; boundary={boundary}\n\n{body}--{boundary}--\n"


def recipient(name):
    return f"Final-Recipient: rfc822; {name}\nAction: delayed\nStatus: 4.4.1\n"


def records(title, mail, exit_code=0):
    started = time.monotonic()
    run = subprocess.run([os.environ["PROGRAM"]], input=mail.encode(), capture_output=True)
    print(f"{title}: {len(mail) >> 20} MiB in {time.monotonic() - started:.1f} s")
    assert run.returncode == exit_code, (title, run.returncode, run.stderr)
    return [json.loads(line) for line in run.stdout.splitlines()]


def addresses(title, mail, exit_code=0):
    return [record["address"] for record in records(title, mail, exit_code)]


names = [f"{number}@example.com" for number in range(100_000)]
for title, gap in [("many recipients", "\n"), ("many recipients, run together", "")]:
    assert addresses(title, bounce("b", gap.join(map(recipient, names)), "")) == names

in_header = bounce("b", "".join(map(recipient, names)), "").replace("status\n\n", "status\n")
assert addresses("many recipients, in the part's header", in_header) == names

trailing = recipient("ann") + "Original-Recipient: rfc822; ann@list.org\n"
report = "".join(map(recipient, names)) + trailing + recipient("bob")
found = records("many recipients, who can't be separated", bounce("b", report, ""), exit_code=1)
assert [record["address"] for record in found] == names + ["ann", "bob"]
assert {record["outcome"] for record in found} == {"unknown"}

dressed = '"é<@" ' * 500_000 + "<" + "@a.org," * 500_000 + "@b.org:ann@x.org>"
assert addresses("a long name and route", bounce("b", recipient(dressed), "")) == ["ann@x.org"]

reasons = ["Reason: spam"] * 1_000_000
report = recipient("ann") + "Diagnostic-Code: smtp; " + "\n".join(reasons) + "\n"
[record] = records("a long unindented explanation", bounce("b", report, ""))
assert record["explanation"] == " ".join(reasons)
assert record["warnings"] == ["unclear_address", "unindented_line"]

header = "From: a\n" + "Received: by x.org\n" * 50_000
plain = bounce("b", recipient("ann"), "")
assert addresses("a long header", header + plain) == ["ann"]
assert addresses("a long header with prose", header + "Sorry.\n" + plain, exit_code=1) == []

words = ['é"\\\x1b'] * 1_000_000
report = recipient("ann") + "Diagnostic-Code: smtp; " + "\n\t".join(words) + "\n"
[record] = records("a long fold", bounce("b", report, ""))
assert record["explanation"] == " ".join(words)

attachment = "\n" + ("A" * 76 + "\n") * 700_000
assert addresses("a large returned message", bounce("b", recipient("ann"), attachment)) == ["ann"]

note = "boundary=bb\n" * 1_000_000 + "Content-Type: a/b; boundary=bb\n" * 200_000
assert addresses("a large note", bounce("b", recipient("ann"), "", note)) == ["ann"]

epilogue = "--b--\n" * 500_000 + "Content-Type: a/b\n".join(["--b--"] * 200_000)
assert addresses("a large epilogue", plain + epilogue) == ["ann"]
assert addresses("a recipient after it", plain + epilogue + recipient("bob"), exit_code=1) == ["ann"]

nested = ""
for depth in range(2_000):
    nested = bounce(f"level{depth}", recipient("inner"), nested)
assert addresses("deep nesting", bounce("b", recipient("ann"), nested)) == ["ann"]
assert addresses("deep nesting with no report", bounce("b", None, nested), exit_code=1) == []
