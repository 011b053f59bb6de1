#!/usr/bin/env python3
"""Runs very large and very deep bounces through the built program, $PROGRAM."""
from support import bounce, recipient, run


def delayed(address):
    return recipient(address, "delayed", "4.4.1")


def addresses(title, mail, problems=0):
    return [record["address"] for record in run(title, mail=mail, problems=problems)]


names = [f"{number}@example.com" for number in range(100_000)]
for title, gap in [("many recipients", "\n"), ("many recipients, run together", "")]:
    assert addresses(title, bounce("b", gap.join(map(delayed, names)))) == names

in_header = bounce("b", "".join(map(delayed, names))).replace("status\n\n", "status\n")
assert addresses("many recipients, in the part's header", in_header) == names

trailing = delayed("ann") + "Original-Recipient: rfc822; ann@list.org\n"
report = "".join(map(delayed, names)) + trailing + delayed("bob")
found = run("many recipients, who can't be separated", mail=bounce("b", report), problems=1)
assert [record["address"] for record in found] == names + ["ann", "bob"]
assert {record["outcome"] for record in found} == {"unknown"}

dressed = '"é<@" ' * 500_000 + "<" + "@a.org," * 500_000 + "@b.org:ann@x.org>"
assert addresses("a long name and route", bounce("b", delayed(dressed))) == ["ann@x.org"]

reasons = ["Reason: spam"] * 1_000_000
report = delayed("ann") + "Diagnostic-Code: smtp; " + "\n".join(reasons) + "\n"
[record] = run("a long unindented explanation", mail=bounce("b", report))
assert record["explanation"] == " ".join(reasons)
assert record["warnings"] == ["unclear_address", "unindented_line"]

header = "From: a\n" + "Received: by x.org\n" * 50_000
plain = bounce("b", delayed("ann"))
assert addresses("a long header", header + plain) == ["ann"]
assert addresses("a long header with prose", header + "Sorry.\n" + plain, problems=1) == []

words = ['é"\\\x1b'] * 1_000_000
report = delayed("ann") + "Diagnostic-Code: smtp; " + "\n\t".join(words) + "\n"
[record] = run("a long fold", mail=bounce("b", report))
assert record["explanation"] == " ".join(words)

attachment = "\n" + ("A" * 76 + "\n") * 700_000
assert addresses("a large returned message", bounce("b", delayed("ann"), attachment)) == ["ann"]

note = "boundary=bb\n" * 1_000_000 + "Content-Type: a/b; boundary=bb\n" * 200_000
assert addresses("a large note", bounce("b", delayed("ann"), note=note)) == ["ann"]

epilogue = "--b--\n" * 500_000 + "Content-Type: a/b\n".join(["--b--"] * 200_000)
assert addresses("a large epilogue", plain + epilogue) == ["ann"]
assert addresses("a recipient after it", plain + epilogue + delayed("bob"), problems=1) == ["ann"]

nested = ""
for depth in range(2_000):
    nested = bounce(f"level{depth}", delayed("inner"), nested)
assert addresses("deep nesting", bounce("b", delayed("ann"), nested)) == ["ann"]
assert addresses("deep nesting with no report", bounce("b", None, nested), problems=1) == []
