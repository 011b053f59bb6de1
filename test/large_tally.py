#!/usr/bin/env python3
"""Tallies a folder of 30,000 bounces, and a few very large ones, with the built $PROGRAM."""
import datetime

from support import bounce, date_field, dead, run, save

FIRST_DAY = datetime.date(2026, 1, 1)


def day(number):
    return FIRST_DAY + datetime.timedelta(number)


def on_day(number, addresses, comment=""):
    report = "\n".join(map(dead, addresses))
    return date_field(day(number), comment) + bounce("b", report, returned=None, note=None)


def tally(title, *arguments):
    return [
        (line["address"], line["advice"], line["days"]["hard"], line["evidence"]["day"])
        for line in run(title, "--tally", *arguments)
    ]


# Each bounce is for one subscriber of its own, and for one who fails on every day.
paths = [f"box/{number % 7}/{number}" for number in range(30_000)]
for number, path in enumerate(paths):
    save(path, on_day(number, [f"{number}@x.org", "always@x.org"]))

assert [record["file"] for record in run("many files", "box")[::2]] == sorted(paths)
expected = [(f"{number}@x.org", "watch", 1, str(day(number))) for number in range(30_000)]
expected.append(("always@x.org", "drop", 30_000, str(day(29_999))))
assert tally("many files, tallied", "box") == sorted(expected)

names = [f"{number}@x.org" for number in range(100_000)]
save("wide/a", on_day(0, names))
save("wide/b", on_day(1, reversed(names)))
assert tally("many recipients", "wide") == [(name, "drop", 2, str(day(1))) for name in sorted(names)]

save("long/a", on_day(0, ["ann@x.org"], comment="\n (a: (b))" * 50_000))
assert tally("a long Date", "long") == [("ann@x.org", "watch", 1, str(day(0)))]

save("deep/" + "d/" * 300 + "a", on_day(0, ["ann@x.org"]))
assert tally("a deep folder", "deep") == [("ann@x.org", "watch", 1, str(day(0)))]
