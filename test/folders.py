#!/usr/bin/env python3
"""Gives the built program, $PROGRAM, a real folder with links, a pipe and odd names in it."""
import json
import os
import subprocess

from support import bounce, save


def save_for(path, address):
    report = f"Final-Recipient: rfc822; {address}\nAction: delayed"
    save(path, bounce("b", report, returned=None, note=None))


def read(key, *arguments, cwd="."):
    command = [os.environ["PROGRAM"], *arguments]
    run = subprocess.run(command, cwd=cwd, capture_output=True, timeout=60)
    assert (run.returncode, run.stderr) == (0, b""), (arguments, run)
    return [json.loads(line)[key] for line in run.stdout.splitlines()]


save_for("box/cur/a", "ann")
save_for("other/b", "bob")
os.symlink("cur/a", "box/to-file")
os.symlink("../other", "box/to-folder")
os.symlink(".", "box/loop")
os.symlink("nowhere", "box/dangling")
os.mkfifo("box/pipe")
os.mkdir("box/empty")
os.symlink("box", "link")

for name in ["box", "box/"]:
    assert read("file", name) == ["box/cur/a"], name
assert read("file", "box//") == ["box//cur/a"]
assert read("file", "link") == ["link/cur/a"]
assert read("file", "box/to-file", "box/to-folder") == ["box/to-file", "box/to-folder/b"]
assert read("file", ".", cwd="box") == ["./cur/a"]
assert read("file", "..", cwd="box/cur") == ["../cur/a"]
assert read("file", "./box/./cur") == ["./box/./cur/a"]
assert read("file", os.path.abspath("box")) == [os.path.abspath("box/cur/a")]
assert read("file", "box/empty") == []

# A byte that isn't UTF-8 is sorted as itself, and not as the character that stands in for it.
names = [b"-", b"a\nb", b"a b", b"a:2,S", b"a\\b", b"\x80", "é".encode(), b"\xff"]
for number, name in enumerate(names):
    save_for(b"odd/" + name, number)
assert read("address", "odd") == [str(number) for number in range(len(names))]
