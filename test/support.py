"""Builds bounces for the scripts here, and runs the built program, $PROGRAM, on them."""
import json
import os
import subprocess
import time


def recipient(address, action, status):
    return f"Final-Recipient: rfc822; {address}\nAction: {action}\nStatus: {status}\n"


def dead(address):
    return recipient(address, "failed", "5.1.1")


def date_field(day, comment=""):
    return f"Date: {day:%d %b %Y} 09:00 +0000{comment}\n"


def bounce(boundary, report, returned="", note="Sorry.\n", is_closed=True):
    """Any part that's None is left out."""
    parts = [
        ("", note),
        ("Content-Type: message/delivery-status\n", report),
        ("Content-Type: message/rfc822\n", returned),
    ]
    body = "".join(f"--{boundary}\n{header}\n{text}\n" for header, text in parts if text is not None)
    closing = f"--{boundary}--\n" if is_closed else ""
    return f"Content-Type: multipart/report; boundary={boundary}\n\n{body}{closing}"


def save(path, text):
    os.makedirs(os.path.dirname(path) or ".", exist_ok=True)
    with open(path, "w") as file:
        file.write(text)


def run(title, *arguments, mail="", problems=0):
    """Prints the time that a run takes, checks how many problems it has, and returns its records."""
    command = [os.environ["PROGRAM"], *arguments]
    started = time.monotonic()
    done = subprocess.run(command, input=mail.encode(), capture_output=True)
    print(f"{title}: {time.monotonic() - started:.1f} s")
    assert done.returncode == min(problems, 1), (title, done.returncode, done.stderr[:500])
    assert len(done.stderr.splitlines()) == problems, (title, done.stderr[:500])
    return [json.loads(line) for line in done.stdout.splitlines()]
