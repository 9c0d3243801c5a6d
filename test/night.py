#!/usr/bin/env python3
"""Runs the end of a plan of 500 steps by the real clock, beside 2,000 ended requests, in $PROGRAM."""
import fcntl
import json
import os
import pty
import signal
import struct
import subprocess
import termios
import time

NOW = int(time.time()) // 60
APPROVAL = {"approver": "Bo", "around": []}


def request(number, opens, step_count, passed_count):
    step = {
        "title": "Patch a server",
        "minutes": 1,
        "services": ["ledger"],
        "check": {"text": "It answers", "minutes": 0},
        "reversal": {"undo": {"text": "Remove the patch", "minutes": 1}},
    }
    window = {"start": opens, "end": opens + 1440}
    plan = {"title": "Patching", "engineer": "Ann", "window": window, "steps": [step] * step_count}
    began = list(range(opens, opens + passed_count))
    record = {"began": began, "passed": [start + 1 for start in began]}
    is_done = passed_count == step_count
    status = {"ended": [APPROVAL, record, []]} if is_done else {"running": [APPROVAL, record]}
    return {"number": number, "plan": plan, "status": status}


def wait_for(text):
    screen = b""
    while text not in screen:
        screen += os.read(keyboard, 4096)


requests = [request(1, NOW - 500, 500, 498)]
requests += [request(1 + days, NOW - 500 - days * 1440, 10, 10) for days in range(1, 2001)]
os.mkdir("team")
with open("team/register.json", "w") as file:
    json.dump({"requests": requests, "next_number": len(requests) + 1}, file)

signal.alarm(60)
keyboard, terminal = pty.openpty()
fcntl.ioctl(terminal, termios.TIOCSWINSZ, struct.pack("4H", 12, 80, 0, 0))
program = subprocess.Popen(
    [os.environ["PROGRAM"], "team"], stdin=terminal, stdout=terminal, env={**os.environ, "TZ": "UTC"}
)
os.close(terminal)

wait_for(b"running")

# Run step 499, begin step 500 and back out of it, and then export the run sheet.
os.write(keyboard, b"\rgbypybyoNo answer\rey\x1b")
wait_for(b"By Ann, backed out")  # A key that came along with the Esc would be read as Alt.
os.write(keyboard, b"rxq")
try:
    while os.read(keyboard, 4096):
        pass
except OSError:
    pass  # The program has closed the terminal.

assert program.wait() == 0
with open("team/CR-1-run-sheet.txt") as file:
    sheet = file.read()
for expected in ["backed out", "ON TIME", "DO NOT RUN", "No answer"]:
    assert expected in sheet, sheet[:800]
assert sheet.count("[x] Pass") == 499

with open("team/register.json") as file:
    record = json.load(file)["requests"][0]["status"]["ended"][1]
assert NOW <= record["began"][498] <= record["backing_out"]["ended"] <= time.time() // 60
