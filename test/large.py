#!/usr/bin/env python3
"""Takes a plan of 500 steps through approval, beside 2,000 approved requests, in $PROGRAM."""
import fcntl
import json
import os
import pty
import signal
import struct
import subprocess
import termios

OPENS = (20827 * 24 + 22) * 60  # Saturday 9 January 2027, at 22:00 UTC


def request(number, opens, step_count, status):
    step = {
        "title": "Patch a server",
        "minutes": 1,
        "services": ["ledger"],
        "check": {"text": "It answers", "minutes": 0},
        "reversal": {"undo": {"text": "Remove the patch", "minutes": 1}},
    }
    window = {"start": opens, "end": opens + 1000}
    plan = {"title": "Patching", "engineer": "Ann", "window": window, "steps": [step] * step_count}
    return {"number": number, "plan": plan, "status": status}


def wait_for(text):
    screen = b""
    while text not in screen:
        screen += os.read(keyboard, 4096)


approved = {"approved": {"approver": "Bo", "around": []}}
requests = [request(1, OPENS, 500, "draft")]
requests += [request(1 + days, OPENS - days * 1440, 10, approved) for days in range(1, 2001)]
os.mkdir("team")
with open("team/register.json", "w") as file:
    json.dump({"requests": requests, "next_number": len(requests) + 1}, file)

signal.alarm(60)
keyboard, terminal = pty.openpty()
fcntl.ioctl(terminal, termios.TIOCSWINSZ, struct.pack("4H", 24, 80, 0, 0))
program = subprocess.Popen(
    [os.environ["PROGRAM"], "team"], stdin=terminal, stdout=terminal, env={**os.environ, "TZ": "UTC"}
)
os.close(terminal)

wait_for(b"PASSES")

# Open, submit, review and approve the request, and then export its run sheet.
os.write(keyboard, b"\rsvaBo\r\x1b")
wait_for(b"By Ann, approved")  # A key that came along with the Esc would be read as Alt.
os.write(keyboard, b"rxq")
try:
    while os.read(keyboard, 4096):
        pass
except OSError:
    pass  # The program has closed the terminal.

assert program.wait() == 0
with open("team/CR-1-run-sheet.txt") as file:
    sheet = file.read()
assert "approved by Bo" in sheet and "with 0m to spare" in sheet, sheet[:500]
last_starts = [line.split()[2:4] for line in sheet.splitlines() if "Last start" in line]
assert len(last_starts) == 500
assert last_starts[0] == ["Sun", "14:38."] and last_starts[-1] == ["Sun", "06:19."], last_starts
