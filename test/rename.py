#!/usr/bin/env python3
"""Renames a service in 2,001 drafts and 2,000 calendar entries, in $PROGRAM."""
import fcntl
import json
import os
import pty
import signal
import struct
import subprocess
import termios

OPENS = (20827 * 24 + 22) * 60  # Saturday 9 January 2027, at 22:00 UTC


def draft(number, opens, step_count, services):
    step = {
        "title": "Patch the ledger",
        "minutes": 1,
        "services": services,
        "check": {"text": "It answers", "minutes": 0},
        "reversal": {"undo": {"text": "Remove the patch", "minutes": 1}},
    }
    window = {"start": opens, "end": opens + 1000}
    plan = {"title": "Patching", "engineer": "Ann", "window": window, "steps": [step] * step_count}
    return {"number": number, "plan": plan, "status": "draft"}


def register(services):
    nights = [OPENS - days * 1440 for days in range(1, 2001)]
    spans = [{"start": opens - 60, "end": opens} for opens in nights]
    calendar = [{"kind": "freeze", "title": "ledger", "span": s, "services": services} for s in spans]
    requests = [draft(1, OPENS, 500, services)]
    requests += [draft(2 + index, opens, 10, services) for index, opens in enumerate(nights)]
    return {"calendar": calendar, "requests": requests, "next_number": len(requests) + 1}


def wait_for(text):
    screen = b""
    while text not in screen:
        screen += os.read(keyboard, 4096)


os.mkdir("team")
with open("team/register.json", "w") as file:
    json.dump(register(["ledger", "cards"]), file)

signal.alarm(60)
keyboard, terminal = pty.openpty()
fcntl.ioctl(terminal, termios.TIOCSWINSZ, struct.pack("4H", 24, 80, 0, 0))
program = subprocess.Popen(
    [os.environ["PROGRAM"], "team"], stdin=terminal, stdout=terminal, env={**os.environ, "TZ": "UTC"}
)
os.close(terminal)

wait_for(b"PASSES")
os.write(keyboard, b"rledger\rbooks\ry")
wait_for(b"20,500")
os.write(keyboard, b"q")
try:
    while os.read(keyboard, 4096):
        pass
except OSError:
    pass  # The program has closed the terminal.

assert program.wait() == 0
with open("team/register.json") as file:
    assert json.load(file) == register(["books", "cards"])
