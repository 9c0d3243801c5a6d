"""What the scripts share: building a large register, and typing into $PROGRAM on a terminal."""
import fcntl
import json
import os
import pty
import signal
import struct
import subprocess
import termios

OPENS = (20827 * 24 + 22) * 60  # Saturday 9 January 2027, at 22:00 UTC
APPROVAL = {"approver": "Bo", "around": []}


def request(number, opens, step_count, status="draft", services=("ledger",), window_minutes=1000):
    step = {
        "title": "Patch the ledger",
        "minutes": 1,
        "services": list(services),
        "check": {"text": "It answers", "minutes": 0},
        "reversal": {"undo": {"text": "Remove the patch", "minutes": 1}},
    }
    window = {"start": opens, "end": opens + window_minutes}
    plan = {"title": "Patching", "engineer": "Ann", "window": window, "steps": [step] * step_count}
    return {"number": number, "plan": plan, "status": status}


def register_of(requests):
    return {"requests": requests, "next_number": len(requests) + 1}


def read_file(name):
    with open(f"team/{name}") as file:
        return file.read()


def saved_register():
    return json.loads(read_file("register.json"))


class Program:
    """Starts $PROGRAM on this register, and gives the script a minute to finish."""

    def __init__(self, register, rows=24):
        os.mkdir("team")
        with open("team/register.json", "w") as file:
            json.dump(register, file)

        signal.alarm(60)
        self.keyboard, terminal = pty.openpty()
        fcntl.ioctl(terminal, termios.TIOCSWINSZ, struct.pack("4H", rows, 80, 0, 0))
        self.process = subprocess.Popen(
            [os.environ["PROGRAM"], "team"],
            stdin=terminal,
            stdout=terminal,
            env={**os.environ, "TZ": "UTC"},
        )
        os.close(terminal)

    def press(self, keys):
        os.write(self.keyboard, keys)

    def wait_for(self, text):
        screen = b""
        while text not in screen:
            screen += os.read(self.keyboard, 4096)

    def quit(self):
        self.press(b"q")
        try:
            while os.read(self.keyboard, 4096):
                pass
        except OSError:
            pass  # The program has closed the terminal.

        assert self.process.wait() == 0
