#!/usr/bin/env python3
"""Takes a plan of 500 steps through approval, beside 2,000 approved requests, in $PROGRAM."""
from harness import APPROVAL, OPENS, Program, read_file, register_of, request

approved = {"approved": APPROVAL}
requests = [request(1, OPENS, 500)]
requests += [request(1 + days, OPENS - days * 1440, 10, approved) for days in range(1, 2001)]

program = Program(register_of(requests))
program.wait_for(b"PASSES")

# Open, submit, review and approve the request, and then export its run sheet.
program.press(b"\rsvaBo\r\x1b")
program.wait_for(b"By Ann, approved")  # A key that came along with the Esc would be read as Alt.
program.press(b"rx")
program.quit()

sheet = read_file("CR-1-run-sheet.txt")
assert "approved by Bo" in sheet and "with 0m to spare" in sheet, sheet[:500]
last_starts = [line.split()[2:4] for line in sheet.splitlines() if "Last start" in line]
assert len(last_starts) == 500
assert last_starts[0] == ["Sun", "14:38."] and last_starts[-1] == ["Sun", "06:19."], last_starts
