#!/usr/bin/env python3
"""Runs the end of a plan of 500 steps by the real clock, beside 2,000 ended requests, in $PROGRAM."""
import time

from harness import APPROVAL, Program, read_file, register_of, request, saved_register

NOW = int(time.time()) // 60


def begun(number, opens, step_count, passed_count):
    began = list(range(opens, opens + passed_count))
    record = {"began": began, "passed": [start + 1 for start in began]}
    is_done = passed_count == step_count
    status = {"ended": [APPROVAL, record, []]} if is_done else {"running": [APPROVAL, record]}
    return request(number, opens, step_count, status, window_minutes=1440)


requests = [begun(1, NOW - 500, 500, 498)]
requests += [begun(1 + days, NOW - 500 - days * 1440, 10, 10) for days in range(1, 2001)]

program = Program(register_of(requests), rows=12)
program.wait_for(b"running")

# Run step 499, begin step 500 and back out of it, and then export the run sheet.
program.press(b"\rgbypybyoNo answer\rey\x1b")
program.wait_for(b"By Ann, backed out")  # A key that came along with the Esc would be read as Alt.
program.press(b"rx")
program.quit()

sheet = read_file("CR-1-run-sheet.txt")
for expected in ["backed out", "ON TIME", "DO NOT RUN", "No answer"]:
    assert expected in sheet, sheet[:800]
assert sheet.count("[x] Pass") == 499

record = saved_register()["requests"][0]["status"]["ended"][1]
assert NOW <= record["began"][498] <= record["backing_out"]["ended"] <= time.time() // 60
