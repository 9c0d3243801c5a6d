#!/usr/bin/env python3
"""Renames a service in 2,001 drafts and 2,000 calendar entries, in $PROGRAM."""
from harness import OPENS, Program, register_of, request, saved_register


def register_on(services):
    nights = [OPENS - days * 1440 for days in range(1, 2001)]
    spans = [{"start": opens - 60, "end": opens} for opens in nights]
    calendar = [{"kind": "freeze", "title": "ledger", "span": s, "services": services} for s in spans]
    requests = [request(1, OPENS, 500, services=services)]
    requests += [request(2 + index, opens, 10, services=services) for index, opens in enumerate(nights)]
    return {"calendar": calendar, **register_of(requests)}


program = Program(register_on(["ledger", "cards"]))
program.wait_for(b"PASSES")
program.press(b"rledger\rbooks\ry")
program.wait_for(b"20,500")
program.quit()

assert saved_register() == register_on(["books", "cards"])
