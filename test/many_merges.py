#!/usr/bin/env python3
"""Merges many candidates with long histories into one on the built server, and undoes it all."""
import time

from support.built_server import running_server

CANDIDATES = 100
INTERVIEWS = 20

with running_server() as (admin, _):
    today = admin.call("account/me")["today"]
    ids = []
    for number in range(CANDIDATES):
        person = {"address": f"person{number}@example.org", "name": "Jane Doe"}
        ids.append(admin.call("entries/add_application", day=today, note="", **person))
        for _ in range(INTERVIEWS):
            admin.call("entries/add_interview", id=ids[-1], day=today, note="n" * 1000)

    started = time.monotonic()
    for other in ids[1:]:
        shown = admin.call("merges/preview", id=ids[0], other_id=other)
        admin.call("merges/add", seen=shown, reason="One person")

    lines = admin.call("history/get", id=ids[-1])["lines"]
    assert len(lines) == CANDIDATES * (INTERVIEWS + 2) - 1
    assert admin.call("candidates/list", query={})["page"]["total"] == 1

    for merge in reversed(lines[-(CANDIDATES - 1):]):
        admin.call("entries/strike_out", id=merge["link"], number=merge["number"], reason="Two people")

    print(f"merged and parted {CANDIDATES} candidates in {time.monotonic() - started:.1f} s")
    for other in ids[1:]:
        assert len(admin.call("history/get", id=other)["lines"]) == INTERVIEWS + 2
