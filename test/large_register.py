#!/usr/bin/env python3
"""Fills the built server with years of candidates, and checks that the register still answers."""
import time
from concurrent.futures import ThreadPoolExecutor

from support.built_server import running_server

CANDIDATES = 10_000

with running_server() as (admin, _):
    today = admin.call("account/me")["today"]

    def apply(number):
        person = {"address": f"person{number}@example.org", "name": f"Person {number:05}"}
        admin.call("entries/add_application", day=today, note="n" * 1000, **person)

    with ThreadPoolExecutor(8) as pool:
        list(pool.map(apply, range(CANDIDATES)))

    started = time.monotonic()
    listing = admin.call("candidates/list", query={"search": "person", "sort": "-name"})
    print(f"searched and sorted {CANDIDATES} candidates in {time.monotonic() - started:.3f} s")
    assert listing["counts"]["direct"] == listing["page"]["total"] == CANDIDATES
    assert listing["page"]["rows"][0]["name"] == f"Person {CANDIDATES - 1:05}"
