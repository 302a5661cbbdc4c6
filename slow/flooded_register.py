#!/usr/bin/env python3
"""Has one recruiter flood the built server, and checks that the employer can still stop them.

This takes two minutes:  stet build && PROGRAM=tmp/main PORT=8090 slow/flooded_register.py
"""
import sys
import urllib.error
from concurrent.futures import ThreadPoolExecutor
from pathlib import Path

sys.path.insert(0, str(Path(__file__).resolve().parent.parent / "test"))
from support.built_server import new_recruiter, running_server

SUBMISSIONS = 100_000  # the highest daily limit
WIDEST_CHARACTER = "\U0001F600"

with running_server() as (admin, log):
    nora = new_recruiter(admin, log, SUBMISSIONS)

    def submit(number):
        words = WIDEST_CHARACTER * 100
        address = f"person{number}@example.org"
        nora.call("submissions/submit", address=address, name=words, position=words, note=words * 10)

    with ThreadPoolExecutor(16) as pool:
        list(pool.map(submit, range(SUBMISSIONS)))

    assert nora.call("submissions/offer")["submissions_left"] == 0
    try:
        submit(SUBMISSIONS)
        raise SystemExit("a submission was accepted beyond the limit")
    except urllib.error.HTTPError as refusal:
        assert b"limit has been reached" in refusal.read()

    # The screens that pause an agency and disable a recruiter both wait for this query.
    assert admin.call("agencies/list")[0]["score"]["sent"] == SUBMISSIONS

    page = admin.call("candidates/list", query={"sort": "name"})["page"]
    assert page["total"] == SUBMISSIONS
    first = page["rows"][0]
    assert len(admin.call("history/get", id=first["id"])["lines"]) == 1
    admin.call("entries/correct_name", id=first["id"], change={"was": first["name"], "now": "Jane"})
    assert admin.call("candidates/list", query={"search": "Jane"})["page"]["total"] == 1

    shown = admin.call("merges/preview", id=first["id"], other_id=page["rows"][1]["id"])
    admin.call("merges/add", seen=shown, reason="One person")
    assert admin.call("agencies/list")[0]["score"]["sent"] == SUBMISSIONS - 1
    merge = admin.call("history/get", id=first["id"])["lines"][-1]
    admin.call("entries/strike_out", id=merge["link"], number=merge["number"], reason="Two people")
    assert nora.call("submissions/offer")["submissions_left"] == 0

    quoted = admin.call("hires/quote", id=first["id"], day=merge["day"], salary=50000)
    admin.call("hires/add", id=first["id"], quoted=quoted, position="Welder")
    [fee] = admin.call("fees/list")
    for reader in (admin, nora):
        assert len(reader.call("statements/get", address=fee["address"])["steps"]) == 2
    print(f"the employer's screens still load after {SUBMISSIONS} submissions")
