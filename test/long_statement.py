#!/usr/bin/env python3
"""Merges many candidates into one who was hired, and opens their statement on the built server."""
import time
from urllib.parse import quote

from support.built_server import new_recruiter, running_server

CANDIDATES = 100
INTERVIEWS = 20

# It's long, has every mark that an address may have, and ends like a file's name.
ADDRESS = "jane+#$&'*=^_`{|}~".ljust(64, "w") + "@" + ".".join(["w" * 60] * 3) + ".zip"

with running_server() as (admin, log):
    nora = new_recruiter(admin, log, CANDIDATES)
    today = admin.call("account/me")["today"]
    ids = []
    for address in [ADDRESS] + [f"person{number}@example.org" for number in range(1, CANDIDATES)]:
        nora.call("submissions/submit", address=address, name="Jane Doe", position="Welder", note="")
        ids.append(admin.call("candidates/list", query={"search": address[:9]})["page"]["rows"][0]["id"])
        for _ in range(INTERVIEWS):
            admin.call("entries/add_interview", id=ids[-1], day=today, note="n" * 1000)

    hired_on = admin.call("account/me")["today"]  # Midnight may have passed.
    quoted = admin.call("hires/quote", id=ids[0], day=hired_on, salary=50000)
    admin.call("hires/add", id=ids[0], quoted=quoted, position="Welder")

    started = time.monotonic()
    for other in ids[1:]:
        shown = admin.call("merges/preview", id=ids[0], other_id=other)
        admin.call("merges/add", seen=shown, reason="One person")
    print(f"merged {CANDIDATES} candidates with a hire in {time.monotonic() - started:.1f} s")

    started = time.monotonic()
    for reader, submissions in ((admin, CANDIDATES), (nora, 1)):
        statement = reader.call("statements/get", address=ADDRESS)
        assert statement["earning"]["amount"] == 10000
        assert len(statement["steps"]) == submissions + CANDIDATES * INTERVIEWS + 1

        # The server leaves a page this long for the browser to draw.
        assert "</html>" in reader.page("/statements/" + quote(ADDRESS, safe=""))
    print(f"opened both copies of their statement twice in {time.monotonic() - started:.2f} s")

    # A link has a candidate's address in it, which the log mustn't keep.
    assert "w" * 60 not in log.read_text()
