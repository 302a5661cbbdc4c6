#!/usr/bin/env python3
"""Starts the built server on stores that older builds wrote."""
from pathlib import Path

from support.built_server import running_server

# The layout of saved/0002, from before daily limits. North has submitted "Candidate 17".
with running_server(Path(__file__).parent / "support/store_before_limits.zip") as (admin, _):
    [north] = admin.call("agencies/list")
    assert north["details"] == {"name": "North", "rate": 20, "is_paused": False, "daily_limit": 50}

    [person] = admin.call("candidates/list", query={})["page"]["rows"]
    admin.call("entries/correct_name", id=person["id"], change={"was": "Candidate 17", "now": "Jane"})
    history = admin.call("history/get", id=person["id"])
    assert history["name"] == "Jane" and len(history["lines"]) == 2

    quoted = admin.call("hires/quote", id=person["id"], day=history["lines"][0]["day"], salary=50000)
    admin.call("hires/add", id=person["id"], quoted=quoted, position="Welder")
    introduction, hire = admin.call("statements/get", address=history["email"])["steps"]
    assert "introduction" in introduction["what"] and hire["what"] == "hire"

# The layout of saved/0003, from before merges. On one day, Jane Doe applied from work, and then
# North submitted J. Doe at home. Their entries have no serials, and the application has no address.
with running_server(Path(__file__).parent / "support/store_before_merges.zip") as (admin, _):
    home, work = (row["id"] for row in admin.call("candidates/list", query={"sort": "name"})["page"]["rows"])
    before = [admin.call("history/get", id=it)["lines"] for it in (home, work)]

    shown = admin.call("merges/preview", id=home, other_id=work)
    assert [loser["agency"]["name"] for loser in shown["losers"]] == ["North"]
    admin.call("merges/add", seen=shown, reason="One person")
    application, submission, merge = admin.call("history/get", id=work)["lines"]
    assert (application["address"], submission["address"]) == ("jane@work.example", "jane@home.example")

    admin.call("entries/strike_out", id=merge["link"], number=merge["number"], reason="Two people")
    assert [admin.call("history/get", id=it)["lines"][:-1] for it in (home, work)] == before

# The layout of saved/0004, from before invitations had senders. Ann has invited Pat and Ray as admins.
with running_server(Path(__file__).parent / "support/store_before_senders.zip") as (admin, _):
    def people():
        return {person["name"]: person for person in admin.call("people/list")}

    ann = people()["Ann"]
    assert ann["ended_by_disabling"] == 0
    admin.call("people/set_disabled", id=ann["id"], is_disabled=True)
    assert [(it["is_invited"], it.get("invited_by")) for it in (people()["Pat"], people()["Ray"])] == [(True, None)] * 2

    admin.call("people/withdraw", id=people()["Pat"]["id"])
    admin.call("people/invite", name="Ray", email="ray@example.com", role="admin")
    assert "Pat" not in people() and people()["Ray"]["invited_by"] == "Admin"
