#!/usr/bin/env python3
"""Starts the built server on stores that older builds wrote."""
from pathlib import Path

from support.built_server import running_server


def people(admin):
    return {person["name"]: person for person in admin.call("people/list")}


# The layout of saved/0002, from before daily limits. North has submitted "Candidate 17".
with running_server(Path(__file__).parent / "support/store_before_limits.zip") as (admin, _):
    [north] = admin.call("agencies/list")
    assert north["details"] == {"name": "North", "rate": 20, "is_paused": False, "daily_limit": 50}

    [person] = admin.call("candidates/list", query={})["page"]["rows"]
    admin.call("entries/correct_name", id=person["id"], change={"was": "Candidate 17", "now": "Jane"})
    history = admin.call("history/get", id=person["id"])
    assert history["name"] == "Jane" and len(history["lines"]) == 2

    quoted = admin.call("hires/quote", id=person["id"], day=history["lines"][0]["day"], salary=50000)
    admin.call("hires/add", id=person["id"], quoted=quoted, position="Welder")
    introduction, hire = admin.call("statements/get", address=history["email"])["steps"]
    assert "introduction" in introduction["what"] and hire["what"] == "hire"

# The layout of saved/0003, from before merges. On one day, Jane Doe applied from work, and then
# North submitted J. Doe at home. Their entries have no serials, and the application has no address.
with running_server(Path(__file__).parent / "support/store_before_merges.zip") as (admin, _):
    home, work = (row["id"] for row in admin.call("candidates/list", query={"sort": "name"})["page"]["rows"])
    before = [admin.call("history/get", id=it)["lines"] for it in (home, work)]

    shown = admin.call("merges/preview", id=home, other_id=work)
    assert [loser["agency"]["name"] for loser in shown["losers"]] == ["North"]
    admin.call("merges/add", seen=shown, reason="One person")
    application, submission, merge = admin.call("history/get", id=work)["lines"]
    assert (application["address"], submission["address"]) == ("jane@work.example", "jane@home.example")

    admin.call("entries/strike_out", id=merge["link"], number=merge["number"], reason="Two people")
    assert [admin.call("history/get", id=it)["lines"][:-1] for it in (home, work)] == before

# The layout of saved/0004, from before invitations had inviters. Ann has invited Pat and Ray as admins.
with running_server(Path(__file__).parent / "support/store_before_senders.zip") as (admin, _):
    ann = people(admin)["Ann"]
    assert ann["ended_by_disabling"] == 0
    admin.call("people/set_disabled", id=ann["id"], is_disabled=True)
    assert [(it["is_invited"], it.get("invited_by")) for it in (people(admin)["Pat"], people(admin)["Ray"])] == [(True, None)] * 2

    admin.call("people/withdraw", id=people(admin)["Pat"]["id"])
    admin.call("people/invite", name="Ray", email="ray@example.com", role="admin")
    assert "Pat" not in people(admin) and people(admin)["Ray"]["invited_by"] == "Admin"

# The layout of saved/0006, whose index of inviters had another name. Ann has invited Pat as an admin,
# and Quinn as a recruiter.
with running_server(Path(__file__).parent / "support/store_with_inviters.zip") as (admin, _):
    ann = people(admin)["Ann"]
    assert (ann["ended_by_demoting"], ann["ended_by_disabling"]) == (1, 2)
    admin.call("people/set_role", id=ann["id"], role="staff")
    assert "Pat" not in people(admin) and people(admin)["Quinn"]["invited_by"] == "Ann"
