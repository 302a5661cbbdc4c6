#!/usr/bin/env python3
"""Starts the built server on a store from before daily limits and corrected names.

A build with the layout of saved/0002 wrote it. North has submitted one person, as "Candidate 17".
"""
from pathlib import Path

from support.built_server import running_server

with running_server(Path(__file__).parent / "support/store_before_limits.zip") as (admin, _):
    [north] = admin.call("agencies/list")
    assert north["details"] == {"name": "North", "rate": 20, "is_paused": False, "daily_limit": 50}

    [person] = admin.call("candidates/list", query={})["page"]["rows"]
    admin.call("entries/correct_name", id=person["id"], change={"was": "Candidate 17", "now": "Jane"})
    history = admin.call("history/get", id=person["id"])
    assert history["name"] == "Jane" and len(history["lines"]) == 2
