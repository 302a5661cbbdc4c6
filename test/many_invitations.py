#!/usr/bin/env python3
"""Has an admin send more invitations than one change withdraws, and disables her."""
import re
import urllib.error
from concurrent.futures import ThreadPoolExecutor

from support.built_server import ADMIN, LINK, Client, invited, mailed_codes, running_server

AT_ONCE = 25_000
LEFT_OVER = 20


def refusal(client, export, **arguments):
    try:
        client.call(export, **arguments)
    except urllib.error.HTTPError as error:
        return f"{error.code} {error.read().decode()}"
    raise SystemExit(f"{export} wasn't refused")


with running_server() as (admin, log):
    ann = invited(admin, log, "Ann", "admin")

    def invite(number):
        address = f"{number:w>64}@{'w' * 60}.{'w' * 60}.{'w' * 60}.org"
        ann.call("people/invite", name="\U0001F600" * 100, email=address, role="admin")

    def listed_ann():
        return next(it for it in admin.call("people/list") if it["name"] == "Ann")

    with ThreadPoolExecutor(16) as pool:
        list(pool.map(invite, range(AT_ONCE + LEFT_OVER)))
    mailed_codes(log, 1 + AT_ONCE + LEFT_OVER)
    ann_id = listed_ann()["id"]

    admin.call("people/set_disabled", id=ann_id, is_disabled=True)
    assert refusal(ann, "people/list").startswith("401")
    left = [it for it in admin.call("people/list") if it["is_invited"]]
    assert len(left) == listed_ann()["ended_by_disabling"] == LEFT_OVER

    # What's left can't be accepted, or revived.
    mail = log.read_text()
    code = re.search(LINK, mail[mail.rindex(left[0]["email"]):])[1]
    assert "has been withdrawn" in refusal(Client(), "reset/set_password", code=code, password=ADMIN["password"])
    assert "the rest of their" in refusal(admin, "people/set_disabled", id=ann_id, is_disabled=False)
    assert "the rest of their" in refusal(admin, "people/set_role", id=ann_id, role="admin")

    admin.call("people/set_disabled", id=ann_id, is_disabled=True)
    admin.call("people/set_disabled", id=ann_id, is_disabled=False)
    assert [it["is_disabled"] for it in admin.call("people/list")] == [False, False]
