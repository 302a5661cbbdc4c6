#!/usr/bin/env python3
"""Fills the built server with years of candidates, and checks that the register still answers."""
import json
import os
import subprocess
import tempfile
import time
import urllib.request
import uuid
from concurrent.futures import ThreadPoolExecutor

CANDIDATES = 10_000
ADMIN = {"email": "admin@example.com", "password": "a-long-test-password"}


class Client:
    def __init__(self, port):
        self.origin = f"http://127.0.0.1:{port}"
        self.cookie = ""
        self.opener = urllib.request.build_opener(urllib.request.ProxyHandler({}))

    def wait_until_up(self):
        for _ in range(300):
            try:
                return self.opener.open(f"{self.origin}/healthz", timeout=5).close()
            except OSError:
                time.sleep(0.1)
        raise SystemExit("the server didn't start")

    def call(self, export, **arguments):
        headers = {
            "content-type": "application/json",
            "origin": self.origin,
            "cookie": self.cookie,
            "idempotency-key": str(uuid.uuid4()),
        }
        body = json.dumps(arguments).encode()
        request = urllib.request.Request(f"{self.origin}/_calls/{export}", body, headers)
        with self.opener.open(request, timeout=30) as reply:
            cookies = reply.headers.get_all("set-cookie")
            if cookies:
                self.cookie = "; ".join(cookie.split(";")[0] for cookie in cookies)
            return json.loads(reply.read() or "null")


def check(admin):
    admin.wait_until_up()
    admin.call("account/sign_in", **ADMIN)
    today = admin.call("account/me")["today"]

    def apply(number):
        person = {"address": f"person{number}@example.org", "name": f"Person {number:05}"}
        admin.call("entries/add_application", day=today, note="n" * 1000, **person)

    with ThreadPoolExecutor(8) as pool:
        list(pool.map(apply, range(CANDIDATES)))

    started = time.monotonic()
    listing = admin.call("candidates/list", query={"search": "person", "sort": "-name"})
    print(f"searched and sorted {CANDIDATES} candidates in {time.monotonic() - started:.3f} s")
    assert listing["counts"]["direct"] == listing["page"]["total"] == CANDIDATES
    assert listing["page"]["rows"][0]["name"] == f"Person {CANDIDATES - 1:05}"


with tempfile.TemporaryDirectory() as folder:
    settings = {
        "DATA": f"{folder}/data",
        "ADMIN_EMAIL": ADMIN["email"],
        "ADMIN_PASSWORD": ADMIN["password"],
    }
    server = subprocess.Popen(
        [os.environ["PROGRAM"]], env={**os.environ, **settings}, stderr=subprocess.DEVNULL
    )
    try:
        check(Client(os.environ["PORT"]))
    finally:
        server.terminate()
        server.wait()
