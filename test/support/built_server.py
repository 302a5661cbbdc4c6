"""Starts the built server for a script, and calls it as the page would."""
import contextlib
import json
import os
import re
import subprocess
import tempfile
import time
import urllib.request
import uuid
import zipfile
from pathlib import Path

ADMIN = {"email": "admin@example.com", "password": "a-long-test-password"}
LINK = r"/reset#([\w.-]+)"


class Client:
    def __init__(self):
        self.origin = f"http://127.0.0.1:{os.environ['PORT']}"
        self.cookie = ""
        self.opener = urllib.request.build_opener(urllib.request.ProxyHandler({}))

    def wait_until_up(self):
        for _ in range(300):
            try:
                return self.opener.open(f"{self.origin}/healthz", timeout=5).close()
            except OSError:
                time.sleep(0.1)
        raise SystemExit("the server didn't start")

    def page(self, path):
        request = urllib.request.Request(self.origin + path, headers={"cookie": self.cookie, "accept": "text/html"})
        with self.opener.open(request, timeout=30) as reply:
            return reply.read().decode()

    def call(self, export, **arguments):
        headers = {
            "content-type": "application/json",
            "origin": self.origin,
            "cookie": self.cookie,
            "idempotency-key": str(uuid.uuid4()),
        }
        body = json.dumps(arguments).encode()
        request = urllib.request.Request(f"{self.origin}/_calls/{export}", body, headers)
        with self.opener.open(request, timeout=30) as reply:
            cookies = reply.headers.get_all("set-cookie")
            if cookies:
                self.cookie = "; ".join(cookie.split(";")[0] for cookie in cookies)
            return json.loads(reply.read() or "null")


def mailed_codes(log, count):
    """Waits until that many links have been mailed, and gives their codes, oldest first."""
    for _ in range(1200):
        if len(codes := re.findall(LINK, log.read_text())) >= count:
            return codes
        time.sleep(0.1)
    raise SystemExit("the invitations weren't all mailed")


def invited(admin, log, name, role, agency_id=None):
    """Gives the client of someone who has accepted the admin's invitation."""
    login = {"email": f"{name.lower()}@example.com", "password": ADMIN["password"]}
    earlier = len(mailed_codes(log, 0))
    admin.call("people/invite", name=name, email=login["email"], role=role, agency_id=agency_id)
    client = Client()
    client.call("reset/set_password", code=mailed_codes(log, earlier + 1)[-1], password=login["password"])
    client.call("account/sign_in", **login)
    return client


def new_recruiter(admin, log, daily_limit):
    """Adds the agency North, and gives its recruiter's client."""
    north = admin.call("agencies/add", details={"name": "North", "rate": 20, "daily_limit": daily_limit})
    return invited(admin, log, "Nora", "recruiter", north)


@contextlib.contextmanager
def running_server(zipped_store=None):
    """Gives the admin's client, and the path of the log, in which mail is printed."""
    with tempfile.TemporaryDirectory() as folder, open(f"{folder}/log", "w") as log:
        if zipped_store:
            zipfile.ZipFile(zipped_store).extractall(f"{folder}/data")
        settings = {
            "DATA": f"{folder}/data",
            "ADMIN_EMAIL": ADMIN["email"],
            "ADMIN_PASSWORD": ADMIN["password"],
            "SMTP": "log",
        }
        server = subprocess.Popen(
            [os.environ["PROGRAM"]], env={**os.environ, **settings}, stdout=log, stderr=log
        )
        try:
            admin = Client()
            admin.wait_until_up()
            admin.call("account/sign_in", **ADMIN)
            yield admin, Path(log.name)
        finally:
            server.terminate()
            server.wait()
