#!/usr/bin/env python3
# Starts the built server on data that the last build without admission (b349f3c) saved.
#
# Anna, Beni and Cilli joined by themselves, and Cilli saved nothing. Anna and Beni are approved for
# a day in 2099, and called off another approved outing on its day. Anna's winch training was
# refused as "Forged".
import json
import os
import subprocess
import tarfile
import time
import urllib.request
import uuid
from pathlib import Path

URL = os.environ["URL"]


class Client:
    def __init__(self, name):
        self.cookie = ""
        self.call("account/sign_in", email=f"{name}@example.com", password="a-password")

    def call(self, path, **arguments):
        headers = {
            "Content-Type": "application/json",
            "Cookie": self.cookie,
            "Idempotency-Key": str(uuid.uuid4()),
            "Origin": URL,
        }
        request = urllib.request.Request(
            f"{URL}/_calls/{path}", json.dumps(arguments).encode(), headers
        )
        with urllib.request.urlopen(request, timeout=30) as reply:
            if cookies := reply.headers.get_all("Set-Cookie"):
                self.cookie = "; ".join(cookie.split(";")[0] for cookie in cookies)
            return json.loads(reply.read() or "null")


def wait_for_start():
    for _ in range(300):
        try:
            return urllib.request.urlopen(f"{URL}/healthz", timeout=5).close()
        except OSError:
            time.sleep(0.1)
    raise SystemExit("The server didn't start on the old data.")


def check():
    forester, anna, beni = Client("forester"), Client("anna"), Client("beni")
    assert forester.call("admission/waiting") == []
    assert [person["is_admitted"] for person in forester.call("people/list")] == [True] * 4

    outings = forester.call("outings/list")
    assert [(it["stage"], it["unreported"]) for it in outings] == [
        ("cancelled", []),
        ("approved", []),
    ]
    for asker, partner in [(anna, "beni"), (beni, "anna")]:
        search = asker.call("partners/search", plot_id=outings[0]["plot_id"])
        assert [it["name"] for it in search["partners"]] == [partner]

    anna.call("training/withdraw", course="winch")
    anna.call("training/submit", course="winch", evidence="Kelheim, 2025")
    [winch] = [it for it in forester.call("training/to_review") if it["course"] == "winch"]
    assert (winch["standing"], winch["latest_refusal"]) == ("waiting", "Forged")


with tarfile.open(Path(__file__).parent / "old_data/before_admission.tar.gz") as saved:
    saved.extractall("data")

server = subprocess.Popen([os.environ["PROGRAM"]], env={**os.environ, "DATA": "data"})
try:
    wait_for_start()
    check()
finally:
    server.terminate()
    server.wait()
