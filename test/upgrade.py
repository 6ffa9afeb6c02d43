#!/usr/bin/env python3
# Starts the built server on data that earlier builds saved. Each check says what its data has.
import json
import os
import re
import subprocess
import tarfile
import time
import urllib.error
import urllib.request
import uuid
from pathlib import Path

URL = os.environ["URL"]
LOG = Path("server.log")


class Client:
    def __init__(self, name):
        self.cookie = ""
        self.call("account/sign_in", email=f"{name}@example.com", password="a-password")

    def call(self, path, **arguments):
        headers = {
            "Content-Type": "application/json",
            "Cookie": self.cookie,
            "Idempotency-Key": str(uuid.uuid4()),
            "Origin": URL,
        }
        request = urllib.request.Request(
            f"{URL}/_calls/{path}", json.dumps(arguments).encode(), headers
        )
        with urllib.request.urlopen(request, timeout=30) as reply:
            if cookies := reply.headers.get_all("Set-Cookie"):
                self.cookie = "; ".join(cookie.split(";")[0] for cookie in cookies)
            return json.loads(reply.read() or "null")


def wait_for_start():
    for _ in range(300):
        try:
            return urllib.request.urlopen(f"{URL}/healthz", timeout=5).close()
        except OSError:
            time.sleep(0.1)
    raise SystemExit("The server didn't start on the old data.")


# From the last build without admission (b349f3c). Anna, Beni and Cilli joined by themselves, and
# Cilli saved nothing. Anna and Beni are approved for a day in 2099, and called off another approved
# outing on its day. Anna's winch training was refused as "Forged".
def before_admission():
    forester, anna, beni = Client("forester"), Client("anna"), Client("beni")
    assert forester.call("admission/waiting") == []
    assert [person["is_admitted"] for person in forester.call("people/list")] == [True] * 4

    outings = forester.call("outings/list")
    assert [(it["stage"], it["unreported"]) for it in outings] == [
        ("cancelled", []),
        ("approved", []),
    ]
    for asker, partner in [(anna, "beni"), (beni, "anna")]:
        search = asker.call("partners/search", plot_id=outings[0]["plot_id"])
        assert [it["name"] for it in search["partners"]] == [partner]

    anna.call("training/withdraw", course="winch")
    anna.call("training/submit", course="winch", evidence="Kelheim, 2025")
    [winch] = [it for it in forester.call("training/to_review") if it["course"] == "winch"]
    assert (winch["standing"], winch["latest_refusal"]) == ("waiting", "Forged")


def supply(client):
    [(plot, _)] = client.call("plots/list")
    return plot["steres_left"], plot["steres_free"]


def book(client):
    found = client.call("book/between", first="2027-01-08", last="2027-01-08")
    assert found["total"]["amount"] == 0
    return found["total"]["steres"], {it["name"]: it["total"]["steres"] for it in found["accounts"]}


# The first figure is for the outing's proposer.
def split(outing, first, second):
    return {
        "first": {"resident_id": outing["terms"]["proposer_id"], "steres": first},
        "second": {"resident_id": outing["partner_id"], "steres": second},
    }


def terms(client, outing):
    return client.call("outings/one", id=outing["terms"]["id"])["outing"]["terms"]


def correct(forester, outing, first, second):
    [seen] = forester.call("outings/one", id=outing["terms"]["id"])["reports"]
    forester.call("reports/correct", seen=seen, taken=split(outing, first, second), reason="Paper")


def set_plot(forester, **changes):
    [(plot, _)] = forester.call("plots/list")
    change = {"was": plot["details"], "now": {**plot["details"], **changes}}
    forester.call("plots/update", id=plot["id"], change=change)


def set_closed(forester, is_closed):
    [(plot, _)] = forester.call("plots/list")
    return forester.call(
        "plots/set_closed", id=plot["id"], is_closed=is_closed, seen_switches=plot["switches"]
    )


# From the last build without shares (25000cb), like the next. On a plot of 10 Ster, Anna and Beni
# reported 3 for January 8, 2027, and are approved for a day in 2099.
def before_shares():
    forester, anna = Client("forester"), Client("anna")
    done, approved = forester.call("outings/list")
    assert forester.call("plots/list")[0][0]["details"]["price"] == 0
    assert supply(anna) == (7, 7)
    assert book(forester) == (3, {"Not divided": 3}) and book(anna) == (0, {})

    set_plot(forester, price=32.5)
    correct(forester, done, 2, 1)
    assert supply(anna) == (7, 7)
    assert book(forester) == (3, {"anna": 2, "beni": 1}) and book(anna) == (2, {"anna": 2})
    standing = terms(anna, approved)
    assert (standing["status"], standing.get("shares"), standing["price"]) == ("approved", None, 0)


# Anna and Beni were approved three times for January 8, 2027. They called off the first and reported
# 2 Ster, and moved the second to a day in 2099. They've also agreed on another day in 2099.
def before_shares_due():
    forester, anna, beni = Client("forester"), Client("anna"), Client("beni")
    called_off, due, moved, agreed = forester.call("outings/list")
    assert supply(anna) == (8, 8) and book(forester) == (2, {"Not divided": 2})

    # They go on without shares, and at their old price.
    set_plot(forester, price=32.5)
    correct(forester, called_off, 0, 2)
    anna.call("planning/report_back", seen=due["terms"], taken=split(due, 1, 2))
    beni.call(
        "reports/report_voided_day",
        outing_id=moved["terms"]["id"],
        place=0,
        taken=split(moved, 1, 0),
    )
    assert supply(anna) == (4, 4) and book(forester) == (6, {"anna": 2, "beni": 4})

    # One that starts over takes shares and the plot's price.
    offer = {"day": agreed["terms"]["day"], "own_share": 3, "other_share": 1}
    anna.call("planning/suggest", seen=agreed["terms"], offer=offer, seen_price=32.5)
    beni.call("planning/accept", seen=terms(beni, agreed))
    assert supply(anna) == (4, 0) and terms(anna, agreed)["price"] == 32.5

    # Those without shares come back as they stood too, and not at the plot's new price.
    standing = [terms(anna, moved), terms(anna, agreed)]
    set_closed(forester, True)
    assert [it.get("obstacle") for it in set_closed(forester, False)] == [None, None]
    assert [terms(anna, moved), terms(anna, agreed)] == standing

    # One without shares needs no free wood, but isn't agreed while the plot is short.
    set_plot(forester, steres=9)
    try:
        beni.call("planning/accept", seen=terms(beni, moved))
        raise SystemExit("An outing was agreed on a plot that's short.")
    except urllib.error.HTTPError as refusal:
        assert b"short of wood" in refusal.read()
    set_plot(forester, steres=10)
    beni.call("planning/accept", seen=terms(beni, moved))
    forester.call("planning/approve", seen=terms(forester, moved))


# From the last build whose reopening brought nothing back (97d2ba0). Anna and Beni were approved for
# a day in 2099 with 7 of a plot's 20 Ster, and the plot was then closed.
def before_reopening():
    forester, anna = Client("forester"), Client("anna")
    assert forester.call("plots/list")[0][0]["is_closed"]
    assert set_closed(forester, False) == []
    assert forester.call("plots/list")[0][0]["is_open"] and supply(anna) == (20, 20)
    assert [it["stage"] for it in anna.call("outings/list")] == ["cancelled"]


# From the last build whose queued mail had one shape for all its kinds (672dd51), which was killed
# while the relay hung. The outings are for days in 2099, apart from the one that was reported.
def with_queued_mail():
    expected = [
        ("anna", "Back on. Outing on Sat, Mar 21: Approved"),
        ("anna", "Outing on Fri, Jan 8: Report corrected"),
        ("beni", "Outing on Sat, Mar 28: Proposed"),
        ("beni", "The plan for Sat, Mar 7 is off. Outing on Sat, Mar 14: Proposed"),
        ("beni", "Back on. Outing on Sat, Mar 21: Approved"),
        ("beni", "Outing on Fri, Jan 8: Reported"),
        ("beni", "Outing on Fri, Jan 8: Report corrected"),
        ("cilli", "You've been admitted"),
    ]
    for _ in range(300):
        printed = LOG.read_text()
        if printed.count("https://app.example/") >= len(expected):  # Each mail ends with a link.
            break
        time.sleep(0.1)

    mails = re.findall(r'to "(\w+)@example.com": "(.*)"', printed)
    assert sorted(mails) == sorted(expected)

    # The others say how their outing stands now, so only these two have an order to keep.
    assert mails.index(expected[5]) < mails.index(expected[6])
    assert printed.count('"4 Ster for anna and 3 Ster for beni"') == 1
    for line in [
        "4 Ster for anna and 2 Ster for beni",
        "Before: 4 Ster for anna and 3 Ster for beni",
        "Reason: Typing slip",
    ]:
        assert printed.count(f'"{line}"') == 2


for check in [
    before_admission,
    before_shares,
    before_shares_due,
    before_reopening,
    with_queued_mail,
]:
    name = check.__name__
    with tarfile.open(Path(__file__).parent / f"old_data/{name}.tar.gz") as saved:
        saved.extractall(name)

    settings = {"DATA": name, "SMTP": "log", "SITE_URL": "https://app.example"}
    with LOG.open("w") as log:
        server = subprocess.Popen(
            [os.environ["PROGRAM"]], env={**os.environ, **settings}, stderr=log
        )
    try:
        wait_for_start()
        check()
    finally:
        server.terminate()
        server.wait()
        print(LOG.read_text())
