#!/usr/bin/env python3
"""Plays the largest tournament on the built server, with the longest names, and restarts it.
Its organizer then clears the final, uses up the rest of the day's changes, and deletes it."""
import contextlib
import json
import os
import subprocess
import tempfile
import time
import urllib.request
import uuid

URL = os.environ["URL"]
ADMIN = {"email": "admin@example.com", "password": str(uuid.uuid4())}
browser = urllib.request.build_opener(
    urllib.request.ProxyHandler({}), urllib.request.HTTPCookieProcessor()
)


class Refused(Exception):
    pass


def call(export, **arguments):
    headers = {
        "content-type": "application/json",
        "origin": URL,
        "idempotency-key": str(uuid.uuid4()),
    }
    body = json.dumps(arguments).encode()
    request = urllib.request.Request(f"{URL}/_calls/{export}", body, headers)
    try:
        with browser.open(request, timeout=60) as reply:
            return json.loads(reply.read() or "null")
    except urllib.error.HTTPError as refusal:
        raise Refused(f"{export} was refused: {refusal.read().decode()}")


def wait_for_server():
    for _ in range(600):
        with contextlib.suppress(OSError):
            return browser.open(f"{URL}/healthz", timeout=5).close()
        time.sleep(0.1)
    raise SystemExit("the server didn't start")


@contextlib.contextmanager
def signed_in_to_server(data):
    settings = {"DATA": data, "ADMIN_EMAIL": ADMIN["email"], "ADMIN_PASSWORD": ADMIN["password"]}
    server = subprocess.Popen([os.environ["PROGRAM"]], env=os.environ | settings)
    try:
        wait_for_server()
        call("account/sign_in", **ADMIN)
        yield
    finally:
        server.kill()
        server.wait()


def name_of(number):
    return f"{number} ".ljust(100, "é")


def take_step(cup):
    """Each chooser takes the worst rank that's left, and every underdog wins."""
    current = cup["rounds"][-1]
    if cup.get("turn"):
        opponent = current["seats"][-1 - len(current["matches"])]["player"]
        call("choosing/choose", id=cup["id"], seen=cup["turn"], opponent=opponent, remark="é" * 100)
    else:
        fixtures = [match["fixture"] for match in current["matches"]]
        unplayed = next(fixture for fixture in fixtures if fixture["status"] == "unplayed")
        call("reporting/report", id=cup["id"], seen=unplayed, winner="underdog", score="é" * 40)


def play():
    cup_id = call("tournaments/create", details={"title": "Open", "description": ""})
    for number in range(1, 129):
        call("entries/add_guest", id=cup_id, name=name_of(number))
    entrants = call("tournaments/overview", id=cup_id)["entrants"]
    call("choosing/start", id=cup_id, seen=[seat["player"] for seat in entrants])

    # There are 127 matches, and the last in each of the 7 rounds needs no choice.
    for _ in range(127 + 120):
        take_step(call("tournaments/overview", id=cup_id))
    return call("tournaments/overview", id=cup_id)


def changes_until_refused():
    """Creates a tournament, and keeps entering it and withdrawing."""
    cup_id = call("tournaments/create", details={"title": "Door", "description": ""})
    me = call("tournaments/overview", id=cup_id)["me"]
    for made in range(1, 6000):
        try:
            if made % 2:
                call("entries/enter", id=cup_id)
            else:
                call("entries/withdraw", id=cup_id, player=me)
        except Refused as refusal:
            assert "5,000 changes" in str(refusal), refusal
            return made
    raise SystemExit("one member's changes were never refused")


# The allowance starts again at midnight UTC, which mustn't come partway through.
until_midnight = 86400 - time.time() % 86400
if until_midnight < 45:
    time.sleep(until_midnight)

with tempfile.TemporaryDirectory() as folder:
    with signed_in_to_server(folder):
        finished = play()

    # Working back from the final, the champion held ranks 2, 3, 6, 11, 22, 43 and 86.
    assert finished["champion"]["name"] == name_of(86), finished["champion"]
    with signed_in_to_server(folder):
        assert call("tournaments/overview", id=finished["id"]) == finished
        assert sum(row["regrets"] for row in call("records/list")) == 120

        final = finished["rounds"][-1]["matches"][0]["fixture"]
        call("corrections/clear_result", id=finished["id"], seen=final)
        cleared = call("tournaments/overview", id=finished["id"])
        assert not cleared.get("champion"), cleared["champion"]

        # That's one change after the tournament's 377, and the restart hasn't forgotten those.
        assert changes_until_refused() == 5000 - 378

        call("tournaments/delete", id=cleared["id"], seen=cleared["revision"])
        assert [cup["title"] for cup in call("tournaments/list")] == ["Door"]
