#!/usr/bin/env python3
"""Plays the largest tournament on the built server, with the longest names, and restarts it.
Its organizer then clears the final, uses up the rest of the day's changes, and deletes it.
In another, one choice by hand sets off 62 of the longest shortlists.
In a third, the organizer confirms 64 reported results at once, when the day's allowance lets them."""
import pathlib
import tempfile
import time

from built_server import Refused, call, create, invited, signed_in_to_server, wait_for


def name_of(number):
    return f"{number} ".ljust(100, "é")


def take_step(cup):
    """Each chooser takes the worst rank that's left, and every underdog wins."""
    current = cup["rounds"][-1]
    if cup.get("turn"):
        opponent = current["seats"][-1 - len(current["matches"])]["player"]
        call("choosing/choose", id=cup["id"], seen=cup["turn"], opponent=opponent, remark="é" * 100)
    else:
        fixtures = [match["fixture"] for match in current["matches"]]
        unplayed = next(fixture for fixture in fixtures if fixture["status"] == "unplayed")
        call("reporting/report", id=cup["id"], seen=unplayed, winner="underdog", score="é" * 40)


def play():
    cup_id = create("Open")
    for number in range(1, 129):
        call("entries/add_guest", id=cup_id, name=name_of(number))
    entrants = call("tournaments/overview", id=cup_id)["entrants"]
    call("choosing/start", id=cup_id, seen=[seat["player"] for seat in entrants])

    # There are 127 matches, and the last in each of the 7 rounds needs no choice.
    for _ in range(127 + 120):
        take_step(call("tournaments/overview", id=cup_id))
    return call("tournaments/overview", id=cup_id)


def changes_until_refused():
    """Creates a tournament, and keeps entering it and withdrawing."""
    cup_id = create("Door")
    me = call("tournaments/overview", id=cup_id)["me"]
    for made in range(1, 6000):
        try:
            if made % 2:
                call("entries/enter", id=cup_id)
            else:
                call("entries/withdraw", id=cup_id, player=me)
        except Refused as refusal:
            assert "5,000 changes" in str(refusal), refusal
            return made
    raise SystemExit("one member's changes were never refused")


def start_with_members(count, log):
    """Starts a tournament of 128 with a time limit, where all but the first `count` are guests.
    Returns its id, the members' browsers, and the players in order of rank."""
    cup_id = create("Open")
    members = [invited(number, name_of(number), log) for number in range(1, count + 1)]
    for member in members:
        call("entries/enter", by=member, id=cup_id)
    for number in range(count + 1, 129):
        call("entries/add_guest", id=cup_id, name=name_of(number))
    players = [seat["player"] for seat in call("tournaments/overview", id=cup_id)["entrants"]]
    call("choosing/set_time_limit", id=cup_id, change={"now": 10080})
    call("choosing/start", id=cup_id, seen=players)
    return cup_id, members, players


def choose_by_shortlists(log):
    cup_id, members, players = start_with_members(63, log)
    wait_for(lambda: log.read_text().count(f"/tournaments/{cup_id}") == 63)

    for member in members[1:]:
        change = {"was": [], "now": players[64:]}
        call("shortlists/save", by=member, id=cup_id, round=0, change=change)
    began = time.time()
    turn = call("tournaments/overview", id=cup_id)["turn"]
    call("choosing/choose", by=members[0], id=cup_id, seen=turn, opponent=players[-1])
    wait_for(lambda: not call("tournaments/overview", id=cup_id).get("turn"))
    print(f"62 shortlists chose in {time.time() - began:.1f} s")
    matches = call("tournaments/overview", id=cup_id)["rounds"][0]["matches"]
    assert [match["fixture"]["underdog"]["rank"] for match in matches] == [128, *range(65, 128)]


def report_a_round(log):
    """Returns the id of a tournament where 64 members have each reported beating a guest."""
    cup_id, members, players = start_with_members(64, log)
    for chooser, opponent in zip(players[:63], players[64:]):
        call("choosing/choose", id=cup_id, seen={"round": 0, "chooser": chooser}, opponent=opponent)
    matches = call("tournaments/overview", id=cup_id)["rounds"][0]["matches"]
    for member, match in zip(members, matches):
        report = {"seen": match["fixture"], "winner": "favorite", "score": "é" * 40}
        call("reporting/report", by=member, id=cup_id, **report)
    return cup_id


def confirm_a_round(log):
    cup = call("tournaments/overview", id=report_a_round(log))

    # With 63 of the day's changes left, the list is refused whole.
    spare = create("Spare")
    for number in range(62):
        call("entries/add_guest", id=spare, name=name_of(number))
    changes_until_refused()
    call("tournaments/delete", id=spare, seen=63)
    try:
        call("reporting/confirm_listed", id=cup["id"], seen=cup["to_confirm"])
        raise SystemExit("a list went over the day's allowance")
    except Refused as refusal:
        assert "5,000 changes" in str(refusal), refusal
    assert call("tournaments/overview", id=cup["id"]) == cup

    door = call("tournaments/overview", id=call("tournaments/list")[0]["id"])
    call("tournaments/delete", id=door["id"], seen=door["revision"])
    began = time.time()
    assert call("reporting/confirm_listed", id=cup["id"], seen=cup["to_confirm"]) == 64
    after = call("tournaments/overview", id=cup["id"])
    took = time.time() - began
    print(f"64 results were confirmed in {took:.2f} s")
    assert took < 10
    assert after["turn"]["round"] == 1 and after["revision"] == cup["revision"] + 64


# The allowance starts again at midnight UTC, which mustn't come partway through.
def keep_clear_of_midnight():
    until_midnight = 86400 - time.time() % 86400
    if until_midnight < 45:
        time.sleep(until_midnight)


keep_clear_of_midnight()
with tempfile.TemporaryDirectory() as folder:
    with signed_in_to_server(folder):
        finished = play()

    # Working back from the final, the champion held ranks 2, 3, 6, 11, 22, 43 and 86.
    assert finished["champion"]["name"] == name_of(86), finished["champion"]
    with signed_in_to_server(folder):
        assert call("tournaments/overview", id=finished["id"]) == finished
        assert sum(row["regrets"] for row in call("records/list")) == 120

        final = finished["rounds"][-1]["matches"][0]["fixture"]
        call("corrections/clear_result", id=finished["id"], seen=final)
        cleared = call("tournaments/overview", id=finished["id"])
        assert not cleared.get("champion"), cleared["champion"]

        # That's one change after the tournament's 377, and the restart hasn't forgotten those.
        assert changes_until_refused() == 5000 - 378

        call("tournaments/delete", id=cleared["id"], seen=cleared["revision"])
        assert [cup["title"] for cup in call("tournaments/list")] == ["Door"]

with tempfile.TemporaryDirectory() as folder, tempfile.NamedTemporaryFile() as log_file:
    with signed_in_to_server(folder, log_file):
        choose_by_shortlists(pathlib.Path(log_file.name))

keep_clear_of_midnight()
with tempfile.TemporaryDirectory() as folder, tempfile.NamedTemporaryFile() as log_file:
    with signed_in_to_server(folder, log_file):
        confirm_a_round(pathlib.Path(log_file.name))
