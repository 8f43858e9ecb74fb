#!/usr/bin/env python3
# Takes a manual of 2,000 ordinary sentences, 500 answered questions and 20 translators to "Ready to
# deliver" on the built server. The Team tab, what's left and a sign-off each have 2 seconds.
import random, re, time
from concurrent.futures import ThreadPoolExecutor
from client import call, refusal, serving, sign_in, timed
from manuals import answer, entries, fill

parts = "pump lid valve filter hose cable tank nozzle handle cover seal tray fan belt gauge".split()
verbs = "Check Clean Tighten Replace Remove Rinse Inspect Refit".split()
moments = ["before you start", "after each use", "once it has cooled", "while the power is off"]


# Each two are alike but for a number. A question is on both, and now and then on others.
def sentence(i):
    pick = random.Random(i // 2).choice
    return (
        f"{pick(verbs)} the {pick(parts)} next to the {pick(parts)} {pick(moments)}, then hold the "
        f"{pick(parts)} and the {pick(parts)} against the {pick(parts)} for {i} seconds."
    )


def invite(name):
    call("people/invite", name=name, email=f"{name}@example.com", role="translator")
    for _ in range(300):
        if link := re.search(rf"{name}@example\.com.*?/reset#([\w.-]+)", open("server.log").read(), re.S):
            return call("reset/set_password", code=link[1], password="a-password")
        time.sleep(0.05)
    raise SystemExit("The invitation wasn't mailed.")


def answered_manual():
    sentences = [sentence(i) for i in range(2000)]
    manual_id, *_ = fill(sentences, limit=2, selection={"first": 1, "last": 2}, per_paste=2000)
    for row in call("board/list", manual_id=manual_id):
        answer(manual_id, row["id"])
    return manual_id


def add_team(manual_id, names):
    for name in names:
        invite(name)
    for person in call("people/list"):
        if person["name"] in names:
            call("team/add", manual_id=manual_id, person_id=person["id"], language=person["name"])


def check_unfinished(manual_id, cards):
    basis = timed("progress/report", within=2, manual_id=manual_id)["basis"]
    left = timed("reader/page", within=2, manual_id=manual_id, search="", number=2, only_left=True)
    assert len(left["entries"]) == 50 and all(entry["notes"] for entry in left["entries"])
    assert f"have {len(cards):,} cards" in refusal("sign_offs/sign", manual_id=manual_id, seen=basis)
    return basis


def finish(manual_id, cards, basis):
    def confirm(card):
        call("confirmations/confirm", manual_id=manual_id, seen={**card, "language": basis["language"]})

    with ThreadPoolExecutor(4) as pool:
        list(pool.map(confirm, cards))
    timed("sign_offs/sign", within=2, manual_id=manual_id, seen=basis)


with serving():
    names = [f"translator{letter}" for letter in "abcdefghijklmnopqrst"]
    manual_id = answered_manual()
    add_team(manual_id, names)
    cards = [note["place"]["target"] for entry in entries(manual_id) for note in entry["notes"]]
    for name in names:
        sign_in(name)
        if name in (names[0], names[-1]):
            basis = check_unfinished(manual_id, cards)
        finish(manual_id, cards, {**basis, "language": name})

    team = timed("progress/report", within=2, manual_id=manual_id)["team"]
    assert [(row["status"], row["applied"], row["due"]) for row in team] == [("signed_off", len(cards), len(cards))] * 20
    assert timed("progress/readiness", within=2, manual_id=manual_id)["is_ready"]
