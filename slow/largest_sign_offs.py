#!/usr/bin/env python3
# Runs progress, what's left and sign-offs on the largest manuals, and prints how long each took.
# After `stet build`, run it in an empty folder, with tmp/main's path in PROGRAM and a free PORT.
import os, sys
from concurrent.futures import ThreadPoolExecutor

sys.path.insert(0, os.path.join(os.path.dirname(__file__), "../test"))
from client import call, refusal, serving, timed
from largest import shapes
from manuals import answer, fill, lines

# These can be lined up in the most ways, so they cost most to mark.
shapes["all numbers"] = (lambda i: "Use" + "".join(f" {(i + k * k) % 10}" for k in range(238 + i % 11)), 50, 2000)


# The admin is the first translator.
def add_team(manual_id):
    for i, person in enumerate(sorted(call("people/list"), key=lambda person: person["role"])):
        call("team/add", manual_id=manual_id, person_id=person["id"], language=f"Language {i}")


def sign(manual_id):
    timed("sign_offs/sign", manual_id=manual_id, seen=call("progress/report", manual_id=manual_id)["basis"])


def check_shapes():
    for name, (sentence_at, questions, reach) in shapes.items():
        print(name)
        manual_id, _, thread_id = fill([sentence_at(i) for i in range(2000)], questions)
        add_team(manual_id)
        sign(manual_id)
        answer(manual_id, thread_id)
        mine = timed("progress/report", manual_id=manual_id)["mine"]
        assert (mine["status"], mine["due"]) == ("lapsed", reach)
        left = timed("reader/page", manual_id=manual_id, search="", number=1, only_left=True)
        assert len(left["entries"]) == min(reach, 50)
        detail = timed("threads/detail", manual_id=manual_id, thread_id=thread_id)
        assert [len(it["yet_to_apply"]) for it in detail["appearances"]] == [20] * reach


def check_most_cards():
    print("a million cards for each translator")
    manual_id, *_ = fill([f"Tighten bolt {i}." for i in range(2000)])
    add_team(manual_id)
    for row in timed("board/list", manual_id=manual_id):
        answer(manual_id, row["id"])
    report = timed("progress/report", manual_id=manual_id)
    assert [row["due"] for row in report["team"]] == [1_000_000] * 20
    assert not timed("progress/readiness", manual_id=manual_id)["is_ready"]
    assert len(timed("reader/page", manual_id=manual_id, search="", number=40, only_left=True)["entries"]) == 50
    assert "have 1,000,000 cards" in refusal("sign_offs/sign", manual_id=manual_id, seen=report["basis"])


def check_most_changes():
    print("4 MB of sentences, all reworded")
    manual_id, *_ = fill(["😀" * 500] * 2000, questions=1)
    add_team(manual_id)
    sign(manual_id)
    for line in lines(manual_id):
        call("sentences/reword", manual_id=manual_id, id=line["id"], change={"was": "😀" * 500, "now": "😁" * 500})
    assert len(timed("progress/report", manual_id=manual_id)["changes"]) == 2000
    sign(manual_id)


# The server takes 100,000 saves a day from one person.
def check_most_rechecks():
    print("80,000 confirmations to check again")
    manual_id, *_ = fill([f"Tighten bolt {chr(0x4E00 + i)} before use." for i in range(2000)], questions=40)
    add_team(manual_id)
    for row in call("board/list", manual_id=manual_id):
        answer(manual_id, row["id"])
        cards = [it["place"]["target"] for it in call("threads/detail", manual_id=manual_id, thread_id=row["id"])["appearances"]]
        with ThreadPoolExecutor(4) as pool:
            list(pool.map(lambda card: call("confirmations/confirm", manual_id=manual_id, seen=card), cards))
    sign(manual_id)
    settings = {"title": "Largest", "limit": 10}
    call("manuals/configure", manual_id=manual_id, change={"was": settings, "now": {**settings, "limit": 0}})
    assert len(timed("progress/report", manual_id=manual_id)["rechecks"]) == 40 * 1999
    sign(manual_id)
    assert timed("progress/report", manual_id=manual_id)["rechecks"] == []


with serving():
    for i in range(19):
        call("people/invite", name=f"Translator {i}", email=f"t{i}@example.com", role="translator")
    check_most_cards()
    check_most_changes()
    check_most_rechecks()
    check_shapes()
