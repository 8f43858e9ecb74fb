#!/usr/bin/env python3
# Fills the built server with the largest manuals, of 2,000 sentences and 500 questions. Then checks
# where those show, and prints how long each query took. The server gives up on one after 30 seconds.
from client import call, refusal, serving, timed
from manuals import answer, fill, first_word


# Each four sentences begin with their own symbol, and differ only in a number.
def sentence(i):
    return (f"{chr(0x2500 + i // 4)} -.{i % 4} " + "Keep valve ① ≤ 40 °C and the gap < .5 mm. " * 12)[:499] + "!"


def check_symbols():
    manual_id, line, thread_id = fill([sentence(i) for i in range(2000)])
    place = {"manual_id": manual_id, "sentence_id": line["id"]}
    assert "room for 0 more" in refusal("sentences/add", manual_id=manual_id, text="One more.")
    assert "has 500 questions" in refusal("asking/ask", **place, seen=line["text"], selection=first_word, text="Why?")
    assert timed("asking/words_in", **place)[1:6] == ["-.0", "Keep", "valve", "①", "≤"]
    assert timed("asking/preview", **place, selection=first_word)["total"] == 3
    assert len(timed("threads/detail", manual_id=manual_id, thread_id=thread_id)["appearances"]) == 4
    assert [row["sentences"] for row in timed("board/list", manual_id=manual_id)] == [4] * 500
    page = timed("reader/page", manual_id=manual_id, search="", number=40)
    assert [len(entry["notes"]) for entry in page["entries"]] == [1] * 50

    # This is about as long as a request can be, and costs little more than a short search.
    assert timed("reader/page", within=5, manual_id=manual_id, search="é" * 300_000, number=1)["entries"] == []


# Every sentence begins with the same long warning, and so has each question's phrase.
def check_shared_opening():
    warning = "Do not use it if the lid or the cord is wet or hot. " * 7
    manual_id, *_ = fill([warning + " ".join([chr(0x2500 + i // 4)] * 11) for i in range(2000)])
    assert [row["sentences"] for row in timed("board/list", manual_id=manual_id)] == [4] * 500


# The costliest sentences have 500 words, and all have the phrase. Each four have 11 or more words of
# their own, which puts them just past the limit from the rest, wherever those words are.
han = "".join(chr(0x4E00 + i) for i in range(500))
shapes = {
    "nothing in common": (lambda i: "按" + chr(0x2500 + i // 4) * 499, 500, 4),
    "scattered": (lambda i: "".join(han[at : at + 44] + chr(0x2500 + i // 4) for at in range(0, 484, 44)), 500, 4),
    "round a run": (lambda i: "按" + chr(0x2500 + i // 4) * 6 + "=" * 488 + chr(0x2500 + i // 4) * 5, 500, 4),
    # A page has a card for each thread on each sentence, so this has fewer questions.
    "all twins": (lambda i: han[: 1 + i % 499] + chr(0x2500 + i // 4) + han[1 + i % 499 : 499], 50, 2000),
    "all units": (lambda i: "Use" + (" 5 MW" if i % 2 else " 5 mW") * 99, 50, 2000),
}


def check_shapes():
    for name, (sentence_at, questions, reach) in shapes.items():
        print(name)
        manual_id, line, thread_id = fill([sentence_at(i) for i in range(2000)], questions)
        place = {"manual_id": manual_id, "sentence_id": line["id"]}
        assert timed("asking/preview", within=10, **place, selection=first_word)["total"] == reach - 1
        detail = timed("threads/detail", within=10, manual_id=manual_id, thread_id=thread_id)
        assert len(detail["appearances"]) == reach
        page = timed("reader/page", within=10, manual_id=manual_id, search="", number=40)
        assert [len(entry["notes"]) for entry in page["entries"]] == [questions * reach // 2000] * 50
        assert [row["sentences"] for row in timed("board/list", manual_id=manual_id)] == [reach] * questions


# One thread is applied everywhere, taken off every sentence but its own, and put back on the last.
def check_taking_off():
    print("taking off")
    manual_id, _, thread_id = fill([shapes["all twins"][0](i) for i in range(2000)], questions=1)
    thread = {"manual_id": manual_id, "thread_id": thread_id}
    call("team/add", manual_id=manual_id, person_id=call("people/list")[0]["id"], language="German")
    answer(manual_id, thread_id)
    appearances = call("threads/detail", **thread)["appearances"]
    for it in appearances:
        call("confirmations/confirm", manual_id=manual_id, seen=it["place"]["target"])
    lines = [it["line"] for it in appearances]
    *spots, last = [{"thread_id": thread_id, "sentence_id": line["id"], "revision": 1} for line in lines[1:]]
    for spot in spots:
        call("taking_off/take_off", manual_id=manual_id, seen=spot)
    timed("taking_off/take_off", within=2, manual_id=manual_id, seen=last)
    assert timed("threads/detail", within=10, **thread)["taken_off"] == lines[1:]
    report = timed("progress/report", within=10, manual_id=manual_id)
    assert [it["line"] for it in report["rechecks"]] == lines[1:]
    timed("sign_offs/sign", within=10, manual_id=manual_id, seen=report["basis"])
    assert call("progress/readiness", manual_id=manual_id)["is_ready"]
    timed("taking_off/put_back", within=2, manual_id=manual_id, seen=last)
    assert [row["sentences"] for row in timed("board/list", manual_id=manual_id)] == [2]
    timed("sentences/delete", within=2, manual_id=manual_id, seen={"id": lines[0]["id"], "revision": 1})


if __name__ == "__main__":
    with serving():
        check_symbols()
        check_shared_opening()
        check_shapes()
        check_taking_off()
