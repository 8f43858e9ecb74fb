# Fills the largest manuals, of 2,000 sentences, and reads them back.
from client import call

first_word = {"first": 0, "last": 0}


# Each sentence with its cards, from all 40 pages.
def entries(manual_id):
    pages = (call("reader/page", manual_id=manual_id, search="", number=n) for n in range(1, 41))
    return [entry for page in pages for entry in page["entries"]]


def lines(manual_id):
    return [entry["line"] for entry in entries(manual_id)]


# Asks about sentences throughout. Returns the manual's id, and the last question's line and id.
# The longest sentences don't fit in one paste.
def fill(sentences, questions=500, limit=10, selection=first_word, per_paste=50):
    manual_id = call("manuals/create", settings={"title": "Largest", "limit": limit})
    for start in range(0, 2000, per_paste):
        call("sentences/add", manual_id=manual_id, text="\n".join(sentences[start : start + per_paste]))

    for line in lines(manual_id)[:: 2000 // questions]:
        sentence = {"manual_id": manual_id, "sentence_id": line["id"], "seen": line["text"]}
        thread_id = call("asking/ask", **sentence, selection=selection, text="Why?")
    return manual_id, line, thread_id


def answer(manual_id, thread_id):
    call("threads/answer", manual_id=manual_id, thread_id=thread_id, change={"was": "", "now": "So."})
