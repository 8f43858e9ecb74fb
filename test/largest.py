#!/usr/bin/env python3
# Fills the built server with the largest manual, 2,000 sentences of 500 characters that are thick
# with symbols, and 500 questions. Then checks where they show, and prints how long each query took.
import http.client, json, os, subprocess, time, uuid

port, cookie = int(os.environ["PORT"]), ""


def post(export, arguments):
    connection = http.client.HTTPConnection("127.0.0.1", port, timeout=60)
    headers = {"Content-Type": "application/json", "Cookie": cookie, "Idempotency-Key": str(uuid.uuid4())}
    connection.request("POST", f"/_calls/{export}", json.dumps(arguments), headers)
    response = connection.getresponse()
    body = response.read()
    connection.close()
    return response, body


def refusal(export, **arguments):
    response, body = post(export, arguments)
    assert 400 <= response.status < 500, (export, response.status, body)
    return body.decode()


def call(export, **arguments):
    global cookie
    response, body = post(export, arguments)
    assert response.status < 300, (export, response.status, body)
    cookie = response.getheader("Set-Cookie", cookie).split(";")[0]
    return json.loads(body or "null")


def timed(export, **arguments):
    start = time.monotonic()
    result = call(export, **arguments)
    print(f"{export}: {time.monotonic() - start:.3f} s")
    return result


def sign_in():
    for _ in range(300):
        try:
            return call("account/sign_in", email="admin@example.com", password="a-password")
        except ConnectionRefusedError:
            time.sleep(0.1)
    raise SystemExit("The server didn't start.")


# Each four sentences begin with their own symbol, and differ only in a number.
def sentence(i):
    return (f"{chr(0x2500 + i // 4)} -.{i % 4} " + "Keep valve ① ≤ 40 °C and the gap < .5 mm. " * 12)[:499] + "!"


def check():
    manual_id = call("manuals/create", settings={"title": "Largest", "limit": 10})
    for start in range(0, 2000, 50):
        call("sentences/add", manual_id=manual_id, text="\n".join(map(sentence, range(start, start + 50))))

    pages = [call("reader/page", manual_id=manual_id, search="", number=n) for n in range(1, 41)]
    lines = [entry["line"] for page in pages for entry in page["entries"]]
    selection = {"first": 0, "last": 0}
    for line in lines[::4]:
        place = {"manual_id": manual_id, "sentence_id": line["id"]}
        thread_id = call("asking/ask", **place, seen=line["text"], selection=selection, text="Why?")

    assert "room for 0 more" in refusal("sentences/add", manual_id=manual_id, text="One more.")
    assert "has 500 questions" in refusal("asking/ask", **place, seen=line["text"], selection=selection, text="Why?")
    assert timed("asking/words_in", **place)[1:6] == ["-.0", "Keep", "valve", "①", "≤"]
    assert timed("asking/preview", **place, selection=selection)["total"] == 3
    assert len(timed("threads/detail", manual_id=manual_id, thread_id=thread_id)["appearances"]) == 4
    assert [row["sentences"] for row in timed("board/list", manual_id=manual_id)] == [4] * 500
    page = timed("reader/page", manual_id=manual_id, search="", number=40)
    assert [len(entry["notes"]) for entry in page["entries"]] == [1] * 50


settings = {**os.environ, "ADMIN_EMAIL": "admin@example.com", "ADMIN_PASSWORD": "a-password"}
with open("server.log", "w") as log, subprocess.Popen([os.environ["PROGRAM"]], env=settings, stderr=log) as server:
    try:
        sign_in()
        check()
    finally:
        server.terminate()
