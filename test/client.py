# Starts the built server for a script, and calls its exports as whoever last signed in.
import contextlib, http.client, json, os, subprocess, time, uuid

port, cookie = int(os.environ["PORT"]), ""


def post(export, arguments):
    connection = http.client.HTTPConnection("127.0.0.1", port, timeout=60)
    headers = {"Content-Type": "application/json", "Cookie": cookie, "Idempotency-Key": str(uuid.uuid4())}
    connection.request("POST", f"/_calls/{export}", json.dumps(arguments), headers)
    response = connection.getresponse()
    body = response.read()
    connection.close()
    return response, body


def refusal(export, **arguments):
    response, body = post(export, arguments)
    assert 400 <= response.status < 500, (export, response.status, body)
    return body.decode()


def call(export, **arguments):
    global cookie
    response, body = post(export, arguments)
    assert response.status < 300, (export, response.status, body)
    cookie = response.getheader("Set-Cookie", cookie).split(";")[0]
    return json.loads(body or "null")


def timed(export, within=None, **arguments):
    start = time.monotonic()
    result = call(export, **arguments)
    seconds = time.monotonic() - start
    print(f"{export}: {seconds:.3f} s")
    assert within is None or seconds < within, (export, seconds)
    return result


def sign_in(name="admin"):
    global cookie
    cookie = ""
    for _ in range(300):
        try:
            return call("account/sign_in", email=f"{name}@example.com", password="a-password")
        except ConnectionRefusedError:
            time.sleep(0.1)
    raise SystemExit("The server didn't start.")


@contextlib.contextmanager
def serving():
    settings = {**os.environ, "ADMIN_EMAIL": "admin@example.com", "ADMIN_PASSWORD": "a-password", "SMTP": "log"}
    with open("server.log", "w") as log, subprocess.Popen([os.environ["PROGRAM"]], env=settings, stderr=log) as server:
        try:
            sign_in()
            yield
        finally:
            server.terminate()
