"""Starts the built server and calls it, for the scripts here and in slow/."""
import contextlib
import http.client
import json
import os
import subprocess
import time

PROGRAM = os.environ.get("PROGRAM", "tmp/main")
PORT = os.environ.get("PORT", "8089")
TOKEN = "a token for these scripts alone"


def call(method, path, body=None, status=200, escaped=False):
    """Sends a request as the admin, checks its status and returns its JSON. It prints a slow one's time."""
    connection = http.client.HTTPConnection("127.0.0.1", int(PORT), timeout=600)
    sent = None if body is None else json.dumps(body, ensure_ascii=escaped).encode()
    headers = {"authorization": f"Bearer {TOKEN}", "content-type": "application/json"}
    started = time.monotonic()
    connection.request(method, path, sent, headers)
    reply = connection.getresponse()
    text = reply.read()
    if (seconds := time.monotonic() - started) > 1:
        print(f"{seconds:.1f} s: {method} {path}", flush=True)
    assert reply.status == status, (method, path, reply.status, text[:300])
    return json.loads(text)


def add_dialect(name, sounds, dictionary, per_import=10_000):
    """Returns the new dialect's path. The dictionary has a list of variants for each spelling."""
    path = f"/dialects/{call('POST', '/dialects', {'name': name, 'sounds': sounds}, 201)['id']}"
    words = [{"spelling": word, "pronunciations": said} for word, said in dictionary.items()]
    for start in range(0, len(words), per_import):
        call("POST", f"{path}/imports", {"words": words[start : start + per_import]}, 201)
    return path


def copy_dialect(path, name):
    return f"/dialects/{call('POST', f'{path}/copies', {'name': name}, 201)['id']}"


def wait_until_up():
    for _ in range(600):
        try:
            return call("GET", "/dialects")
        except OSError:
            time.sleep(0.1)
    raise TimeoutError("the server didn't start")


@contextlib.contextmanager
def running_server(**settings):
    server = subprocess.Popen([PROGRAM], env={**os.environ, "ADMIN_TOKEN": TOKEN, "PORT": PORT, **settings})
    try:
        wait_until_up()
        yield
    finally:
        server.terminate()
        server.wait()
