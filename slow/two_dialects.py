#!/usr/bin/env python3
"""Writes to a small dialect every 0.2 s, while a large one is imported, copied and changed. Each
of those writes has to succeed within half a second. WORDS sets the large one's size.

It takes about a minute, on a machine that's otherwise idle. After `stet build`, run it on a database
of its own:

    DATA=$(mktemp -d) kit/bin/with-database slow/two_dialects.py
"""
import concurrent.futures
import itertools
import json
import os
import random
import subprocess
import time
import urllib.error
import urllib.request

WORDS = int(os.environ.get("WORDS", 200_000))
PORT = os.environ.get("PORT", "8089")
TOKEN = "a token for this script alone"
VOWELS = "i ɪ ɛ æ ɑ ɔ ʊ u ə aɪ".split()
CONSONANTS = "p t k b d g m n ŋ f v θ ð s z ʃ ʒ h l ɹ w j".split()
rng, numbers = random.Random(1), itertools.count()


def call(path, body=None):
    sent = None if body is None else json.dumps(body).encode()
    headers = {"authorization": f"Bearer {TOKEN}", "content-type": "application/json"}
    request = urllib.request.Request(f"http://127.0.0.1:{PORT}{path}", sent, headers)
    try:
        return json.load(urllib.request.urlopen(request, timeout=600))
    except urllib.error.HTTPError as refusal:
        raise AssertionError((path, refusal.status, refusal.read())) from None


def wait_until_up():
    for _ in range(600):
        try:
            return call("/dialects")
        except OSError:
            time.sleep(0.1)
    raise TimeoutError("the server didn't start")


def new_word():
    said = " ".join(rng.choice(VOWELS if at % 2 else CONSONANTS) for at in range(7))
    return {"spelling": f"w{next(numbers)}", "pronunciations": [said]}


def new_words(count):
    return {"words": [new_word() for _ in range(count)]}


def add_dialect(name):
    return f"/dialects/{call('/dialects', {'name': name, 'sounds': VOWELS + CONSONANTS})['id']}"


def longest_wait(small, name, work):
    """Adds one word to the small dialect, or 50, by turns, for as long as the work takes."""
    with concurrent.futures.ThreadPoolExecutor() as pool:
        working, started, waits = pool.submit(work), time.monotonic(), []
        while not working.done():
            route, body = ("imports", new_words(50)) if len(waits) % 2 else ("words", new_word())
            sent = time.monotonic()
            call(f"{small}/{route}", body)
            waits.append(time.monotonic() - sent)
            concurrent.futures.wait([working], 0.2)
        working.result()
    print(f"{name} took {time.monotonic() - started:.1f} s, and a write beside it up to {max(waits):.2f} s", flush=True)
    return max(waits)


def check_two_dialects():
    large, small = add_dialect("Boston"), add_dialect("Leeds")
    call(f"{small}/imports", new_words(50))
    merge = lambda kept, lost: {"change": {"type": "merge", "sounds": [kept, lost], "into": kept}}

    def import_all():
        for _ in range(WORDS // 10_000):
            call(f"{large}/imports", new_words(10_000))

    def merge_as_previewed(path):
        seen = call(f"{path}/previews", merge("i", "ɪ"))["fingerprint"]
        call(f"{path}/changes", {**merge("i", "ɪ"), "fingerprint": seen})

    # These words share so many variants that a fingerprint takes seconds to work out.
    dense, variants = add_dialect("York"), lambda: [" ".join(rng.choices("iɪ", k=8)) for _ in range(20)]
    call(f"{dense}/imports", {"words": [{**new_word(), "pronunciations": variants()} for _ in range(1500)]})

    waits = [
        longest_wait(small, "Importing", import_all),
        longest_wait(small, "A copy", lambda: call(f"{large}/copies", {"name": "Denver"})),
        longest_wait(small, "A merge", lambda: call(f"{large}/changes", merge("ɑ", "ɔ"))),
        longest_wait(small, "A merge with its preview", lambda: merge_as_previewed(large)),
        longest_wait(small, "A merge of dense words", lambda: merge_as_previewed(dense)),
    ]
    assert max(waits) < 0.5


# With one core, no write can miss a computation that holds its core.
program = os.environ.get("PROGRAM", "tmp/main")
server = subprocess.Popen([program], env={**os.environ, "ADMIN_TOKEN": TOKEN, "PORT": PORT, "STET_CORES": "1"})
try:
    wait_until_up()
    check_two_dialects()
    print("passed")
finally:
    server.terminate()
    server.wait()
