#!/usr/bin/env python3
"""Writes to a small dialect every 0.2 s, while a large one is imported, copied and changed. Each
of those writes has to succeed within half a second. WORDS sets the large one's size.

It takes about a minute, on a machine that's otherwise idle. After `stet build`, run it on a database
of its own:

    DATA=$(mktemp -d) kit/bin/with-database slow/two_dialects.py
"""
import concurrent.futures
import itertools
import os
import random
import sys
import time

sys.path.insert(0, os.path.join(os.path.dirname(__file__), "..", "test"))
from harness import add_dialect, call, copy_dialect, running_server

WORDS = int(os.environ.get("WORDS", 200_000))
VOWELS = "i ɪ ɛ æ ɑ ɔ ʊ u ə aɪ".split()
CONSONANTS = "p t k b d g m n ŋ f v θ ð s z ʃ ʒ h l ɹ w j".split()
SOUNDS = VOWELS + CONSONANTS
rng, numbers = random.Random(1), itertools.count()


def new_word():
    said = " ".join(rng.choice(VOWELS if at % 2 else CONSONANTS) for at in range(7))
    return {"spelling": f"w{next(numbers)}", "pronunciations": [said]}


def new_words(count):
    return {"words": [new_word() for _ in range(count)]}


def longest_wait(small, name, work):
    """Adds one word to the small dialect, or 50, by turns, for as long as the work takes."""
    with concurrent.futures.ThreadPoolExecutor() as pool:
        working, started, waits = pool.submit(work), time.monotonic(), []
        while not working.done():
            route, body = ("imports", new_words(50)) if len(waits) % 2 else ("words", new_word())
            sent = time.monotonic()
            call("POST", f"{small}/{route}", body, 201)
            waits.append(time.monotonic() - sent)
            concurrent.futures.wait([working], 0.2)
        working.result()
    print(f"{name} took {time.monotonic() - started:.1f} s, and a write beside it up to {max(waits):.2f} s", flush=True)
    return max(waits)


def check_two_dialects():
    large, small = add_dialect("Boston", SOUNDS, {}), add_dialect("Leeds", SOUNDS, {})
    call("POST", f"{small}/imports", new_words(50), 201)
    merge = lambda kept, lost: {"change": {"type": "merge", "sounds": [kept, lost], "into": kept}}

    def import_all():
        for _ in range(WORDS // 10_000):
            call("POST", f"{large}/imports", new_words(10_000), 201)

    def merge_as_previewed(path):
        seen = call("POST", f"{path}/previews", merge("i", "ɪ"))["fingerprint"]
        call("POST", f"{path}/changes", {**merge("i", "ɪ"), "fingerprint": seen})

    # These words share so many variants that a fingerprint takes seconds to work out.
    dense, variants = add_dialect("York", SOUNDS, {}), lambda: [" ".join(rng.choices("iɪ", k=8)) for _ in range(20)]
    call("POST", f"{dense}/imports", {"words": [{**new_word(), "pronunciations": variants()} for _ in range(1500)]}, 201)

    waits = [
        longest_wait(small, "Importing", import_all),
        longest_wait(small, "A copy", lambda: copy_dialect(large, "Denver")),
        longest_wait(small, "A merge", lambda: call("POST", f"{large}/changes", merge("ɑ", "ɔ"))),
        longest_wait(small, "A merge with its preview", lambda: merge_as_previewed(large)),
        longest_wait(small, "A merge of dense words", lambda: merge_as_previewed(dense)),
    ]
    assert max(waits) < 0.5


# With one core, no write can miss a computation that holds its core.
with running_server(STET_CORES="1"):
    check_two_dialects()
    print("passed")
