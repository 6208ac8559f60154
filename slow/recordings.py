#!/usr/bin/env python3
"""Previews, copies and changes a dialect of 1,000 words, each recorded by 400 speakers. Then
joins words that have 20,000 recordings each.

It takes a minute or two, and needs psql. After `stet build`, run it on a database of its own:

    DATA=$(mktemp -d) kit/bin/with-database slow/recordings.py
"""
import os
import subprocess
import sys
import time

sys.path.insert(0, os.path.join(os.path.dirname(__file__), "..", "test"))
from harness import add_dialect, call, copy_dialect, running_server

WORDS, SPEAKERS, TAKES = 1000, 400, 20_000


def psql(statement):
    return subprocess.check_output(["psql", "-qAtc", statement, os.environ["DATABASE_URL"]])


def record_each_word(path, times):
    """No route adds many recordings at once. Each has the longest location that's allowed."""
    psql(f"""
        insert into recording (dialect_id, word_id, location, pronunciation)
        select dialect_id, id, rpad(take || '/' || id, 2000, '.'), pronunciations[1]
        from generate_series(1, {times}) take, word where dialect_id = {call("GET", path)["id"]}""")


def check_corpus():
    path = add_dialect("Boston", ["ɑ", "ɔ"], {f"w{n}": ["ɔ"] for n in range(WORDS)})
    record_each_word(path, SPEAKERS)

    merge = {"change": {"type": "merge", "sounds": ["ɑ", "ɔ"], "into": "ɑ"}}
    counts = call("POST", f"{path}/previews", merge)["counts"]
    assert (counts["rewritten_words"], counts["marked_recordings"]) == (WORDS, WORDS * SPEAKERS)

    copy = copy_dialect(path, "Denver")
    assert call("POST", f"{copy}/changes", merge)["counts"] == counts
    assert call("GET", f"{copy}/recordings?needs_check=false")["items"] == []


def check_join():
    path = add_dialect("Leeds", ["ɑ", "ɔ"], {"aew": ["ɑ"], "awe": ["ɔ"]})
    typo, right = (word["id"] for word in call("GET", f"{path}/words")["items"])
    record_each_word(path, TAKES)

    started = time.monotonic()
    call("PUT", f"{path}/words/{typo}/spelling", {"spelling": "awe", "join": True})
    print(f"{time.monotonic() - started:.1f} s: a join")
    assert int(psql(f"select count(*) from recording where word_id = {right} and not needs_check")) == 2 * TAKES


with running_server():
    check_corpus()
    check_join()
    print("passed")
