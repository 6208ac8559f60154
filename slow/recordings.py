#!/usr/bin/env python3
"""Previews, copies and changes a dialect of 1,000 words, each recorded by 400 speakers. Then
joins words that have 20,000 recordings each.

It takes a minute or two, and needs psql. After `stet build`, run it on a database of its own:

    DATA=$(mktemp -d) kit/bin/with-database slow/recordings.py
"""
import json
import os
import subprocess
import time
import urllib.error
import urllib.request

WORDS, SPEAKERS, TAKES = 1000, 400, 20_000
PORT = os.environ.get("PORT", "8089")
TOKEN = "a token for this script alone"


def call(path, body=None, method=None):
    sent = None if body is None else json.dumps(body).encode()
    headers = {"authorization": f"Bearer {TOKEN}", "content-type": "application/json"}
    request = urllib.request.Request(f"http://127.0.0.1:{PORT}{path}", sent, headers, method=method)
    try:
        return json.load(urllib.request.urlopen(request, timeout=600))
    except urllib.error.HTTPError as refusal:
        raise AssertionError((path, refusal.status, refusal.read())) from None


def wait_until_up():
    for _ in range(600):
        try:
            return call("/dialects")
        except OSError:
            time.sleep(0.1)
    raise TimeoutError("the server didn't start")


def check_corpus():
    dialect = call("/dialects", {"name": "Boston", "sounds": ["ɑ", "ɔ"]})["id"]
    words = [{"spelling": f"w{n}", "pronunciations": ["ɔ"]} for n in range(WORDS)]
    call(f"/dialects/{dialect}/imports", {"words": words})

    # No route adds many recordings at once. Each has the longest location that's allowed.
    recordings = f"""
        insert into recording (dialect_id, word_id, location, pronunciation)
        select dialect_id, id, rpad(speaker || '/' || id, 2000, '.'), 'ɔ'
        from generate_series(1, {SPEAKERS}) speaker, word where dialect_id = {dialect}"""
    subprocess.run(["psql", "-qc", recordings, os.environ["DATABASE_URL"]], check=True)

    merge = {"change": {"type": "merge", "sounds": ["ɑ", "ɔ"], "into": "ɑ"}}
    counts = call(f"/dialects/{dialect}/previews", merge)["counts"]
    assert (counts["rewritten_words"], counts["marked_recordings"]) == (WORDS, WORDS * SPEAKERS)

    copy = call(f"/dialects/{dialect}/copies", {"name": "Denver"})["id"]
    assert call(f"/dialects/{copy}/changes", merge)["counts"] == counts
    assert call(f"/dialects/{copy}/recordings?needs_check=false")["items"] == []


def check_join():
    dialect = call("/dialects", {"name": "Leeds", "sounds": ["ɑ", "ɔ"]})["id"]
    add = lambda spelling, said: call(f"/dialects/{dialect}/words", {"spelling": spelling, "pronunciations": [said]})
    typo, right = add("aew", "ɑ")["id"], add("awe", "ɔ")["id"]
    psql = lambda statement: subprocess.check_output(["psql", "-qAtc", statement, os.environ["DATABASE_URL"]])
    psql(f"""
        insert into recording (dialect_id, word_id, location, pronunciation)
        select dialect_id, id, rpad(take || '/' || id, 2000, '.'), pronunciations[1]
        from generate_series(1, {TAKES}) take, word where dialect_id = {dialect}""")

    started = time.monotonic()
    call(f"/dialects/{dialect}/words/{typo}/spelling", {"spelling": "awe", "join": True}, "PUT")
    print(f"{time.monotonic() - started:.1f} s: a join")
    assert int(psql(f"select count(*) from recording where word_id = {right} and not needs_check")) == 2 * TAKES


program = os.environ.get("PROGRAM", "tmp/main")
server = subprocess.Popen([program], env={**os.environ, "ADMIN_TOKEN": TOKEN, "PORT": PORT})
try:
    wait_until_up()
    check_corpus()
    check_join()
    print("passed")
finally:
    server.terminate()
    server.wait()
