#!/usr/bin/env python3
"""Runs the built server on a made-up dictionary, and then on the largest requests that it allows.

Each change is compared with a plain model that's written from the spec. WORDS sets the size.
"""
import itertools
import os
import random
import urllib.parse

from harness import add_dialect, call, copy_dialect, running_server

WORDS = int(os.environ.get("WORDS", 20_000))
VOWELS = "i ɪ ɛ æ ɑ ɔ ʊ u ə aɪ".split()
CONSONANTS = "p t k b d g m n s z ʃ l ɹ w".split()


def listed(path):
    items, after = [], ""
    while after is not None:
        page = call("GET", f"{path}?after={after}")
        items += page["items"]
        after = page.get("next")
    return items


def made_up_variants(rng):
    count = rng.choice([1] + [2] * 19 + [3] * 50 + [4] * 30)
    stressed = rng.randrange(count)
    syllables = [
        f"{rng.choice(CONSONANTS)} {'ˈ' * (at == stressed)}{rng.choice(VOWELS)}" for at in range(count)
    ]
    first = " ".join(syllables + [rng.choice(CONSONANTS)])
    return list(dict.fromkeys([first, first.replace(rng.choice("ɑɔɛ"), rng.choice("ɑɔə"))]))


def alike(dictionary):
    groups = {}
    for word, variants in dictionary.items():
        for variant in variants:
            groups.setdefault(variant, []).append(word)
    return {pair for group in groups.values() for pair in itertools.combinations(group, 2)}


def check_change(path, dictionary, change, rewrite):
    """Previews and applies the change, and returns the dictionary as it then is."""
    after = {word: list(dict.fromkeys(filter(None, map(rewrite, said)))) for word, said in dictionary.items()}
    pairs, fingerprints, cursor = [], set(), ""
    while cursor is not None:
        page = call("POST", f"{path}/previews?limit=10000&after={cursor}", {"change": change})
        pairs += [(pair["first"]["spelling"], pair["second"]["spelling"]) for pair in page["pairs"]]
        fingerprints.add(page["fingerprint"])
        cursor = page.get("next")
    assert sorted(pairs) == sorted(alike(after) - alike(dictionary))
    assert len(fingerprints) == 1

    guards = {"revision": page["revision"], "fingerprint": page["fingerprint"]}
    applied = call("POST", f"{path}/changes", {"change": change, **guards})
    assert applied["counts"] == page["counts"]
    assert applied["counts"]["rewritten_words"] == sum(after[w] != dictionary[w] for w in after)
    assert {word["spelling"]: word["pronunciations"] for word in listed(f"{path}/words")} == after
    if len(dictionary) > 10:
        print(f"{change['type']}: {len(pairs)} pairs, {applied['counts']}", flush=True)
    return after


def flap(variant):
    padded = ["#", *variant.split(), "#"]
    return " ".join(
        "d" if sound == "t" and left.lstrip("ˈ") in VOWELS and right in VOWELS else sound
        for left, sound, right in zip(padded, padded[1:], padded[2:])
    )


STRESSES = {"ˈ": "primary", "ˌ": "secondary", "": "unstressed"}  # The strongest is first.


def stretches(rule, variant):
    """Each place where a replace's rule fits, as its start, its end, its result and its stress marks."""
    symbols = [sound.lstrip("ˈˌ") for sound in variant.split()]
    marks = [sound[0] if sound[0] in "ˈˌ" else "" for sound in variant.split()]

    def is_beside(wanted, at):
        if not 0 <= at < len(symbols):
            return "#" in wanted.get("sounds", []) or not wanted
        has_stress = "stress" not in wanted or STRESSES[marks[at]] in wanted["stress"]
        return has_stress and symbols[at] in wanted.get("sounds", symbols)

    for start in range(len(symbols)):
        end = start + len(rule["from"])
        if symbols[start:end] != rule["from"]:
            continue
        mark = next(mark for mark in STRESSES if mark in marks[start:end])
        has_stress = STRESSES[mark] in rule.get("stress", STRESSES.values())
        if has_stress and is_beside(rule.get("left", {}), start - 1) and is_beside(rule.get("right", {}), end):
            result = tuple(mark * (at == rule.get("stress_at", 0)) + s for at, s in enumerate(rule["into"]))
            yield start, end, result, "".join(marks[start:end])


def replaced(rules, variant):
    """Returns what the rules make of the variant, and the reason if it's unclear."""
    found = sorted({stretch for rule in rules for stretch in stretches(rule, variant)})
    if any(one[1] > other[0] for one, other in itertools.combinations(found, 2)):
        return variant, "overlap"
    if any(len(marks) > 1 or (marks and not result) for _, _, result, marks in found):
        return variant, "stress"
    sounds = variant.split()
    for start, end, result, _ in reversed(found):
        sounds[start:end] = result
    return (variant, "too_long") if len(sounds) > 100 else (" ".join(sounds), None)


def check_replace(path, dictionary, rules):
    """Previews the rules, and applies them if no word is in the way. Returns the unclear words' reasons."""
    change, unclear = {"type": "replace", "rules": rules}, []
    for word, said in dictionary.items():
        unclear += [(word, variant, reason) for variant in said if (reason := replaced(rules, variant)[1])][:1]
    page = call("POST", f"{path}/previews", {"change": change})
    assert [(word["spelling"], word["pronunciation"], word["reason"]) for word in page["unclear"]] == unclear
    assert page["words_per_rule"] == [
        sum(any(any(stretches(rule, variant)) for variant in said) for said in dictionary.values()) for rule in rules
    ]
    if unclear or page["stranded"]:
        call("POST", f"{path}/changes", {"change": change}, 409)
    else:
        dictionary |= check_change(path, dictionary, change, lambda variant: replaced(rules, variant)[0])
    return {reason for _, _, reason in unclear}


def check_drawn_replaces():
    """With three sounds and every stress, rules often fit, overlap and meet a stress mark."""
    rng, sounds, reasons = random.Random(3), ["a", "b", "c"], set()
    some = lambda items: rng.sample(items, rng.randint(1, len(items)))
    maybe = lambda **members: {name: value for name, value in members.items() if rng.random() < 0.3}
    stress = lambda: some(list(STRESSES.values()))
    beside = lambda: maybe(sounds=some(sounds + ["#"]), stress=stress())
    said = lambda size: " ".join(rng.choice(["", "", "", "ˈ", "ˌ"]) + rng.choice(sounds) for _ in range(size))

    def rule():
        into = rng.choices(sounds, k=rng.randint(0, 4))
        place = maybe(stress_at=rng.randrange(len(into))) if into else {}
        conditions = maybe(left=beside(), right=beside(), stress=stress())
        return {"from": rng.choices(sounds, k=rng.choice([1, 1, 2, 2, 3, 4])), "into": into, **place, **conditions}

    for n in range(200):
        sizes = lambda: rng.choices([1, 2, 3, 5, 8, 90], [9, 9, 9, 9, 9, 1], k=2)
        dictionary = {f"{word}": list(dict.fromkeys(map(said, sizes()))) for word in range(8)}
        path = add_dialect(f"Drawn {n}", sounds, dictionary)
        reasons |= check_replace(path, dictionary, [rule() for _ in range(rng.randint(1, 3))])
    assert reasons == {"overlap", "stress", "too_long"}


def check_dictionary():
    rng = random.Random(1)
    dictionary = {f"word {n}": made_up_variants(rng) for n in range(WORDS)}
    original = add_dialect("Boston", VOWELS + CONSONANTS, dictionary)
    for word in listed(f"{original}/words")[:: WORDS // 200]:
        recording = {"word_id": word["id"], "pronunciation": word["pronunciations"][0]}
        call("POST", f"{original}/recordings", {**recording, "location": word["spelling"]}, 201)

    path = copy_dialect(original, "Denver")
    merge = {"type": "merge", "sounds": ["ɑ", "ɔ"], "into": "ɒ"}
    merged = check_change(path, dictionary, merge, lambda v: v.replace("ɑ", "ɒ").replace("ɔ", "ɒ"))
    for recording in listed(f"{path}/recordings"):
        assert recording["pronunciation"] == merged[recording["location"]][0]
        assert recording["needs_check"] == ("ɒ" in recording["pronunciation"])

    VOWELS[:] = [vowel for vowel in VOWELS if vowel not in "ɑɔ"] + ["ɒ"]
    rule = {"into": "d", "left": {"sounds": VOWELS}, "right": {"sounds": VOWELS, "stress": ["unstressed"]}}
    flapped = check_change(path, merged, {"type": "split", "sound": "t", "rules": [rule]}, flap)

    rules = [
        {"from": ["ɹ"], "into": [], "left": {"sounds": VOWELS}, "right": {"sounds": ["#"]}},
        {"from": ["w", "u"], "into": ["uː"]},
        {"from": ["u"], "into": ["j", "u"], "stress_at": 1, "left": {"sounds": ["t", "n"]}},
    ]
    assert check_replace(path, flapped, rules + [{"from": ["u"], "into": []}]) == {"overlap", "stress"}
    assert not check_replace(path, flapped, rules)


def check_largest_requests():
    """A full inventory of the longest symbols, and words with the most and longest variants."""
    rng = random.Random(2)
    sounds = [f"{n:ʃ>16}" for n in range(1000)]
    said = lambda: " ".join([sounds[0]] + rng.choices(sounds, k=99))
    dictionary = {f"{n:𝔴>200}": [said() for _ in range(20)] for n in range(60)}
    path = add_dialect("Largest", sounds, dictionary, per_import=60)
    rules = [{"into": f"new{n}", "right": {"sounds": sounds[10 * n : 10 * n + 10]}} for n in range(100)]
    becomes = {sound: rule["into"] for rule in rules for sound in rule["right"]["sounds"]}

    def split(variant):
        old = variant.split()
        return " ".join(
            becomes.get(right, sound) if sound == sounds[0] else sound
            for sound, right in zip(old, old[1:] + ["#"])
        )

    check_change(path, dictionary, {"type": "split", "sound": sounds[0], "rules": rules}, split)

    # Each of the most and longest rules fits all along each variant.
    body = lambda n: [sounds[n + 1]] + [sounds[0]] * 3
    dictionary = {f"{word}": [" ".join(body(n) * 25) for n in range(20)] for word in range(60)}
    path = add_dialect("Largest replace", sounds, dictionary)
    rules = [{"from": body(n % 20), "into": body(n % 20)[::-1]} for n in range(100)]
    check_change(path, dictionary, {"type": "replace", "rules": rules}, lambda v: " ".join(v.split()[::-1]))


def check_largest_values():
    """Each route that takes or lists a value copes with the largest, however JSON spells it."""
    send = lambda path, body, status=200: call("POST", path, body, status, escaped=True)
    sounds = ["𝔴" * 15 + chr(0x20000 + n) for n in range(1000)]  # Each character has four bytes.
    full = send("/dialects", {"name": "𝔴" * 100, "sounds": sounds}, 201)
    assert send(f"/dialects/{full['id']}/sounds", {"sounds": sounds})["sounds"] == sounds

    path = add_dialect("Longest", sounds[:20], {})
    variants = [" ".join(["ˈ" + sound] * 100) for sound in sounds[:20]]
    word = send(f"{path}/words", {"spelling": "𝔴" * 200, "pronunciations": variants}, 201)
    of_word, last = f"{path}/words/{word['id']}/pronunciations", {"pronunciation": variants[-1]}
    call("DELETE", f"{of_word}?{urllib.parse.urlencode(last)}")
    assert send(of_word, last) == {**word, "version": 3}

    recording = send(f"{path}/recordings", {"word_id": word["id"], "location": "\1" * 2000, **last}, 201)
    assert send(f"{path}/recordings/{recording['id']}/check", {**last, "version": 3}) == recording

    typo = send(f"{path}/words", {"spelling": "typo", "pronunciations": variants[::-1]}, 201)
    correct = lambda word, **body: call("PUT", f"{path}/words/{word['id']}/spelling", body, escaped=True)
    assert correct(typo, spelling="𝔵" * 200) == {**typo, "spelling": "𝔵" * 200}
    assert correct(word, spelling="𝔵" * 200, join=True) == {**typo, "spelling": "𝔵" * 200, "version": 4}
    assert listed(f"{path}/recordings") == [{**recording, "word_id": typo["id"]}]

    page = {f"{n:𝔴>200}": variants for n in range(1000)}
    path = add_dialect("A full page", sounds[:20], page, per_import=30)
    assert {word["spelling"]: word["pronunciations"] for word in listed(f"{path}/words")} == page


def check_crowd():
    """A merge that makes 25 million pairs still gives its first page, and can be applied by its fingerprint."""
    path = add_dialect("Crowd", ["a", "b"], {f"{n}": ["ab"[n % 2]] for n in range(10_000)})
    change = {"type": "merge", "sounds": ["a", "b"], "into": "a"}
    page = call("POST", f"{path}/previews?limit=10000", {"change": change})
    assert len(page["pairs"]) == 10_000 and "next" in page
    call("POST", f"{path}/changes", {"change": change, "fingerprint": page["fingerprint"]})


def check_crowd_that_is_already_alike():
    """A fingerprint doesn't compare each two of 60,000 words that already share a variant."""
    dictionary = {f"early {n}": ["ab"[n % 2] + " x"] for n in range(200)}
    dictionary |= {f"{n}": ["ab"[n % 2], "x", " ".join(str(n))] for n in range(60_000)}
    path = add_dialect("Alike", list("abx0123456789"), dictionary)
    change = {"type": "merge", "sounds": ["a", "b"], "into": "a"}
    page = call("POST", f"{path}/previews", {"change": change})
    call("POST", f"{path}/changes", {"change": change, "fingerprint": page["fingerprint"]})


with running_server():
    check_dictionary()
    check_drawn_replaces()
    check_largest_requests()
    check_largest_values()
    check_crowd()
    check_crowd_that_is_already_alike()
