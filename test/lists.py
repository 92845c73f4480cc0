#!/usr/bin/env python3
"""Runs the built program, $PROGRAM, with long lists of variants and of words to ignore.

Its report has to be the one for a rewritten corpus, to a similarity's last digit. Each period has
several volumes, several bands of contexts, and more words than 16 bits can number.
"""
import collections
import json
import os
import random
import subprocess

SECONDS = 60  # A run takes a few.
FILES, SENTENCES, COMMON, SCARCE, CHAIN = 8, 8000, 300, 80_000, 300_000
IGNORED = set(range(5, COMMON + 2 * SCARCE, 50))


def run(*arguments, cores=4, piped=""):
    options = ["--json", "--min-count", "2", "--neighbors", "2", "--splits", "1", "--top", str(COMMON)]
    return json.loads(subprocess.check_output(
        [os.environ["PROGRAM"], *arguments, *options],
        env={**os.environ, "STET_CORES": str(cores)}, input=piped.encode(), timeout=SECONDS,
    ))


def write(name, text):
    os.makedirs(os.path.dirname(name) or ".", exist_ok=True)
    with open(name, "wb") as file:
        file.write(text.encode())
    return text.encode()


def prose(sentences):
    return "".join(" ".join(words).capitalize() + ".\n" for words in sentences)


def forms_of(number):
    return [f"w{number}", f"vv{number}", f"é{number}"][:1 + number % 3]


def check_against_rewriting():
    rng, texts, counts = random.Random(1), {}, {}
    for era, first in ("earlier", COMMON), ("later", COMMON + SCARCE):
        counts[era] = collections.Counter()
        for file in range(FILES):
            drawn = [
                rng.choices(range(COMMON), k=2) + rng.choices(range(first, first + SCARCE), k=5)
                for _ in range(SENTENCES)
            ]
            varied = [[rng.choice(forms_of(number)) for number in words] for words in drawn]
            plain = [[f"x{rng.getrandbits(64)}" if n in IGNORED else f"w{n}" for n in words] for words in drawn]
            counts[era].update(form for words in varied for form in words)
            texts[f"{era}/{file}"] = write(f"{era}/{file}", prose(varied))
            write(f"plain/{era}/{file}", prose(plain))

    write("variants", "\n".join(" ".join(forms_of(number)) for number in range(COMMON + 2 * SCARCE)))
    stop = " ".join(forms_of(number)[-1] for number in IGNORED)
    arguments = ["earlier", "later", "--variants=variants", "--ignore", "/dev/stdin"]
    report = run(*arguments, piped=stop)
    assert report == run(*arguments, piped=stop, cores=1), "the report depends on the number of cores"
    assert report.pop("ignored") == COMMON - len(report["entries"]) == len(IGNORED & set(range(COMMON)))

    for entry in report["entries"]:
        forms = forms_of(int(entry["word"][1:]))
        for era, usage in entry["usage"].items():
            ordered = sorted(forms, key=lambda form: (-counts[era][form], form))
            assert usage.pop("forms") == [{"form": form, "count": counts[era][form]} for form in ordered]
            assert len(usage["examples"]) == 2
            for example in usage["examples"]:
                assert example["file"].startswith(era)
                assert texts[example["file"]].startswith(example["text"].encode() + b"\n", example["offset"])
                assert set(forms) & set(example["text"].lower().rstrip(".").split()), example
            usage["examples"] = []

    assert report == run("plain/earlier", "plain/later", "--examples", "0")


def check_long_chain():
    """These would run out of stack if chains were followed by recursion, or of time if one by one."""
    write("old", "Cat eats. Owl eats. M0 eats. Key clicks.\n" * 2)
    write("new", f"Cat eats. Owl eats. M{CHAIN} clicks. Key clicks.\n" * 2)
    links = [f"m{number} m{number + 1} m{CHAIN}" for number in range(CHAIN)]
    for lines in links, reversed(links):
        report = run("old", "new", "--variants", "/dev/stdin", "--word", "m7", piped="\r".join(lines))
        [entry] = report["entries"]
        assert entry["word"] == "m0"
        assert entry["usage"]["later"]["forms"] == [{"form": f"m{CHAIN}", "count": 2}]


check_against_rewriting()
check_long_chain()
