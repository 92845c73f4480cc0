#!/usr/bin/env python3
"""Runs the built program, $PROGRAM, on a period with more contexts than 16 bits can number.

It's a folder that's large enough to be read in several volumes. The report is checked against it.
"""
import collections
import json
import os
import random
import subprocess

from plain import check_neighbors, profile_of

RANKED = [f"w{number}" for number in range(40)]
OTHERS = [f"context{number}é" for number in range(80_000)]
FILES, NEIGHBORS = 8, 5


def plain_profiles(sentences):
    """A sentence is a ranked word and four others, so all of those are in its window."""
    counts = collections.Counter(word for sentence in sentences for word in sentence)
    near = {word: collections.Counter() for word in RANKED}
    for word, *others in sentences:
        near[word].update(others)

    total = counts.total()
    return counts, {word: profile_of(seen, counts, total) for word, seen in near.items()}


def run(cores):
    options = ["--json", "--min-count", "1", "--top", "40", "--neighbors", str(NEIGHBORS)]
    command = [os.environ["PROGRAM"], "earlier", "later", *options]
    return subprocess.check_output(command, env={**os.environ, "STET_CORES": str(cores)})


def main():
    rng = random.Random(1)
    sentences = [[rng.choice(RANKED)] + rng.choices(OTHERS, k=4) for _ in range(80_000)]
    os.mkdir("earlier")
    texts = {"later": " ".join(RANKED).encode()}
    for number in range(FILES):
        lines = (f"“{' '.join(words).capitalize()}!”\n" for words in sentences[number::FILES])
        texts[f"earlier/{number}"] = "".join(lines).encode()
    for name, text in texts.items():
        with open(name, "wb") as file:
            file.write(text)

    output = run(cores=4)
    assert output == run(cores=1), "the report depends on the number of cores"

    counts, profiles = plain_profiles(sentences)
    assert len(counts) > 75_000
    entries = json.loads(output)["entries"]
    assert sorted(entry["word"] for entry in entries) == sorted(RANKED)
    for entry in entries:
        word, usage = entry["word"], entry["usage"]["earlier"]
        assert usage["count"] == counts[word], entry
        check_neighbors(word, usage["neighbors"], profiles, NEIGHBORS)

        assert len(usage["examples"]) == 2
        for example in usage["examples"]:
            text, offset = texts[example["file"]], example["offset"]
            assert text.startswith(example["text"].encode() + b"\n", offset), example
            assert text.count(b"\n", 0, offset) + 1 == example["line"], example
            assert example["text"].startswith(f"“{word.capitalize()} "), example


main()
