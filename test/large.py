#!/usr/bin/env python3
"""Runs the built program, $PROGRAM, on a made-up corpus in which ten words change topic.

The report is checked against the files. Give a number of words per period to try another size.
"""
import collections
import itertools
import json
import os
import random
import subprocess
import sys

from plain import check_neighbors, profile_of

SIZE = int(sys.argv[1]) if len(sys.argv) > 1 else 1_000_000
WORDS = [f"w{rank}" for rank in range(60_000)]
TOPICS = 20
MOVE = 7  # how many topics along a mover goes
MOVERS = set(WORDS[200:300:10])
MIN_COUNT, WINDOW, NEIGHBORS = 100, 4, 25


def make_sentences(has_moved, rng):
    """Frequencies follow Zipf's law. The 50 commonest words are in every topic."""
    topics = [[] for _ in range(TOPICS)]
    for rank, word in enumerate(WORDS):
        if rank < 50:
            for topic in topics:
                topic.append((word, 1 / (rank + 1)))
        else:
            step = MOVE if has_moved and word in MOVERS else 0
            topics[(rank + step) % TOPICS].append((word, TOPICS / (rank + 1)))

    pools = [([w for w, _ in t], list(itertools.accumulate(p for _, p in t))) for t in topics]
    sentences = []
    for _ in range(SIZE // 15):
        words, weights = rng.choice(pools)
        sentences.append(rng.choices(words, cum_weights=weights, k=rng.randint(5, 25)))
    return sentences


def plain_profiles(sentences, counts, ranked):
    total = sum(count for count in counts.values() if count >= MIN_COUNT)
    near = {word: collections.Counter() for word in ranked}
    for sentence in sentences:
        for at, word in enumerate(sentence):
            if word in near:
                near[word].update(sentence[max(at - WINDOW, 0):at] + sentence[at + 1:at + 1 + WINDOW])

    profiles = {}
    for word, seen in near.items():
        seen = {other: n for other, n in seen.items() if counts[other] >= MIN_COUNT}
        profiles[word] = profile_of(seen, counts, total)
    return profiles


def run(cores):
    command = [os.environ["PROGRAM"], "earlier", "later", "--json", "--top", str(len(WORDS))]
    return subprocess.check_output(command, env={**os.environ, "STET_CORES": str(cores)})


def main():
    rng = random.Random(1)
    periods = {"earlier": make_sentences(False, rng), "later": make_sentences(True, rng)}
    texts, counts = {}, {}
    for era, sentences in periods.items():
        texts[era] = "".join(" ".join(words).capitalize() + ".\n" for words in sentences)
        counts[era] = collections.Counter(itertools.chain.from_iterable(sentences))
        with open(era, "w") as file:
            file.write(texts[era])

    output = run(cores=4)
    assert output == run(cores=1), "the report depends on the number of cores"

    for era, text in texts.items():
        with open(era, "w", newline="\r") as file:
            file.write(text)
    assert output == run(cores=4), "the report depends on the kind of line break"

    entries = json.loads(output)["entries"]
    ranked = [word for word in WORDS if min(counts[era][word] for era in periods) >= MIN_COUNT]
    assert sorted(entry["word"] for entry in entries) == sorted(ranked)

    leads = [entry["word"] for entry in entries if not entry["within_noise"]]
    print(f"{len(ranked)} words ranked, {len(leads)} beyond noise")
    assert set(leads[:len(MOVERS)]) == MOVERS, leads

    # In the topics that no word left or joined, all change is chance. It should be the largest of
    # eleven measurements, itself and ten between halves, at most one time in eleven.
    disturbed = {(int(word[1:]) + step) % TOPICS for word in MOVERS for step in (0, MOVE)}
    steady = {word for word in ranked if int(word[1:]) % TOPICS not in disturbed}
    assert len(steady.intersection(leads)) <= len(steady) / 11, "too much chance went unmarked"

    for era, sentences in periods.items():
        for entry in entries:
            usage = entry["usage"][era]
            assert usage["count"] == counts[era][entry["word"]], entry
            assert len(usage["examples"]) == 2
            for example in usage["examples"]:
                assert example["file"] == era
                assert texts[era].startswith(example["text"] + "\n", example["offset"]), example
                assert entry["word"] in example["text"].lower().rstrip(".").split(), example

        profiles = plain_profiles(sentences, counts[era], ranked)
        for entry in entries[::len(entries) // 10]:
            check_neighbors(entry["word"], entry["usage"][era]["neighbors"], profiles, NEIGHBORS)


main()
