#!/usr/bin/env python3
"""Asks the built program, $PROGRAM, for every example of a common word.

There are so many that it would run out of time if the work grew even with their square.
"""
import json
import os
import random
import subprocess

SECONDS = 60  # A run takes about one.


def check(sentences):
    with open("earlier", "w") as file:
        file.write("\n".join(["Dog eats."] + sentences))
    with open("later", "w") as file:
        file.write("Cat eats. Dog eats.")

    options = ["--json", "--min-count", "1", "--neighbors", "1", "--word", "cat", "--examples", "1000000"]
    command = [os.environ["PROGRAM"], "earlier", "later", *options]
    [entry] = json.loads(subprocess.check_output(command, timeout=SECONDS))["entries"]
    quoted = [example["text"] for example in entry["usage"]["earlier"]["examples"]]
    assert sorted(quoted) == sorted({text for text in sentences if "Cat" in text and "\x1b" not in text})


def draw_sentence(rng):
    """They vary in length and in evidence. The short ones repeat, and a few can't be quoted."""
    others = [f"w{rng.randrange(1000)}" for _ in range(rng.randrange(8))]
    return " ".join(["Cat", *others]) + rng.choice([".", ".", "!", " \x1b."])


check([f"Cat eats {number}." for number in range(20_000)])
rng = random.Random(1)
check([draw_sentence(rng) for _ in range(200_000)] + [f"Dog w{number}." for number in range(0, 1000, 2)])
