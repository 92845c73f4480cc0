#!/usr/bin/env python3
"""Asks the built program, $PROGRAM, for every example of a common word.

There are so many that it would run out of time if the work grew even with their square.
"""
import json
import os
import random
import re
import subprocess

SECONDS = 60  # A run takes about one.


def find_examples(sentences, *more_options):
    with open("earlier", "w") as file:
        file.write("\n".join(["Dog eats."] + sentences))
    with open("later", "w") as file:
        file.write("Cat eats. Dog eats.")

    options = ["--json", "--min-count", "1", "--neighbors", "1", "--word", "cat", "--examples", "1000000"]
    command = [os.environ["PROGRAM"], "earlier", "later", *options, *more_options]
    [entry] = json.loads(subprocess.check_output(command, timeout=SECONDS))["entries"]
    return entry["usage"]["earlier"]["examples"]


def check(sentences):
    quoted = [example["text"] for example in find_examples(sentences)]
    assert sorted(quoted) == sorted({text for text in sentences if "Cat" in text and "\x1b" not in text})


def check_shortened(sentences, limit):
    wholes, quotes = find_examples(sentences), find_examples(sentences, "--quote-words", str(limit))
    assert len(wholes) == len(quotes) == len(set(sentences))
    for whole, quote in zip(wholes, quotes):
        words, kept = re.findall(r"\w+", whole["text"]), re.findall(r"\w+", quote["text"])
        assert "Cat" in kept and len(kept) == min(len(words), limit), quote
        assert quote["shortened"] == (kept != words), quote
        skipped = quote["offset"] - whole["offset"]
        assert skipped >= 0 and whole["text"].startswith(quote["text"], skipped), quote
        assert (skipped == 0) == ("Cat" in words[:limit]), quote
        assert quote["line"] == whole["line"] + whole["text"][:skipped].count("\n"), quote


def draw_long_sentence(rng):
    """It has up to the most words that a sentence can, on several lines, and "Cat" may be any of them."""
    words = [f"w{rng.randrange(100_000)}" for _ in range(rng.randint(1, 200))]
    words[rng.randrange(len(words))] = "Cat"
    return "(" + "".join(word + rng.choice([" ", ", ", "\n"]) for word in words[:-1]) + words[-1] + ".)"


def draw_sentence(rng):
    """They vary in length and in evidence. The short ones repeat, and a few can't be quoted."""
    others = [f"w{rng.randrange(1000)}" for _ in range(rng.randrange(8))]
    return " ".join(["Cat", *others]) + rng.choice([".", ".", "!", " \x1b."])


check([f"Cat eats {number}." for number in range(20_000)])
rng = random.Random(1)
check([draw_sentence(rng) for _ in range(200_000)] + [f"Dog w{number}." for number in range(0, 1000, 2)])
check_shortened([draw_long_sentence(rng) for _ in range(5_000)], 12)
