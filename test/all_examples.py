#!/usr/bin/env python3
"""Asks the built program, $PROGRAM, for every example of a common word."""
import json
import os
import subprocess

SECONDS = 60  # A run takes about one.


def check(sentences):
    with open("earlier", "w") as file:
        file.write("\n".join(["Dog eats."] + sentences))
    with open("later", "w") as file:
        file.write("Cat eats. Dog eats.")

    options = ["--json", "--min-count", "1", "--neighbors", "1", "--word", "cat", "--examples", "1000000"]
    command = [os.environ["PROGRAM"], "earlier", "later", *options]
    [entry] = json.loads(subprocess.check_output(command, timeout=SECONDS))["entries"]
    quoted = [example["text"] for example in entry["usage"]["earlier"]["examples"]]
    assert sorted(quoted) == sorted(set(sentences))


check([f"Cat eats {number}." for number in range(20_000)])
