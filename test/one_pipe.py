#!/usr/bin/env python3
"""Gives the built program, $PROGRAM, one source in every two places that aren't both periods.

A pipe is refused under any two of its names, before anything is read. Other sources are accepted.
"""
import itertools
import os
import subprocess

from descriptors import filled_pipe, pass_on

TEXT = b"cat cats\n"  # This will do as a list or as a period.
PERIOD = b"Cat eats. Owl eats. Key clicks. Pen clicks.\n"
LISTS = ["--variants", "--ignore"]
PLACES = list(itertools.product(LISTS, LISTS + ["old", "new"]))


def run(given, stdin=None):
    """`given` has pairs of a place and a name."""
    periods = [dict(given).get(place, place) for place in ("old", "new")]
    lists = [f"{place}={name}" for place, name in given if place in LISTS]
    command = [os.environ["PROGRAM"], *periods, *lists, "--min-count", "1", "--neighbors", "1"]
    return subprocess.run(command, stdin=stdin, capture_output=True, text=True, close_fds=False, timeout=20)


def expect_refusals(names, stdin=None):
    bystander = filled_pipe(TEXT)
    for places, pair in itertools.product(PLACES, itertools.product(names, names)):
        result = run([("--variants", pass_on(bystander)), *zip(places, pair)], stdin)
        assert (result.returncode, result.stdout) == (2, ""), result
        assert "a pipe can only be read once" in result.stderr, result
        assert all(f'"{name}"' in result.stderr for name in pair), result
    assert os.read(bystander, 99) == TEXT, "another list was read first"


for name, text in ("old", PERIOD), ("new", PERIOD), ("list", TEXT):
    with open(name, "wb") as file:
        file.write(text)

pipe = filled_pipe(TEXT)
expect_refusals(["/dev/stdin", pass_on(pipe), pass_on(os.dup(pipe))], stdin=pipe)
assert os.read(pipe, 99) == TEXT, "the pipe was read"

# Nothing writes to this one, so opening it would hang.
os.mkfifo("fifo")
os.link("fifo", "twin")
os.symlink("fifo", "link")
expect_refusals(["fifo", "./fifo", "twin", "link"])

# A pipe in a period's folder isn't read at all.
os.mkdir("folder")
os.link("fifo", "folder/inside")
result = run([("old", "folder")])
assert result.returncode == 2 and "folder/inside" in result.stderr, result

for places in itertools.product(LISTS, LISTS):
    for name in "list", "/dev/null", pass_on(os.open("list", os.O_RDONLY)):
        result = run([(place, name) for place in places])
        assert result.returncode == 0, result
        assert ("Ignored: 1 word" in result.stdout) == ("--ignore" in places and name != "/dev/null"), result

separate = [(place, pass_on(filled_pipe(TEXT if place in LISTS else PERIOD))) for place in LISTS + ["old", "new"]]
assert "Ignored: 1 word" in run(separate).stdout
