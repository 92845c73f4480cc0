#!/usr/bin/env python3
"""Gives the built program, $PROGRAM, its two periods in every pair of ways that they can come.

However a text arrives, the report is the same apart from the file's name. One source is never
accepted as both periods.
"""
import itertools
import json
import os
import shutil
import subprocess
import tempfile

from descriptors import filled_pipe, pass_on

OLD = b"Cat eats. Owl eats. Mouse eats. Key clicks. Pen clicks.\n" * 2
NEW = b"Cat eats. Owl eats. Mouse clicks. Key clicks. Pen clicks.\n" * 3


def opened(path):
    return pass_on(os.open(path, os.O_RDONLY))


def file(text):
    path = f"{tempfile.mkdtemp(dir='.')}/text"
    with open(path, "wb") as out:
        out.write(text)
    return path


def folder(text):
    return os.path.dirname(file(text))


def pipe(text):
    return pass_on(filled_pipe(text))


def running_command(text):
    writer = subprocess.Popen(["cat", file(text)], stdout=subprocess.PIPE)
    return pass_on(os.dup(writer.stdout.fileno()))


def open_file(text):
    return opened(file(text))


def deleted_file(text):
    path = file(text)
    source = opened(path)
    os.remove(path)
    return source


def deleted_with_its_folder(text):
    path = file(text)
    source = opened(path)
    shutil.rmtree(os.path.dirname(path))
    return source


def deleted_under_one_of_two_names(text):
    path = file(text)
    source = opened(path)
    os.link(path, f"{path}.twin")
    os.remove(path)
    return source


def run(earlier, later, stdin=None):
    options = ["--json", "--min-count", "2", "--neighbors", "2", "--passage", "10"]
    command = [os.environ["PROGRAM"], earlier, later, *options]
    return subprocess.run(command, stdin=stdin, capture_output=True, close_fds=False, timeout=60)


def report(earlier, later):
    """The report without its files' names, or else the complaint."""
    result = run(earlier, later)
    if result.returncode != 0:
        return result.stderr
    return json.loads(result.stdout, object_hook=lambda fields: {**fields, "file": None})


def is_overlap(earlier, later, stdin=None):
    result = run(earlier, later, stdin)
    return result.returncode == 2 and b"OLD and NEW overlap" in result.stderr


WAYS = [
    file, folder, pipe, running_command, open_file,
    deleted_file, deleted_with_its_folder, deleted_under_one_of_two_names,
]

expected = report(file(OLD), file(NEW))
assert expected["entries"][0]["word"] == "mouse"
wrong = [
    (first.__name__, second.__name__)
    for first, second in itertools.product(WAYS, WAYS)
    if report(first(OLD), second(NEW)) != expected
]
assert not wrong, f"{len(wrong)} pairs differ: {wrong}"

# Deleting an open file doesn't even change the name that it's quoted under.
path, later = file(OLD), file(NEW)
earlier = opened(path)
before = run(earlier, later)
os.remove(path)
assert before.returncode == 0 and run(earlier, later).stdout == before.stdout

for way in WAYS:
    source = way(OLD)
    assert is_overlap(source, source), way.__name__
    if source.startswith("/dev/fd/"):
        assert is_overlap(source, pass_on(os.dup(int(os.path.basename(source))))), way.__name__

assert is_overlap("/dev/stdin", "/dev/stdin", stdin=filled_pipe(OLD))
path = file(OLD)
os.link(path, "twin")
assert is_overlap(path, "twin")

# An open file overlaps the folder that it's in, until it's deleted from there.
later = folder(NEW)
inside = shutil.move(file(OLD), f"{later}/inside")
earlier = opened(inside)
assert is_overlap(earlier, later) and is_overlap(later, earlier)
os.remove(inside)
assert report(earlier, later) == expected
