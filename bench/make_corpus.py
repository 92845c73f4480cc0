"""Writes two periods of made-up prose, to time the program on.

    python3 bench/make_corpus.py FOLDER WORDS [TOPICS [SHARE]]

Each period has about WORDS words, in FOLDER/old and FOLDER/new. Frequencies follow Zipf's law. A
sentence takes SHARE of its words from one of TOPICS topics, and the rest from the whole vocabulary.
"""
import itertools
import multiprocessing
import os
import random
import sys

FOLDER, SIZE = sys.argv[1], int(sys.argv[2])
TOPICS = int(sys.argv[3]) if len(sys.argv) > 3 else 200
SHARE = float(sys.argv[4]) if len(sys.argv) > 4 else 0.5
VOCABULARY, FUNCTION_WORDS, FILES = 300_000, 100, 3000
MOVERS = range(500, 2500, 101)


def make_words():
    rng, words = random.Random(0), {}
    while len(words) < VOCABULARY:
        size = rng.randint(2, 4) if len(words) < 200 else rng.randint(3, 7) + rng.randint(0, 5)
        letters = rng.choices("eeeettaaooiinnsshhrrdlcumwfgypbvk", k=size)
        if rng.random() < 0.02:
            letters[rng.randrange(size)] = rng.choice("éèüñç")
        words["".join(letters) + ("’s" if rng.random() < 0.01 else "")] = None
    return list(words)


def pool(weighted):
    return [word for word, _ in weighted], list(itertools.accumulate(p for _, p in weighted))


def topic_pools(has_moved):
    topics = [EVERYTHING[:FUNCTION_WORDS] for _ in range(TOPICS)]
    for rank in range(FUNCTION_WORDS, VOCABULARY):
        step = 7 if has_moved and rank in MOVERS else 0
        topics[(rank + step) % TOPICS].append((WORDS[rank], TOPICS / (rank + 1)))
    return [pool(topic) for topic in topics]


WORDS = make_words()
EVERYTHING = [(word, 1 / (rank + 1)) for rank, word in enumerate(WORDS)]
GENERAL = pool(EVERYTHING)
POOLS = {"old": topic_pools(False), "new": topic_pools(True)}


def make_sentence(rng, topic):
    size = rng.randint(5, 35)
    topical = sum(rng.random() < SHARE for _ in range(size))
    words = rng.choices(topic[0], cum_weights=topic[1], k=topical)
    words += rng.choices(GENERAL[0], cum_weights=GENERAL[1], k=size - topical)
    rng.shuffle(words)
    if size > 12:
        words[rng.randrange(size - 1)] += ","
    sentence = " ".join(words).capitalize() + rng.choice("........?!")
    return f"“{sentence}”" if rng.random() < 0.05 else sentence


def write_file(era, number):
    rng = random.Random(f"{era} {number}")
    with open(f"{FOLDER}/{era}/{number:04}.txt", "w", encoding="utf-8") as file:
        for _ in range(SIZE // FILES // 20):
            file.write(make_sentence(rng, rng.choice(POOLS[era])))
            file.write("\n\n" if rng.random() < 0.15 else " ")


if __name__ == "__main__":
    for era in POOLS:
        os.makedirs(f"{FOLDER}/{era}", exist_ok=True)
    with multiprocessing.Pool() as workers:
        workers.starmap(write_file, itertools.product(POOLS, range(FILES)))
