"""Plain versions of profiles and neighbors, for the scripts to check a report against."""
import math

TOLERANCE = 0.0001


def profile_of(seen, counts, total):
    """`seen` counts the contexts near a word, and `counts` all their uses, out of `total`."""
    pairs = sum(seen.values())
    weights = {other: max(math.log(n * total / (pairs * counts[other])), 0) for other, n in seen.items()}
    length = math.hypot(*weights.values())
    return {other: weight / length for other, weight in weights.items() if weight}


def check_neighbors(word, listed, profiles, count):
    """`listed` has the word's `count` closest neighbors, in order and with their cosines."""
    cosines = {
        other: sum(weight * profiles[word].get(context, 0) for context, weight in profile.items())
        for other, profile in profiles.items() if other != word
    }
    assert len(listed) == count
    for neighbor, best in zip(listed, sorted(cosines.values(), reverse=True)):
        assert abs(neighbor["similarity"] - cosines[neighbor["word"]]) <= TOLERANCE, neighbor
        assert abs(neighbor["similarity"] - best) <= TOLERANCE, neighbor
