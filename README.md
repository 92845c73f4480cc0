# Words That Changed Company

`company` compares each word's nearest neighbors in two periods of a corpus, and shows which words
seem to have shifted meaning, with example sentences.

    stet build -o tmp/company
    tmp/company OLD NEW

OLD and NEW are each a UTF-8 text file, a folder of them, or a pipe. The defaults suit a million
words or more in each period. Here's a toy:

    yes 'Cat eats. Owl eats. Mouse eats. Key clicks. Pen clicks.' | head -500 > tmp/old.txt
    yes 'Cat eats. Owl eats. Mouse clicks. Key clicks. Pen clicks.' | head -500 > tmp/new.txt
    tmp/company tmp/old.txt tmp/new.txt --neighbors 2 --top 1

After the periods' sizes, it prints:

    1. mouse
      2 of 2 neighbors changed, noise 0; uses: 500 old, 500 new
      old: cat, owl
           tmp/old.txt:1
           > Mouse eats.
      new: key, pen
           tmp/new.txt:1
           > Mouse clicks.

`--word mouse` looks up a word, `--hide-noise` leaves out the marked ones, `--lines` reads a corpus
with a sentence on each line, and `--json` adds similarities and byte offsets. `--help` has the rest.
The exit code is 1 if there are too few words to compare, and 2 for a bad option or unreadable input.

## The method
1. Words with at least `--min-count` uses (100) in **both** periods are compared.
2. A word's profile weighs the words within `--window` (4) of it, in the same sentence, by positive
   pointwise mutual information: ln(share near the word / share overall). Only words with
   `--min-count` uses in that period are weighed.
3. Within each period, SIMD code takes the cosine of every pair of profiles, and keeps each word's
   closest `--neighbors` (25).
4. A word's *change* is how many of those neighbors were replaced. Words are ranked by it.
5. Each period is dealt into random halves `--splits` times (5), in passages of `--passage` words
   (500). A word's *noise* is its largest change between two halves. A change that's no larger is
   marked `[within noise]`.

An unmarked word is a lead, not a finding. With nothing changed, 2 to 5% of words got past the noise
in trials, and more splits make that rarer. A change of topic or genre also counts as change, and so
does losing a neighbor that moved.

On four cores, with made-up text and the defaults:

| Words in each period | Words ranked | Time | Memory |
|-:|-:|-:|-:|
| 1 million | 824 | 0.4 s | 65 MB |
| 10 million | 8,221 | 5 s | 0.8 GB |
| 50 million | 41,247 | 85 s | 5 GB |

The comparison takes time with the square of the words ranked, so raise `--min-count` for a large corpus.

## What's proved, and what's tested
Proved, of the report's contents before they're laid out as text or JSON:
- Each count is exactly the number of uses that were recorded for that word in that period. Finding
  the words in the text, and deciding which spellings are one word, are only tested.
- No word whose count is below `--min-count` in either period is ranked.
- Every example is, byte for byte, a piece of the file that it names, in the period that it's listed
  under. That it's a whole sentence and has the word, and its line number, are only tested.
- A word is marked exactly when its change is no larger than its noise, and a larger change is never
  listed below a smaller one. Measuring the change and the noise is only tested.

It's also proved that each word of a period is in exactly one of two halves.

Only tested: that profiles and similarities match plain versions within 0.0001, that no closer
neighbor is missed, that every word that's common enough is ranked, that planted shifts are found,
that the number of cores makes no difference, and the reading of files and printing of the report.
