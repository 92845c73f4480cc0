# Words That Changed Company

`company` compares each word's nearest neighbors in two periods of a corpus, and shows which words
seem to have shifted meaning, with example sentences.

    stet build -o tmp/company
    tmp/company OLD NEW

OLD and NEW are each a UTF-8 text file, a folder of them, or a pipe. The defaults suit a million
words or more in each period. Here's a toy:

    yes 'Cat eats. Owl eats. Mouse eats. Key clicks. Pen clicks.' | head -500 > tmp/old.txt
    yes 'Cat eats. Owl eats. Mouse clicks. Key clicks. Pen clicks.' | head -500 > tmp/new.txt
    tmp/company tmp/old.txt tmp/new.txt --neighbors 2 --top 1

After the periods' sizes, it prints:

    1. mouse
      2 of 2 neighbors changed, noise 0; uses: 500 old, 500 new
      old: cat, owl
           tmp/old.txt:1
           > Mouse eats.
      new: key, pen
           tmp/new.txt:1
           > Mouse clicks.

`--word mouse` looks up a word, `--hide-noise` leaves out the marked ones, `--lines` reads a corpus
with a sentence on each line, and `--json` adds similarities and byte offsets. `--help` has the rest.
The exit code is 1 if there are too few words to compare, and 2 for a bad option or unreadable input.

## The method
1. Words with at least `--min-count` uses (100) in **both** periods are compared.
2. A word's profile weighs the words within `--window` (4) of it, in the same sentence, by positive
   pointwise mutual information: ln(share near the word / share overall). Only words with
   `--min-count` uses in that period are weighed.
3. Within each period, SIMD code compares every pair of profiles, and keeps each word's closest
   `--neighbors` (25) by cosine. Each pair gets a quick upper bound, and an exact cosine if it could
   be among the closest. That gives the same answer as taking every cosine.
4. A word's *change* is how many of those neighbors were replaced. Words are ranked by it.
5. Each period is dealt into random halves `--splits` times (5), in passages of `--passage` words
   (500). A word's *noise* is its largest change between two halves. A change that's no larger is
   marked `[within noise]`.

An unmarked word is a lead, not a finding. With nothing changed, 2 to 5% of words got past the noise
in trials, and more splits make that rarer. A change of topic or genre also counts as change, and so
does losing a neighbor that moved.

On four cores of a busy shared machine, with the defaults and text from `bench/make_corpus.py`:

| Words in each period | Words ranked | Time | Memory |
|-:|-:|-:|-:|
| 3 million | 2,173 | 1.5 s | 150 MB |
| 20 million | 14,478 | 9 s | 0.4 GB |
| 50 million | 36,199 | 35 s | 0.9 GB |

The comparison takes time with the square of the words ranked, so raise `--min-count` for a large
corpus. It takes longer where words don't cluster by topic, or where thousands have the same profile.

## What's proved, and what's tested
Proved, of the report's contents before they're laid out as text or JSON:
- Each count is the one that its period recorded for that word, and no word whose recorded count is
  below `--min-count` in either period is ranked. Finding the words in the text, deciding which
  spellings are one word, and counting them exactly are only tested.
- Every example is a sentence from the compact copy that's kept of the period that it's listed under,
  with the file name that's recorded there. That the copy gives back the file's text byte for byte,
  that the sentence has the word, and its line number and offset, are only tested.
- A word is marked exactly when its change is no larger than its noise, and a larger change is never
  listed below a smaller one. Measuring the change and the noise is only tested.

It's also proved that each word of a period is dealt to exactly one of two halves. That a half's
profiles use just its own words is only tested.

Only tested: that profiles and similarities match plain versions within 0.0001, that no similarity
is above its quick bound, that no closer neighbor is missed, that every word that's common enough is
ranked, that planted shifts are found, that the number of cores makes no difference, and the reading
of files and printing of the report.
