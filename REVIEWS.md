# Reviews

## 2027-01-08, at 4eada34
One small bug, which needs a short `--passage`. I found none with the defaults, or in `--quote-words`.

### Bug: a short `--passage` can understate the noise, where NOTES.md says that it overstates it
Both periods come from this one generator, so no word has moved. Like real text, it stays on a topic for
a while.

    cat > tmp/topics.py <<'END'
    import random, sys
    r = random.Random(sys.argv[1])
    for _ in range(2000):
        own = r.sample(range(1000), 20)
        for _ in range(25): print(*(f"w{w}" for w in r.choices(own, k=10)), end=".\n")
    END
    python3 tmp/topics.py 1 > tmp/old.txt
    python3 tmp/topics.py 2 > tmp/new.txt
    tmp/main tmp/old.txt tmp/new.txt --passage 5

- **Right answer:** hardly any words beyond noise. The default passage gives 0, and NOTES.md says that
  "a `--passage` of only a few words overstates the noise", so a short one should be the cautious choice.
- **What it did:** `Beyond noise: 583 words` of 1,000, with no warning. Passages of 1, 2, 3 and 10 give
  247, 426, 458 and 587. Real text does it too: Perl's library files, dealt alternately to the periods,
  go from 186 of 1,661 to 393 with `--passage 5` (both with `--min-count 20`).

The owner may prefer to change that sentence, and not the program.

### For the owner to decide
Each was seen, and follows the documented rules, but could mislead a linguist. None gives a warning.
1. **Duplicates make false leads,** and README.md only says that they're counted. On two samples of one
   bench period, 12 of 1,448 words are beyond noise. With each text twice and `--min-count 200`, 163
   are. A link to another file in the same folder is such a duplicate. A hard link in OLD to the file
   that's NEW is accepted too.
2. **A `--passage` of half a period or more allows only one split,** so `--splits` and `--seed` do
   nothing. On the bench's 3 million words, `--passage 1510000` gives 159 words beyond noise with 1, 5 or
   20 splits. The default gives 37.
3. **A word that's broken at the end of a line counts as two,** even at a soft hyphen, so `mou-⏎se` isn't
   a use of "mouse". That falls on just one period if only its texts are from scanned books.
4. **UTF-16 with no byte order mark is accepted** if its characters are all ASCII. Each letter is then a
   word: README.md's toy exits with 0 and ranks "a" first. Unsegmented Chinese is accepted too, with a
   clause for a word.
5. **Some examples start in the wrong place,** which shows in a handout:
   - `« Il dort ! » Le mouse mange…` is quoted from `» Le mouse`, with the last sentence's closing mark.
   - `“… and the mouse eats…` is quoted from `and`, though the ticket keeps opening punctuation.
   - Initials that aren't ASCII end sentences, and so windows: `А. С. Пушкин, mouse eats т. е. ест хлеб.`
     is quoted as `Пушкин, mouse eats т.`
6. **A vertical tab or U+0085 keeps a sentence from being quoted.** NOTES.md calls them "only spaces", but
   they also count as control characters.

### What I tried, and found right
- 1,200 random corpora and options against my own Python model, of which 721 had enough words for a
  report. They had odd Unicode, every line break, chained variants and ignored words. I compared totals,
  counts, forms, similarities, neighbors, the order of ranks, and each quote's bytes, place, cut and mark.
  The model doesn't work out the noise or choose examples.
- The same model on real text, and on 65,534 to 75,000 contexts. All 23 given cases.
- The same report on 1, 3 and 4 cores, with each kind of line break, and with variants written as heads.
- Periods of unequal size with nothing changed, up to 2 against 13 million words: under 3% beyond noise.
- Links, a FIFO in a folder, one period inside the other, odd file names, a file cut within a character,
  the program's own output as input, a full or closed output, and bad or extreme option values.
- A 10 MB word, millions of stops or blank lines, and 6 million words with no stop: 7 s at most.
  20 million words a period take 7 s. I stopped `--min-count 1` on the bench's 3 million after 200 s,
  which is the growth with the square of the words ranked that README.md warns of.
