# Reviews

## 2027-01-08, at 4eada34
One small bug, which needs a short `--passage`. I found none with the defaults, or in `--quote-words`.

### Bug: a short `--passage` can understate the noise, where NOTES.md says that it overstates it
Both periods come from this one generator, so no word has moved. Like real text, it stays on a topic for
a while.

    cat > tmp/topics.py <<'END'
    import random, sys
    r = random.Random(sys.argv[1])
    for _ in range(2000):
        own = r.sample(range(1000), 20)
        for _ in range(25): print(*(f"w{w}" for w in r.choices(own, k=10)), end=".\n")
    END
    python3 tmp/topics.py 1 > tmp/old.txt
    python3 tmp/topics.py 2 > tmp/new.txt
    tmp/main tmp/old.txt tmp/new.txt --passage 5

- **Right answer:** hardly any words beyond noise. The default passage gives 0, and NOTES.md says that
  "a `--passage` of only a few words overstates the noise", so a short one should be the cautious choice.
- **What it did:** `Beyond noise: 583 words` of 1,000, with no warning. Passages of 1, 2, 3 and 10 give
  247, 426, 458 and 587. Real text does it too: Perl's library files, dealt alternately to the periods,
  go from 186 of 1,661 to 393 with `--passage 5` (both with `--min-count 20`).

The owner may prefer to change that sentence, and not the program.

### For the owner to decide
Each was seen, and follows the documented rules, but could mislead a linguist. None gives a warning.
1. **Duplicates make false leads,** and README.md only says that they're counted. On two samples of one
   bench period, 12 of 1,448 words are beyond noise. With each text twice and `--min-count 200`, 163
   are. A link to another file in the same folder is such a duplicate. A hard link in OLD to the file
   that's NEW is accepted too.
2. **A `--passage` of half a period or more allows only one split,** so `--splits` and `--seed` do
   nothing. On the bench's 3 million words, `--passage 1510000` gives 159 words beyond noise with 1, 5 or
   20 splits. The default gives 37.
3. **A word that's broken at the end of a line counts as two,** even at a soft hyphen, so `mou-⏎se` isn't
   a use of "mouse". That falls on just one period if only its texts are from scanned books.
4. **UTF-16 with no byte order mark is accepted** if its characters are all ASCII. Each letter is then a
   word: README.md's toy exits with 0 and ranks "a" first. Unsegmented Chinese is accepted too, with a
   clause for a word.
5. **Some examples start in the wrong place,** which shows in a handout:
   - `« Il dort ! » Le mouse mange…` is quoted from `» Le mouse`, with the last sentence's closing mark.
   - `“… and the mouse eats…` is quoted from `and`, though the ticket keeps opening punctuation.
   - Initials that aren't ASCII end sentences, and so windows: `А. С. Пушкин, mouse eats т. е. ест хлеб.`
     is quoted as `Пушкин, mouse eats т.`
6. **A vertical tab or U+0085 keeps a sentence from being quoted.** NOTES.md calls them "only spaces", but
   they also count as control characters.

### What I tried, and found right
- 1,200 random corpora and options against my own Python model, of which 721 had enough words for a
  report. They had odd Unicode, every line break, chained variants and ignored words. I compared totals,
  counts, forms, similarities, neighbors, the order of ranks, and each quote's bytes, place, cut and mark.
  The model doesn't work out the noise or choose examples.
- The same model on real text, and on 65,534 to 75,000 contexts. All 23 given cases.
- The same report on 1, 3 and 4 cores, with each kind of line break, and with variants written as heads.
- Periods of unequal size with nothing changed, up to 2 against 13 million words: under 3% beyond noise.
- Links, a FIFO in a folder, one period inside the other, odd file names, a file cut within a character,
  the program's own output as input, a full or closed output, and bad or extreme option values.
- A 10 MB word, millions of stops or blank lines, and 6 million words with no stop: 7 s at most.
  20 million words a period take 7 s. I stopped `--min-count 1` on the bench's 3 million after 200 s,
  which is the growth with the square of the words ranked that README.md warns of.

## 2027-01-08, at 0258a33
The code is as at the last review, so I looked where that one didn't: the noise, the choice of examples,
the text layout and scale. One bug, which needs more `--neighbors` than the default.

### Bug: with `--neighbors 100`, over a third of the words can be beyond noise when nothing has changed
Every word of both periods is drawn independently from one distribution, so all change is noise.

    cat > tmp/zipf.py <<'END'
    import random, sys
    r = random.Random(sys.argv[1])
    words = r.choices(range(100000), [1 / (n + 1) for n in range(100000)], k=1000000)
    for at in range(0, len(words), 20): print(*(f"w{w}" for w in words[at:at + 20]))
    END
    python3 tmp/zipf.py 1 > tmp/old.txt
    python3 tmp/zipf.py 2 > tmp/new.txt
    tmp/main tmp/old.txt tmp/new.txt --lines --neighbors 100

- **Right answer:** few words beyond noise. SPEC.md says that the halves "show how much change is mere
  noise", and README.md that 2 to 5% get past it, and fewer with more splits. If the halves were a fair
  measure, at most 1 word in 11 would be expected to beat 5 splits of each period, and 1 in 101 to beat 50.
- **What it did:** `Beyond noise: 286 words` of 782, or 37%, with no warning. `--splits 50` still leaves
  205, and other seeds or a longer passage don't help. `--neighbors 50` gives 225. The default of 25
  gives 82, and 9 with 50 splits.
- **Real leads are lost too.** On `bench/make_corpus.py tmp/b 3000000`, the default has 37 words beyond
  noise, with all 18 planted shifts that are ranked. `--neighbors 100` has 127 with 3 of them, and 200 has
  182 with none.

On the first input, the noise is just what README.md's method gives, by my own model. I saw this only on
made-up text: Vim's help files, with their paragraphs dealt at random, stay under 1% at 25 to 200
neighbors. So the owner may prefer a warning in README.md to a change in the program.

### For the owner to decide
Each was seen. None gives a warning, except the last.
1. **Real documents give more false leads than README.md's 2 to 5%,** with the defaults. Vim's 151 help
   files, dealt alternately to the periods, put 90 of 708 words beyond noise, and three random deals 11
   to 24%. The same text dealt in pieces of 3,000 characters gives 2 of 805. README.md says that a change
   of topic counts, but not that the luck of which books a period has is enough, nor that a longer
   `--passage` helps: 20,000 cuts the 90 to 27.
2. **`--word` takes what isn't one word, and says that it has no uses.** With "Field-mouse" 500 times in
   each period, `--word field-mouse` says `too rare to rank: 0 old and 0 new uses`. So do `mouse.` and
   `mouse,cat`. A list refuses such entries as not one word.
3. **A footnote mark after a stop joins two sentences,** and so their windows. `Mouse eats.[1] Key
   clicks.` is one example, and in README.md's toy it turns mouse's old neighbors into "clicks, eats".
4. **Copies of a sentence that are wrapped differently are separate examples.** With an LF in one copy
   and CR LF in the other, the text report seems to quote one sentence twice.
5. **One pipe given as two lists leaves the second empty.** `--variants /dev/stdin --ignore /dev/stdin`
   exits with 0 and ignores nothing.
6. **A link that leaves the folder and comes back,** as `old/a -> ../old/sub/a`, exits with 2, though an
   absolute link to a file in the folder is read. The message tells the linguist to edit package.stet.

### What I tried, and found right
- My own model of the noise, the ranks and the choice of examples, as well as the neighbors. It takes
  only the shuffles from Stet's `random`. It agreed on 400 random corpora and options, of which 225 had
  enough words for a report, and on four large runs of real and bench text, with up to 17,292 words
  ranked. It allows either order for similarities that are within 0.000002.
- The text report against the JSON, for 8,091 words of real text, with and without `--quote-words`.
- The same report on 1, 2, 7 and 64 cores, under valgrind's processor, which lacks AVX-512, and through
  slow, non-blocking pipes while the program is stopped and continued.
- A file that's removed during a run gives exit code 2 or the whole report, and one that's replaced by a
  copy changes nothing. A hidden or linked folder as a period, 300 levels of folders, an empty period.
- A 4.4 GB pipe has the right line and offset past 2³² (58 s, 13 GB of memory), and 400 million words
  the right counts (81 s). 150,000 files a period take 4 s, 20,000 words with one profile 13 s, and
  `--neighbors 2171` of 2,173 words 16 s. Five million different words, a million combining marks in a
  word, 2,173 `--word`s and `--examples 1000000` each take 6 s at most.
