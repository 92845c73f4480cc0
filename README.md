# Words That Changed Company

`company` is for a linguist who has texts from two periods, and wants leads on words whose meanings
moved. In each period it finds a word's *neighbors*, which are the words that are used most like it. It
then ranks the words by how many of their neighbors changed, and quotes sentences from both periods.

## Comparing two periods
Run `company OLD NEW`, where OLD and NEW are each a UTF-8 text file, a folder of them, or a pipe. The
defaults suit a million words or more in each period. These commands build the program, and try it on a
toy corpus in which a mouse stops eating and starts clicking:

    stet build -o tmp/company
    yes 'Cat eats. Owl eats. Mouse eats. Key clicks. Pen clicks.' | head -500 > tmp/old.txt
    yes 'Cat eats. Owl eats. Mouse clicks. Key clicks. Pen clicks.' | head -500 > tmp/new.txt
    tmp/company tmp/old.txt tmp/new.txt --neighbors 2 --top 1

The toy has only seven different words, so this asks for two neighbors each, and for just the top word.
It prints:

    Old period: 5,000 words, 2,500 sentences, 1 file
    New period: 5,000 words, 2,500 sentences, 1 file
    Ranked: 7 words with 100 or more uses in each period
    Beyond noise: 5 words

    Noise is the most neighbors that changed between random halves of one period.
    A neighbor in (parentheses) is one in both periods.

    1. mouse
      2 of 2 neighbors changed, noise 0; uses: 500 old, 500 new
      old: cat, owl
           tmp/old.txt:1
           > Mouse eats.
      new: key, pen
           tmp/new.txt:1
           > Mouse clicks.

## Reading the report
Seven words were common enough in both periods to be ranked, and "mouse" comes first. It was used like
"cat" and "owl" in the old period, and like "key" and "pen" in the new one. Both of its neighbors were
replaced, so its *change* is 2. Under each period's neighbors are examples from that period, each with
its file and line.

Some neighbors would change by chance, even if no meaning had. To measure that, the program splits each
period into random halves several times, and compares the halves. A word's *noise* is the largest change
that it shows there. A word whose change is no larger than its noise is *marked* `[within noise]`, and
the others are *beyond noise*. "Mouse" has a noise of 0, so it's beyond noise. So are the four words
that lost or gained it as a neighbor.

An unmarked word is a lead, not a finding. A change of topic or genre also counts as change, and so does
losing a neighbor that moved. Even the luck of which documents a period has gives some false leads.

## Options
- `--top N` shows the first N words (20 by default), and also the first N that are beyond noise, each
  with its rank.
- `--word mouse` shows that word in place of the top ones, and can be repeated.
- `--hide-noise` leaves out the marked words.
- `--lines` reads a corpus that has a sentence on each line.
- `--json` prints the report as JSON, and adds similarities and byte offsets.

More options are described below, and `--help` lists them all.

The exit code is 1 if there are too few words to compare, or if a `--word` is too rare or ignored. It's 2
for a bad option or list, unreadable input or output that can't be written. A `--word` that finds no
uses and isn't exactly one word, such as `field-mouse`, is a bad option.

### Merging and ignoring words
Spellings and inflections, such as "love", "loue" and "loved", are separate words unless you merge them.
`--variants FILE` counts several such forms as one word, and leaves the quotes as they were written. Each
line of the file, such as `love loue loved`, starts with the *head*, which is the form that the report
uses, and goes on with its *variants*. Chains are followed, so adding `loved loued` makes "loued" count
as "love" too. `--word` takes any of a word's forms.

`--ignore FILE` leaves out the words that it lists, with their heads and variants. `--ignore-numbers`
leaves out the words whose heads are only digits. An ignored word isn't ranked, isn't a neighbor and
isn't used to describe other words. It's still counted in the totals and quoted, and keeps its place in
the method's windows and passages. These commands misspell part of the toy, and use all three options:

    sed '1,300s/Mouse/Mous/' tmp/old.txt > tmp/older.txt
    echo 'mouse mous mice' > tmp/variants.txt
    echo 'owl unicorn' > tmp/names.txt
    tmp/company tmp/older.txt tmp/new.txt --neighbors 2 --top 1 \
      --variants tmp/variants.txt --ignore tmp/names.txt --ignore-numbers

The report now says `Ignored: 1 word`, which counts those that would otherwise have been ranked, and
gives a merged word's forms:

    1. mouse
      2 of 2 neighbors changed, noise 0; uses: 500 old, 500 new
      old forms: mous 300, mouse 200
      new forms: mouse 500

All three options apply to both periods, and the two that take a list can be repeated. A list is a
UTF-8 file or pipe, with spaces or tabs between its entries, each of which is exactly one word. Blank
lines, and lines whose very first character is `#`, are skipped. A file may be given as several lists, but
a pipe can only be given once.

### Shortening examples
`--quote-words N`, where N is at least 1, cuts each longer example down to N words in a row, counted as
they are for the totals. With `--quote-words 4`, "The mouse eats cheese, bread and seeds." becomes:

           old.txt:21 (shortened)
           > The mouse eats cheese

The first N are kept, unless they lack the word and its variants. Then the N around its first use are
kept, and the line and offset say where those start. The option adds `"shortened"`, which is true or
false, to every example in JSON. The same sentences are chosen as without it, in the same order.

## The method
1. Words with at least `--min-count` uses (100) in **both** periods are compared, unless they're
   ignored. A variant's uses count as its head's, here and below.
2. A word's *profile* weighs the words within `--window` (4) of it, in the same sentence, by positive
   pointwise mutual information: ln(share near the word / share overall). Only words with
   `--min-count` uses in that period are weighed, and no ignored ones.
3. Within each period, SIMD code compares every pair of profiles, and keeps each word's closest
   `--neighbors` (25) by cosine. Each pair gets a quick upper bound, and an exact cosine if it could
   be among the closest. That gives the same answer as taking every cosine.
4. A word's change is how many of those neighbors were replaced. Words are ranked by it.
5. Each period is dealt into random halves `--splits` times (5), in passages of `--passage` words
   (500). A word's noise is its largest change between two halves. A change that's no larger is
   marked `[within noise]`.

When one set of real documents was dealt to the two periods, so that nothing had changed, 12 to 21% of
words got past the noise with the defaults, and 2 to 9% with `--passage 20000`. More splits make that
rarer.

Past any of these three limits, there can be many more false leads, and real ones can be lost:
- `--neighbors` is over 25.
- `--passage` is under 500.
- `--passage` is half a period or more: twice it is at least either period's total of words.

Each that applies gets a line on standard error, after the report, and the exit code is still 0:

    company: warning: --neighbors is over 25, so the noise may be misjudged

## Speed
These runs used four cores of a busy shared machine, the defaults and text from `bench/make_corpus.py`:

| Words in each period | Words ranked | Time | Memory |
|-:|-:|-:|-:|
| 3 million | 2,173 | 1.5 s | 150 MB |
| 20 million | 14,478 | 9 s | 0.4 GB |
| 50 million | 36,199 | 35 s | 0.9 GB |

The comparison takes time with the square of the words ranked, so raise `--min-count` for a large
corpus. It takes longer where words don't cluster by topic, or where thousands have the same profile.

## Limits
- A corpus is plain UTF-8 text with spaces between its words, so other text, such as Chinese or Thai,
  has to be segmented first.
- UTF-16 that's all ASCII and has no byte order mark isn't refused, but is read as single letters.
- An ordinary hyphen separates words, even at the end of a line. A word that's broken across lines at a
  soft hyphen (U+00AD) is one word.
- A footnote mark such as `.[1]` joins two sentences, and an initial that isn't ASCII ends one. A `»`
  with a space before it goes to the next sentence, and an opening `“… ` is dropped.
- Halves are made of whole passages, so a passage just under half a period can hide a real shift, with no
  warning. On the toy above, `--passage 2499` marks "mouse" as within noise.
- Words are ranked by change, so one that's marked as within noise can outrank a real lead.
- Duplicate texts can give many false leads, and are yours to remove. A text is counted once for each
  name that it has, as a copy would be.
- Copies of a sentence that are wrapped differently are separate examples.
- A symbolic link that leaves its period's folder is refused even if it comes back, as `old/a -> ../old/b`
  does. But a hard link in OLD's folder to NEW is accepted.
- There's no option for the language: case and stops follow the same rules for all, so Turkish "Işık"
  and "ışık" are two words.
- A form has one head, whatever its sense, so "leaves" goes with "leaf" or with "leave", never both.
- A file name that isn't UTF-8 is shown with stand-in characters.

## What's proved, and what's tested
What's proved holds for every input, and `stet prove` checks it. What's only tested has been tried on
chosen and generated inputs, by `stet test --scripts`. The proofs are about runs that finish, so they
don't rule out a crash. They assume that work on several cores gives a plain loop's result.

These jobs come before or after all the proved ones, and are only tested:
- reading the options, and handing each option and list to the code that uses it
- listing a folder's files, and giving each to its period
- deciding which characters make a word, which spellings are the same, and where sentences end
- laying the report out as text or JSON, and giving the warnings.

**Proved of the report:**
- A word's count is exactly the number of uses of it and its variants in that period's files, and a
  period's total of words is exact too.
- A word's list of forms has just those that the period uses, each with its exact count, and they add
  up to the word's count. When the list is shown, and its order, are only tested.
- Every word with at least `--min-count` uses in both periods is ranked, once, unless it's ignored, and
  no other is. No ignored word is a neighbor. The number after `Ignored:` is only tested.
- Every example is, byte for byte, a piece of the file that it names, in the period that it's listed
  under. It's at the offset and on the line that are given, and has the word or one of its variants in
  it, even if it's shortened. How many examples are chosen, and which, are only tested.
- With `--quote-words N`, a sentence of more than N words is cut to exactly N, and marked as shortened.
  Every other example is its whole sentence, and isn't marked. Which N words are kept and with what
  punctuation, and that the option changes nothing else in the report, are only tested.
- A word's change is what you'd count from its two lists of neighbors. Its noise is the largest of the
  changes measured for it in the splits of both periods. It's marked `[within noise]` exactly when its
  change is no larger than its noise. Measuring a split's change is only tested.
- A split puts each word of the text in exactly one half. That the halves are random and about the same
  size is only tested.
- The report has just the words that `--top`, `--word` and `--hide-noise` select. None is listed twice,
  or below one that changed less. The order of ties, and finding a `--word`'s head, are only tested.
- Once the files are read, a report is only refused for too few words, or for a `--word` that's too rare
  or ignored. Telling an unused word from something that isn't one word is only tested.

**Proved of the lists,** once they're read and accepted:
- All the forms on a line of variants count as one word, which isn't itself a variant. No form is merged
  into another unless it's listed as a variant.
- A word is ignored exactly when `--ignore` lists one of its forms, or it's a number and
  `--ignore-numbers` is given.

Reading the entries, refusing two heads or a circle, and which words are numbers are only tested.

**Proved of the search for neighbors, by itself.** That it's given the right profiles, and that the
report's neighbors are the ones that it found, are only tested.
- Each word gets at most `--neighbors` other words, closest first and none twice. Each similarity is,
  bit for bit, the plain dot product of the two profiles in 64-bit floats, rounded to 32 bits.
- No closer neighbor is passed over, **provided** that no similarity is negative or above its quick
  bound (step 3 of the method), and that an empty profile is similar to nothing. That condition is only
  tested: the bound's sums are proved never to be too low, but the rounding before and after them isn't.

**Only tested:**
- Profiles and similarities match plain 64-bit versions within 0.0001, and a half's profiles use just
  its own words.
- Shifts that are planted in made-up text are found.
- Merging gives the neighbors, noise and ranks that rewriting the sentences would. Ignoring a word gives
  those that making it rare would.
- Words that are broken at a soft hyphen give the counts, neighbors, noise and ranks that they would on
  one line.
- No quote can overwrite what's on a terminal.
- No pipe is read twice.
- It makes no difference how many cores there are, or whether lines end in LF, CR LF, CR or U+2028.

`stet prove --list-claims` lists the claims. The longer proofs' definitions and lemmas are in
src/proofs/. Each module's tests are beside it, and those of the whole command are in src/main.tests and
src/end_to_end/. The scripts in test/ try the built program on real files, pipes and large corpora.
