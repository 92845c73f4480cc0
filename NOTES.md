# Notes

## Open questions
None.

## Rules that must always hold
1. Every word count is exact. So is each form's, and a word's forms add up to its count.
2. Every example is quoted unchanged, from the period that it's listed under, and has the word or one of its variants in it.
3. A word that's too rare in either period is never ranked. An ignored word is never ranked, and is never a neighbor.
4. A change that's no larger than the measured noise is always marked.
5. Similarities match a plain version's within 0.0001, and no closer neighbor is passed over.
6. A word whose neighbors changed more is never ranked below one whose neighbors changed less.
7. The same texts and options give the same report, on any number of cores.
8. No quote can overwrite what's on a terminal.
9. Replacing every LF of a corpus that has no other line breaks with CR LF, a lone CR or U+2028 changes no count, neighbor, noise, rank, choice of example or line number.
10. Merging gives the same counts, neighbors, noise and ranks as the same sentences would with each variant written as its head.
11. With `--quote-words N`, no example has more than N words, and it's marked as shortened exactly when words of its sentence were left out.
12. `--quote-words` changes no count, neighbor, noise or rank, nor which sentences are chosen, nor their order. Without it, no example is shortened or has a mark, even in JSON.
13. A word that's broken across lines at a soft hyphen gives the same counts, neighbors, noise and ranks as it would on one line.
14. A warning changes neither the report nor the exit code.
15. No pipe is read twice.

## Other rules
- A word is a run of letters, digits and combining marks. An apostrophe may be inside it, before a letter or a digit. Soft hyphens and zero-width joiners never split a word, or begin or end one. An ordinary hyphen separates words, even at the end of a line.
- A word goes on across a soft hyphen and one line break other than U+2029, if a letter or a digit comes next. U+0020 and tabs may surround the break. Joiners and more soft hyphens may stand beside the hyphen or before that letter. The word is counted without the hyphen, the break and those spaces.
- A break inside a word ends no sentence, even with `--lines`. It counts for line numbers, a quote keeps it, and `--quote-words` takes both parts as one word. In a list, it still ends the line.
- Words are counted in lower case and Unicode's NFKC, so "ﬁrſt" is "first". ’ counts as ', and soft hyphens are dropped. Inflected forms are separate words, unless `--variants` merges them.
- A line break is LF, CR LF (one break), a lone CR, U+2028 or U+2029. Two of any kinds with only spaces between them are a blank line. U+0085, a form feed and a vertical tab are only spaces.
- A sentence ends at a stop (. ! ? … and their like in some other scripts) before a space, at a blank line, at U+2029, at the end of a file, or after 200 words. With `--lines`, it also ends at every line break between words. A period after a single ASCII letter other than I, or after an English title such as Mr, isn't a stop, even if the title has a soft hyphen or is broken at one. All this goes by the text as written, whatever is merged.
- A sentence has no spaces around it. What has no word and ends as a sentence would, such as a row of stars before a blank line, is part of none.
- Every file below a folder is read, except where its name or a folder's begins with a dot. A file that can't be read or isn't UTF-8, or a link to a folder or out of the period's folder, fails the run.
- OLD and NEW can't be the same file, folder or pipe, under any names, and neither can be inside the other. An open file that has no name left, given as /dev/fd/N, is read like any other, and isn't inside any folder.
- One pipe given as two lists, or as a list and a period, under any names, exits with 2 before anything is read. The message has both names. A file or a device, such as /dev/null, may be several lists.
- Only ranked words can be neighbors, and there have to be at least two more of them than `--neighbors`.
- Words whose profiles have nothing in common aren't neighbors, so a list may be short. The places that one list has and the other lacks count as changed.
- Equal changes are ranked by less noise. Remaining ties, there and among neighbors, go to the commoner word, and then by spelling.
- The report shows the first `--top` words, and also the first `--top` that are beyond noise, each with its rank.
- `--word` for a word that's too rare prints its counts and exits with 1. For an ignored word, however rare, it says so and exits with 1. A variant stands for its head, in those messages too.
- A `--word` that isn't ignored, has no uses in either period and isn't exactly one word exits with 2, and is quoted as it was typed. Of several `--word`s that can't be shown, the first decides the message.
- A window stops where a half breaks off. A short `--passage` can understate the noise, and so give false leads, as can one of half a period or more.
- Each warning that applies is given once, in README.md's order. A run that fails gives none, even if only writing the report failed.
- Examples of 6 to 35 words are preferred, and then those that best show what the word shares with the neighbors it has only in that period. No sentence is quoted twice for a word in one period, but different ones may read the same once they're shortened.
- A sentence with control characters that could take over a terminal is counted but never quoted, even in part, so a word may have fewer examples than were asked for.
- With `--quote-words N`, a sentence of more than N words is cut to N in a row, counted as for the totals. They're its first N if those have any use of the word or a variant. Otherwise its first use has N/2 words before it, rounded down, or more if the sentence ends too soon.
- A shortened quote keeps the sentence's opening punctuation if it keeps the first word, and otherwise starts right at a word. It always stops right after a word, even the sentence's last, and gets no dots. Its line and offset are those of its own start.
- A quote keeps its line breaks. JSON has its exact bytes. The text report puts `> ` before each of its lines, and writes LF for a lone CR or U+2028, but CR LF as it is.
- In a file that has any LF, line numbers count only LFs, as `grep -n` does. In a file with no LF, every line break counts as one. That goes for a list too.
- A list is a UTF-8 file or pipe with any line breaks. A leading byte order mark, blank lines, and lines whose very first character is `#` are skipped. Only U+0020 and tabs separate entries.
- Each entry is exactly one word, with nothing around it, so `Mr.` and `'tis` are refused. It's normalized as a corpus's words are. A bad entry or an unreadable list exits with 2, before the periods are read.
- Lines of variants add up, in any order and across lists, and chains are followed to their end. Repeats, and a word listed as its own variant, are harmless. A word that would end at two heads, or any circle, exits with 2, even if the corpus lacks those words.
- Ignoring a head or any of its variants ignores them all. `--ignore-numbers` goes by the head, so `two 2` keeps "2", and `2 two` ignores "two".
- An ignored word isn't weighed in profiles, but keeps its place in windows, passages, totals and quotes.
- The text report gives a word's forms if either period uses a variant of it, and writes their counts as it does others: `mous 1,200, mouse 8`. Forms go commonest first, and then by spelling.
- With `--variants`, JSON always has "forms". With either option for ignoring, the report counts the ignored words that would otherwise have been ranked. Both hold even if the lists are empty.
