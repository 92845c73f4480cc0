# Notes

## Open questions
None.

## Rules that must always hold
1. Every word count is exact. So is each form's, and a word's forms add up to its count.
2. Every example is quoted unchanged, from the period that it's listed under, and has the word or one of its variants in it.
3. A word that's too rare in either period is never ranked. An ignored word is never ranked, and is never a neighbor.
4. A change that's no larger than the measured noise is always marked.
5. Similarities match a plain version's within 0.0001, and no closer neighbor is passed over.
6. A word whose neighbors changed more is never ranked below one whose neighbors changed less.
7. The same texts and options give the same report, on any number of cores.
8. No quote can overwrite what's on a terminal.
9. No count, neighbor, noise or rank changes if a word is broken across lines at a soft hyphen, or if a corpus whose only line breaks are LFs has them all replaced with CR LF, a lone CR or U+2028. Replacing them changes no choice of example or line number either.
10. Merging gives the same counts, neighbors, noise and ranks as the same sentences would with each variant written as its head.
11. With `--quote-words N`, no example has more than N words, and it's marked as shortened exactly when words of its sentence were left out. The option changes no count, neighbor, noise or rank, nor which sentences are chosen, nor their order.
12. A warning changes neither the report nor the exit code.
13. No pipe is read twice.

## Other rules
Words and sentences:
- A word is a run of letters, digits and combining marks. An apostrophe may be inside it, before a letter or a digit. Soft hyphens and zero-width joiners never split a word, or begin or end one.
- Words are counted in lower case and Unicode's NFKC, so "ﬁrſt" is "first". ’ counts as '. Soft hyphens are dropped, and so are any line break and spaces inside a word.
- A word goes on across a soft hyphen and one line break other than U+2029, if a letter or a digit comes next. U+0020 and tabs may surround the break. Joiners and more soft hyphens may stand beside the hyphen or before that letter.
- A line break is LF, CR LF (one break), a lone CR, U+2028 or U+2029, and two with only spaces between them are a blank line. Line numbers count a file's or a list's LFs, as `grep -n` does, or all its breaks if it has no LF. That includes those inside words.
- A form feed, a vertical tab and U+0085 are spaces and not line breaks, but a vertical tab or U+0085 also keeps its sentence from being quoted.
- A sentence ends at a stop (. ! ? … and their like in some other scripts) before a space, at a blank line, at U+2029, at the end of a file, or after 200 words. With `--lines`, it also ends at every line break that isn't inside a word. A period after a single ASCII letter other than I, or after an English title such as Mr, isn't a stop, even if the title has a soft hyphen or is broken at one. All this goes by the text as written, whatever is merged.
- A sentence has no spaces around it. What has no word and ends as a sentence would, such as a row of stars before a blank line, is part of none.

Periods and lists:
- Every file below a folder is read, except where its name or a folder's begins with a dot. A file that can't be read or isn't UTF-8, or a link to a folder, fails the run.
- OLD and NEW can't be the same file, folder or pipe, under any names, and neither can be inside the other. An open file that has no name left may be given as /dev/fd/N, and isn't inside any folder.
- One pipe given as two lists, or as a list and a period, under any names, exits with 2 before anything is read. The message has both names. A device, such as /dev/null, may be several lists.
- In a list, every line break ends the line, even after a soft hyphen, and only U+0020 and tabs separate entries. A leading byte order mark is skipped. An entry is normalized as a corpus's words are, and can have nothing around it, so `Mr.` and `'tis` are refused. A bad or unreadable list is reported before the periods are read.
- Lines of variants add up, in any order and across lists. Repeats, and a word listed as its own variant, are harmless. A word that would end at two heads, or any circle, exits with 2, even if the corpus lacks those words.

The report:
- A window stops where a half breaks off.
- Only ranked words can be neighbors, and there have to be at least two more of them than `--neighbors`.
- Words whose profiles have nothing in common aren't neighbors, so a list may be short. The places that one list has and the other lacks count as changed.
- Equal changes are ranked by less noise. Remaining ties, there and among neighbors, go to the commoner word, and then by spelling.
- The first `--word` that can't be shown decides the message. An ignored word is said to be ignored, however rare it is, and one that's too rare gets its counts. Both are named by their heads. Any other value that finds no uses and isn't exactly one word is quoted as it was typed.
- The text report gives a word's forms if either period uses a variant of it, and writes their counts as it does others: `mous 1,200, mouse 8`. Forms go commonest first, and then by spelling.
- With `--variants`, JSON always has "forms", and with either option for ignoring, the report counts the ignored words. Both hold even if the lists are empty.
- Each warning that applies is given once, in README.md's order. A run that fails gives none, even if only writing the report failed.

Examples:
- Examples of 6 to 35 words are preferred, and then those that best show what the word shares with the neighbors it has only in that period. No sentence is quoted twice for a word in one period, but different ones may read the same once they're shortened.
- A sentence with control characters that could take over a terminal is counted but never quoted, even in part, so a word may have fewer examples than were asked for.
- A quote keeps its line breaks, even inside a word. JSON has its exact bytes. The text report puts `> ` before each of its lines, and writes LF for a lone CR or U+2028, but CR LF as it is.
- Where `--quote-words N` can't keep a sentence's first N words, the word's first use has N/2 before it, rounded down, or more if the sentence ends too soon, and the quote starts right at a word. Otherwise it keeps the opening punctuation. A shortened quote always stops right after a word, even the sentence's last, and gets no dots.
