# Notes

## Open questions
- SPEC.md doesn't say what a corpus looks like. Each period is taken to be a plain UTF-8 text file, or a folder of them, in a language that puts spaces between its words.

## Rules that must always hold
1. Every word count is exact.
2. Every example is quoted unchanged, from the period that it's listed under, and has the word in it.
3. A word that's too rare in either period is never ranked.
4. A change that's no larger than the measured noise is always marked.
5. Similarities match a plain version's within 0.0001, and no closer neighbor is passed over.
6. A word whose neighbors changed more is never ranked below one whose neighbors changed less.
7. The same texts and options give the same report, on any number of cores.
