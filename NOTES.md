# Notes

## Rules that must always hold
1. Students never see material that's marked for teachers: not a title, a heading, a word, an answer, an excerpt or a count.
2. No page is larger than the byte limit.
3. I can reach every indexed word from the front page, by exactly one chain of prefixes.
4. An excerpt is an exact passage of its book, and contains the word that I looked up.
5. Nothing is dropped to make a page fit: a word lists every book that has it, and every book can be read to its end.
6. A build refuses a folder that has a file of my own in it by the time the last page is written. A file that I add after that is lost, and so are my edits to built pages. Each folder is replaced whole or left as it was, but the students' stays new if the teachers' build then fails.
7. Every paragraph of a book with headings is in exactly one section, and the contents lead to each section once.
8. A section that's listed for a word has it as often as it says, and its link lands on the word.
9. Each answer has one whole blank in the students' book, where the answer stood, and the text around it is all there, in order.
10. What an answer says, and how long it is, make no difference to the students' pages.
11. Each row of a table is one line, so no book takes its audience from another. That holds for every kind of line break, and for the header, columns that aren't read and rows that are otherwise blank.

The rest of this page has the rules that neither SPEC.md nor README.md gives.

## The tables and the alphabet
- A table needs its header line, even if it has no rows.
- A file can be listed only once. It has to be inside the library folder, and links there aren't followed.
- Subjects that differ only in case share a shelf. A grade is any whole number from 0, and ranges such as 3-5 are refused.
- The spaces around a form or a base may be of any kind. The hyphen before an ending is a single `-`, right against the word.
- Each letter of the alphabet is one character. Letters that it doesn't list come after it, in Unicode's order.

## The texts
- A line ends at LF, CR, a vertical tab or a form feed. Unicode's other separators, such as U+2028, count as spaces. The line numbers in messages about a text count only LF.
- A heading is shown without its `#` signs. Both a heading and a teachers' answer lose the spaces, of any kind, at their ends.
- An empty answer is shown to teachers as `[]`. A paragraph with answers is shown and linked to as if its blanks or brackets had been typed, with no styling.
- An empty heading or an unclosed answer is refused with its file and the line where it starts, whoever it's for. A heading with only spaces or zero-width characters is empty.
- A lesson belongs to the last chapter before it, if any.
- If all of a book's headings are in teachers' passages, it's a book without headings for students.

## Words
- A word is a run of letters in any script. Digits, hyphens and apostrophes separate words, and numbers aren't indexed.
- Lookup ignores case, invisible characters such as soft hyphens, and whether й was typed as one character or two.
- Only the texts are indexed, with their headings, and not the catalog's titles or authors. The name Эхлэл is neither indexed nor counted. No word is too common to index.
- Every form is listed under its own prefix, and so are the table's other spellings of an indexed word.
- As few endings come off as will leave a known word, longest first, and then the same is tried on that word. Endings of one length are tried in the table's order. Words whose replacements lead in a circle are listed under the first of them in Unicode's order.
- A use that doesn't make a known word is still counted. In both editions, a word can touch an answer's marks even if it ends a heading, or has only invisible characters between it and them.

## The pages
- Books with the word in their title rank first. Then they go by uses of the word, divided by the book's length plus the average length, in whole words. Ties, and shelves, are in order of title, and equal titles keep the catalog's order.
- A word's best sections are those with it in their own heading, then those with the most uses, then the earliest. Each has its name, a lesson's chapter and its count, and links to the paragraph, or the piece of a long one, with its first use.
- The excerpt is from the first occurrence that has the most text around it that can be quoted, and in a book with headings, from the best section. It never crosses a line break or a mark, and leaves out the spaces, of any kind, beside an answer's marks. Dots stand for whatever else the reading page has in that paragraph, even just a blank or a bracket, so teachers get "…зуун…" from `[[=зуун]]` alone on its line.
- A book's match stays on one page if there's room, and otherwise goes on over the next. That of a book without headings is never divided, and stops the build if it can't fit.
- A paragraph that's too long for a page is cut after a space of any kind, or else as late as README.md's limit on cuts allows. A word or a blank that doesn't fit beside its book's title stops the build. A section's name is never cut, and in a word's list a lesson's has to fit together with its chapter's.
- Each reading page of a book with headings links back to the first page of its contents. Lessons are set in there, even those with no chapter.
- `--max-bytes` has no effect on `--outline`.

## The built folders
- `edition.txt` in a built folder says who it's for, and lists its pages. It isn't a page, so the byte limit doesn't apply to it. A build for the other audience is refused there, and so is any build if the list is missing.
- Empty folders, `.DS_Store`, `Thumbs.db` and `desktop.ini` go with the old pages.
- In one build, neither audience's folder may be inside the other's, even by a link or a name in another case.
