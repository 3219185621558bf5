# Notes

## Rules that must always hold
1. Students never see material that's marked for teachers: not a title, a heading, a word, an answer, an excerpt or a count.
2. No page is larger than the byte limit.
3. I can reach every indexed word from the front page, by exactly one chain of prefixes.
4. An excerpt is an exact passage of its book, and contains the word that I looked up.
5. Nothing is dropped to make a page fit: a word lists every book that has it, and every book can be read to its end.
6. A build refuses a folder that has a file of my own in it by the time the last page is written. A file that I add after that is lost, and so are my edits to built pages. Each folder is replaced whole or left as it was, but the students' stays new if the teachers' build then fails.
7. Every paragraph of a book with headings is in exactly one section, and the contents lead to each section once.
8. A section that's listed for a word has it as often as it says, and its link lands on the word.
9. Each answer has one whole blank in the students' book, where the answer stood, and the text around it is all there, in order.
10. What an answer says, and how long it is, make no difference to the students' pages.
11. Each row of a table is one line, so no book takes its audience from another.

## Answers
- A teachers' passage that opens with `[[=` is an answer. Students get `_____` in its place. Teachers get it in single square brackets, without that `=` or spaces of any kind at its ends, and `[]` if it's empty.
- An answer doesn't end its paragraph, which is shown and linked to as if it had been typed that way, with no styling. A page never ends inside a blank, though it can inside typed underscores, or a teacher's answer in brackets.
- An excerpt stops at an answer's marks, without spaces of any kind beside them. Dots stand for whatever else the reading page has in that paragraph, even just a blank or a bracket, so teachers get "…зуун…" from `[[=зуун]]` alone on its line.
- An answer's marks separate words, and teachers can look up its words.
- In both editions, a word inside an answer or touching its marks is listed and counted, but that use doesn't make it a known word. That includes a heading's last word, and one with only invisible characters between it and the marks.
- An answer is never a heading. One on a heading's line ends the heading and starts the next paragraph, so `# [[=5]]` is an empty heading.
- An answer that doesn't close on the line where it opens is refused with its file and that line, whoever the book is for.

## Chapters and lessons
- A line that starts with `# ` heads a chapter, and one that starts with `## ` a lesson. Only an opening `[[` may come before that. The heading is the rest of the line, up to any mark, without spaces of any kind at its ends. It's shown without its `#` signs, and indexed like any paragraph.
- An empty heading is refused with its file and line, whoever it's for. One with only spaces or zero-width characters is empty.
- A section runs from a heading to the next. A lesson belongs to the last chapter before it, if any. Text before the first heading is the section Эхлэл, whose name is neither indexed nor counted.
- A heading in a teachers' passage exists only for teachers. If a book has no others, it's a book without headings for students.
- From a shelf, a book with headings opens on its contents, and each of its reading pages links back to their first page. Lessons are set in, even those with no chapter.
- Under a book with headings, a word lists its best three sections: those with it in their own heading, then by most uses, then the earliest. Each has its name, a lesson's chapter and its count, and links to the paragraph, or the piece of a long one, with its first use.
- A book's match stays on one page if there's room, and otherwise goes on over the next. That of a book without headings is never divided, and stops the build if it can't fit.
- A section's name is never cut. One that can't fit stops the build, and in a word's list a lesson's has to fit together with its chapter's.
- `--outline` prints an edition's titles and sections, with their numbers of words. It lays out no pages, so `--max-bytes` has no effect on it.

## Other rules
- A word is a run of letters in any script. Digits, hyphens and apostrophes separate words, and numbers aren't indexed.
- Lookup ignores case, invisible characters such as soft hyphens, and whether й was typed as one character or two. Excerpts keep what was written.
- Only the texts are indexed, and not the catalog's titles or authors. No word is too common to index.
- Each letter of the alphabet is one character. Letters that it doesn't list come after it, in Unicode's order.
- Every form is listed under its own prefix, and so are the table's other spellings of an indexed word.
- As few endings come off as will leave a known word, longest first, and then the same is tried on that word. Endings of one length are tried in the table's order. Words whose replacements lead in a circle are listed under the first of them in Unicode's order.
- Books with the word in their title rank first. Then they go by uses of the word, divided by the book's length plus the average length, in whole words. Ties, and shelves, are in order of title, and equal titles keep the catalog's order.
- The excerpt is from the first occurrence that has the most text around it that can be quoted, up to 80 bytes on each side. In a book with headings, it's chosen within the best section. It never crosses a line break or a mark.
- A paragraph that's too long for a page is cut after a space of any kind, or else as late as it can be outside a word, a blank or a run of the digits 0 to 9. A run that's too long for any page is cut where the page is full. A word or a blank that doesn't fit beside its book's title stops the build.
- A line ends at LF, CR, a vertical tab or a form feed. Unicode's other separators, such as U+2028, count as spaces. The line numbers in messages about a text count only LF.
- A mark for teachers, other than an answer's, ends the paragraph in both editions.
- Subjects that differ only in case share a shelf. A grade is any whole number from 0, and ranges such as 3-5 are refused.
- A table needs its header line, even if it has no rows.
- A cell with a line break of any kind is refused, with the line where its row starts. That includes the header, columns that aren't read, and rows that are otherwise blank.
- A form or a base is one word, with nothing around it but spaces of any kind. Only an ending's form may start with a hyphen, and that's a single `-`, right against the word.
- A file can be listed only once. It has to be inside the library folder, and links there aren't followed.
- `edition.txt` in a built folder says who it's for, and lists its pages. It isn't a page, so the byte limit doesn't apply to it. A build for the other audience is refused there, and so is any build if the list is missing.
- Empty folders, `.DS_Store`, `Thumbs.db` and `desktop.ini` go with the old pages.
- In one build, neither audience's folder may be inside the other's, even by a link or a name in another case.
