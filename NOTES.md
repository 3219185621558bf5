# Notes

## Open questions
- Rule 6 has a gap. The old folder is last checked when every page has been written. A file that's put there after that, while the new pages are flushed to the disk and swapped in, is deleted with the old pages. That took about a second for 500 books, and takes longer on a slow disk. Closing the gap means keeping the old folder beside the new one, and so letting the program write outside the folders that it's given. Is that wanted?
- Rule 6 holds for each folder by itself. If the teachers' build fails, the command exits with 1, but the students' pages are already new. Should they wait for the teachers'?
- An edit to a built page, such as a greeting added to index.html, is lost at the next build. Should that be refused too? It would mean reading every old page.
- Only the two folders on one command line are compared. After a build in `out`, `finding-pages LIBRARY other --teachers out/staff` puts the teachers' pages inside those students' pages. Noticing that means letting the program read the folders above its own. Is that wanted?
- The brief doesn't say how material is marked for teachers. Here a whole book is marked in the catalog, and a passage, such as an answer, by `[[` and `]]`.
  - There's no way to write those for students, so a matrix such as `[[1,2],[3,4]]` is hidden without warning. Would a rarer mark be better?
  - A mark inside a word, as in `сур[[гуу]]ль`, splits it, so even teachers can't look that one up. Should their edition join it?
  - A copy of a teachers' book under another name can be listed for students. Should equal texts be refused?
- Will the librarian use Windows? Stet's documentation says that a folder can't be replaced on NTFS, so the old one would have to be removed before each build. That hasn't been tried.
- A stress mark (кни́га) or a Latin letter that looks Cyrillic makes a different word. Should lookup ignore those? Today each needs a `spelling` row.
- It gives no byte limit. The default is 16,000 bytes, and hasn't been tried on the school's phones.
- It doesn't say whether the pages should hold the books too. They do, because a link to the librarian's own file would show the teachers' passages, and could be too large for a phone.
- The Mongolian labels and the sample's table of endings need a native speaker's review. The table is only a start.

## Rules that must always hold
1. Students never see material that's marked for teachers: not a title, a word, an excerpt or a count.
2. No page is larger than the byte limit.
3. I can reach every indexed word from the front page, by exactly one chain of prefixes.
4. An excerpt is an exact passage of its book, and contains the word that I looked up.
5. Nothing is dropped to make a page fit: a word lists every book that has it, and every book can be read to its end.
6. A build never destroys my own files, and one that fails leaves the last pages as they were.

## Other rules
- A word is a run of letters in any script. Digits, hyphens and apostrophes separate words, and numbers aren't indexed.
- Lookup ignores case, invisible characters such as soft hyphens, and whether й was typed as one character or two. Excerpts keep what was written.
- Only the texts are indexed, and not the catalog's titles or authors. No word is too common to index.
- Each letter of the alphabet is one character. Letters that it doesn't list come after it, in Unicode's order.
- Every form is listed under its own prefix, and so are the table's other spellings of an indexed word.
- As few endings come off as will leave a known word, longest first, and then the same is tried on that word. Endings of one length are tried in the table's order. Words whose replacements lead in a circle are listed under the first of them in Unicode's order.
- Books with the word in their title rank first. Then they go by uses of the word, divided by the book's length plus the average length, in whole words. Ties, and shelves, are in order of title, and equal titles keep the catalog's order.
- The excerpt is from the first occurrence that has the most text around it, up to 80 bytes on each side. It never crosses a line break or a mark.
- A paragraph that's too long for a page is cut after a space of any kind, or else between words. A word that doesn't fit beside its book's title stops the build.
- A line ends at LF, CR, a vertical tab or a form feed. Unicode's other separators, such as U+2028, count as spaces.
- A mark for teachers ends the paragraph, in both editions.
- Subjects that differ only in case share a shelf. A grade is any whole number from 0, and ranges such as 3-5 are refused.
- A table needs its header line, even if it has no rows.
- A file can be listed only once. It has to be inside the library folder, and links there aren't followed.
- `edition.txt` in a built folder says who it's for, and lists its pages. It isn't a page, so the byte limit doesn't apply to it. A build for the other audience is refused there, and so is any build if the list is missing.
- Empty folders, `.DS_Store`, `Thumbs.db` and `desktop.ini` go with the old pages, as do edits to the pages themselves.
- In one build, neither audience's folder may be inside the other's, even by a link or a name in another case.
- The students' folder is saved before the teachers', and stays updated if the teachers' then fails.
