# Notes

## Open questions
- The brief doesn't say how material is marked for teachers. Here a whole book is marked in the catalog, and a passage, such as an answer, by `[[` and `]]`.
- It gives no byte limit. The default is 16,000 bytes, and hasn't been tried on the school's phones.
- It doesn't say whether the pages should hold the books too. They do, because a link to the librarian's own file would show the teachers' passages, and could be too large for a phone.

## Rules that must always hold
1. Students never see material that's marked for teachers: not a title, a word, an excerpt or a count.
2. No page is larger than the byte limit.
3. I can reach every indexed word from the front page, by exactly one chain of prefixes.
4. An excerpt is an exact passage of its book, and contains the word that I looked up.
5. Nothing is dropped to make a page fit: a word lists every book that has it, and every book can be read to its end.
6. A build never destroys my own files, and one that fails leaves the last pages as they were.
