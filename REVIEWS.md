# Reviews

## 2027-01-08, after "Blanks in exercises" (d720481)

**No bug found.**

### For the owner to decide
1. **A page can end inside a blank** (the open question in NOTES.md). With `1+1=[[=2]];` 200 times on one line and `--max-bytes 1500`, one page ends `1+1=___` and the next starts `__;`, so a student sees two blanks for one answer. Numbers are cut too, which neither README.md nor NOTES.md mentions. With `12+13=[[=25]];` 200 times and `--max-bytes 2000`, a page starts `2+13=_____`, which is a different sum. Both need a stretch with no space that's longer than a page. Should blanks and numbers stay whole, as words do?
2. **An excerpt can be the bare word.** In this book, ус is quoted as "…ус…", though the first line would have said more. The rules allow it. Should an excerpt also be cut at punctuation, where there's no space within 80 bytes?

       Ус бол амьдрал.
       хонь,ямаа,үхэр,адуу,тэмээ,сарлаг,цаа,нохой,муур,ус,өвс,тэжээл,хужир,хашаа,бууц,худаг,бэлчээр,өвөлжөө

3. **An exercise with answers can't be put inside a teachers' passage.** This text is refused with "line 1: this [[ has no partner", though the librarian can see one. Nothing leaks, but neither the message nor README.md says that marks can't be nested. Should they say so, or should it be allowed?

       [[Багшид:
       тайлбар
       2 + 2 = [[=4]]
       ]]

4. **A stopped build leaves teachers' pages in a hidden folder.** After SIGTERM or SIGKILL during `--teachers t`, 961 files were left in `.partial-tree-of-t`, beside `t`, until the next build of `t`. Both built folders were intact. Someone who removes `t` and shares the folder above it would share those too. Should README.md warn of it?

These limits in README.md could also hurt someone. You accepted them in "Chapters and lessons", and they still behave as described:
- After a build in `o`, `finding-pages lib other --teachers o/staff` puts the answers inside the students' folder, with no warning.
- A copy of a teachers' book can be listed for students.
- `m=[[1,2],[3,4]]` reaches students as `m=`.
- An edit to a built page is lost, and a failed teachers' build leaves new students' pages beside old teachers' ones.
- `сур[[=гуу]]ль` can't be looked up as сургууль, nor кни́га as книга.

### What was tried
- 600 random libraries with answers, teachers' passages, headings, mixed line ends and limits from 1,300 bytes up. For the 585 that built, both editions' HTML matched a separate model: the text, contents, prefixes, counts, ranks, sections, excerpts, links and sizes. Changing the answers and the teachers' passages left the students' pages identical. The rest were refused, 11 for an empty heading and 4 for too small a limit.
- Text that resembles marks or headings, unclosed answers, HTML in an answer, control characters, other scripts and encodings, odd tables, and one file under two spellings of its path.
- Folders that were swapped, nested, linked or the library itself, a kill, two builds at once, and a file added during a build.
- 500 books with headings and answers (100 MB, 23 s), 10,000 short books (2 s), 500,000 answers on a line (under 1 s), 200,000 headings (1 s), and 300,000 words beside 7,000 Chinese characters (10 s). These times are from `stet build`, and not a release.

Not tried: a browser, a phone, a memory card or Windows. One attempt to add a file between the last check and the swap missed that moment.
