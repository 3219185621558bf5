# Reviews

## 2027-01-08, a second review (ecd2fef)

**Two bugs found,** both in reading the librarian's tables.

### Bugs
1. **Two stray quotes in books.csv give students a teachers' book.** Copy sample/, and replace its books.csv with this, in which `"` is typed as a ditto mark for the author:

       file,title,author,subjects,grades,audience
       texts/nature.txt,Байгаль 5,Б. Бат,Байгаль,5,students
       texts/exam.txt,Шалгалтын түлхүүр,",Байгаль,5,teachers
       texts/water.txt,Усны эргэлт,",Байгаль,5,students

   - **Right:** the catalog is refused with its line, as it is for a single stray quote, or else the exam stays hidden. Its line says `teachers`, and by SPEC.md such material never appears in the students' pages.
   - **Seen:** `finding-pages lib out` exits with 0 and "2 books for students". The exam key's whole text, "Нэгдүгээр даалгаврын хариу: ус тэг хэмд хөлдөнө.", is in `out/books/1/1-1.html` and in the excerpts. Its author is shown as `,Байгаль,5,teachers texts/water.txt,Усны эргэлт,`, and the book Усны эргэлт is missing.
   - It also happens if the exam's title only opens a quote, and the next title only closes one. Both need a catalog that's edited by hand. Strictly, they're valid CSV with a cell of two lines, but no librarian would have meant that.

2. **A form with a digit in forms.csv silently becomes a different word.** Take one book, `Энэ ном 5-р ангид зориулагдсан.` ("This book is for the 5th grade"), and this table, which says that "1st" is a spelling of "first":

       kind,form,base
       spelling,1-р,нэгдүгээр

   - **Right:** the row is refused as "isn't one word", as `и-мэйл` and `H2O` are, since by NOTES.md a word is a run of letters. In any case, the book isn't listed under нэгдүгээр, since it has neither of the two spellings.
   - **Seen:** the build exits with 0. Нэгдүгээр lists the book with 1 use, and quotes "Энэ ном 5-**р** ангид зориулагдсан." Likewise, `spelling,м2,квадрат` lists `Модны өндөр 5 м.` under квадрат, and `spelling,O2,хүчилтөрөгч` counts the point in `O цэг` as oxygen.

### For the owner to decide
1. **A blank inside a word changes the lookup of other books.** The rules allow it, but README.md only warns that the word itself is split. With the sample's table, сургууль lists both `Манай сургууль том.` and a second book, `Сургуулийн захирал ирэв.` Add a third with the spelling exercise `сургуул[[=ь]]`, and students find the second only under "сургуул". In the same way, `хо[[=нь]]` joins other books' хот (town) and хог (rubbish) under "хо". Should a scrap beside a blank count as a known word?
2. **Invisible differences in the catalog reach the shelves.** `Газар зүй` typed with one space, two spaces and a no-break space makes three shelves, each with only some of the books. A title that's just a no-break or zero-width space is accepted, and its link has no visible text. Should such spaces be evened out?
3. **Numbers in titles sort by their digits,** so `М 10` is shelved before `М 2`. Should they go by value?

One limit that you've accepted has now been seen: with the swap held up for two seconds, a file added after the last check was deleted, and the build exited with 0.

### What was tried
- 30 odd catalogs (quotes, CR line ends, tabs, repeated or extra columns, odd grades), and rows of forms.csv with digits, hyphens or conflicts.
- Every limit from 1 to 2,000 on the sample, and some huge ones. Both editions build from 944 up, and smaller limits are refused cleanly. At every fifth limit, all pages were within it and reachable, with no broken link or anchor.
- The same crawl on a book of 39,813 different characters, each alone, inside a word and before a combining mark. No form was listed twice.
- 17 files of someone's own in a built folder, with names that are hidden, not UTF-8, 300 folders deep or like a page's. Each stopped the build and was kept. An `edition.txt` that was cut short also stopped it, and a private teachers' folder stayed private when it was rebuilt.
- 114 rebuilds on the real disk, each with a failure injected into a read, write, flush, rename or other file call. All left the old pages or the new, whole, and the next build worked.
- 2,455 endings and 50,000 spellings on 329,000 forms (9 s), a 55 MB book on one line (2 s), 20,000 books with a subject and a grade each of their own (2 s), and words that share 20,000 letters (under 1 s). These times are from `stet build`.

Not tried: a browser, a phone, a memory card or Windows.

## 2027-01-08, after "Blanks in exercises" (d720481)

**No bug found.**

### For the owner to decide
1. **A page can end inside a blank** (the open question in NOTES.md). With `1+1=[[=2]];` 200 times on one line and `--max-bytes 1500`, one page ends `1+1=___` and the next starts `__;`, so a student sees two blanks for one answer. Numbers are cut too, which neither README.md nor NOTES.md mentions. With `12+13=[[=25]];` 200 times and `--max-bytes 2000`, a page starts `2+13=_____`, which is a different sum. Both need a stretch with no space that's longer than a page. Should blanks and numbers stay whole, as words do?
2. **An excerpt can be the bare word.** In this book, ус is quoted as "…ус…", though the first line would have said more. The rules allow it. Should an excerpt also be cut at punctuation, where there's no space within 80 bytes?

       Ус бол амьдрал.
       хонь,ямаа,үхэр,адуу,тэмээ,сарлаг,цаа,нохой,муур,ус,өвс,тэжээл,хужир,хашаа,бууц,худаг,бэлчээр,өвөлжөө

3. **An exercise with answers can't be put inside a teachers' passage.** This text is refused with "line 1: this [[ has no partner", though the librarian can see one. Nothing leaks, but neither the message nor README.md says that marks can't be nested. Should they say so, or should it be allowed?

       [[Багшид:
       тайлбар
       2 + 2 = [[=4]]
       ]]

4. **A stopped build leaves teachers' pages in a hidden folder.** After SIGTERM or SIGKILL during `--teachers t`, 961 files were left in `.partial-tree-of-t`, beside `t`, until the next build of `t`. Both built folders were intact. Someone who removes `t` and shares the folder above it would share those too. Should README.md warn of it?

These limits in README.md could also hurt someone. You accepted them in "Chapters and lessons", and they still behave as described:
- After a build in `o`, `finding-pages lib other --teachers o/staff` puts the answers inside the students' folder, with no warning.
- A copy of a teachers' book can be listed for students.
- `m=[[1,2],[3,4]]` reaches students as `m=`.
- An edit to a built page is lost, and a failed teachers' build leaves new students' pages beside old teachers' ones.
- `сур[[=гуу]]ль` can't be looked up as сургууль, nor кни́га as книга.

### What was tried
- 600 random libraries with answers, teachers' passages, headings, mixed line ends and limits from 1,300 bytes up. For the 585 that built, both editions' HTML matched a separate model: the text, contents, prefixes, counts, ranks, sections, excerpts, links and sizes. Changing the answers and the teachers' passages left the students' pages identical. The rest were refused, 11 for an empty heading and 4 for too small a limit.
- Text that resembles marks or headings, unclosed answers, HTML in an answer, control characters, other scripts and encodings, odd tables, and one file under two spellings of its path.
- Folders that were swapped, nested, linked or the library itself, a kill, two builds at once, and a file added during a build.
- 500 books with headings and answers (100 MB, 23 s), 10,000 short books (2 s), 500,000 answers on a line (under 1 s), 200,000 headings (1 s), and 300,000 words beside 7,000 Chinese characters (10 s). These times are from `stet build`, and not a release.

Not tried: a browser, a phone, a memory card or Windows. One attempt to add a file between the last check and the swap missed that moment.
