// How an exercise's answers are shown, cut, quoted and indexed.
import server/scenarios { read_file, run_command, write_file }
import ../scraping { between, without_tags }
import ./machine { Sample, all_files, exercise, file_has, printed, with_library }

fn files_in(folder: Str) -> Map<Text, List<u8>> {
  var files = all_files()
  files.retain((path, _) => path.starts_with("{folder}/"))
  files
}

test "a row of sums has blanks for students, whatever its answers say" with scenarios {
  with_library(exercise("Бодлого бод.\n2 + 3 = [[=5]], 4 + 4 = [[=8]].\nДууслаа.\n"), () => {
    expect run_command("in out --teachers staff") == printed("""
      out: 1 book for students on 7 pages (4,678 bytes, largest 1,023)
      staff: 1 book for teachers on 7 pages (4,947 bytes, largest 1,062)
      """)
    expect file_has("out/books/0/0-1.html", "<p id='p1'>2 + 3 = _____, 4 + 4 = _____.</p>")
    expect file_has("staff/books/0/0-1.html", "<p id='p1'>2 + 3 = [5], 4 + 4 = [8].</p>")

    first_pages = files_in("out")
    write_file(
      "in/a.txt",
      "Бодлого бод.\n2 + 3 = [[=хоёр дээр гурвыг нэмбэл тав]], 4 + 4 = [[=]].\nДууслаа.\n",
    )
    expect run_command("in out")
      == printed("out: 1 book for students on 7 pages (4,678 bytes, largest 1,023)")
    expect files_in("out") == first_pages
  })
}

test "answers can stand alone, side by side, and next to headings and other marks" with scenarios {
  text = "[[=1]] + 1 = 2\r\n  [[= 12 ]]  \r\n3 [[=<]] 4\r\n[[=1]][[=0]] [[=]]\r\n"
    + "6 [[=7]] [[8]] 9 [[ =5]] 10\r\n## 2 [[=3]] + 4\r\n[[=# 5]]# 6"
  with_library(exercise(text), () => {
    expect run_command("in out --teachers staff") == printed("""
      out: 1 book for students on 5 pages (3,285 bytes, largest 825)
      staff: 1 book for teachers on 5 pages (3,504 bytes, largest 888)
      """)
    expect file_has("staff/books/0/0-1.html", ">3 [&lt;] 4</p>")
  })
}

test "a long row of sums is cut as if it had been typed that way" with scenarios {
  sums = List.filled_by(80, at => "{at + 1} + {at + 1} = [[={2 * (at + 1)}]]").join("; ")
  with_library(exercise("Бод.\n{sums}.\n"), () => {
    expect run_command("in out --teachers staff --max-bytes 1500") == printed("""
      out: 1 book for students on 8 pages (6,226 bytes, largest 1,419)
      staff: 1 book for teachers on 8 pages (6,485 bytes, largest 1,420)
      """)

    with_answers = files_in("staff")
    write_file("in/a.txt", "Бод.\n{sums.replace("[[=", "[").replace("]]", "]")}.\n")
    expect run_command("in out --teachers staff --max-bytes 1500").exit_code == 0
    expect files_in("staff") == with_answers
  })
}

// How often this text is on the students' reading pages.
fn count_in_books(part: Str) -> Int {
  files_in("out/books").keys().filter_map(path => read_file(path)).sum(page => page.count(part))
}

test "a page doesn't end inside a blank, even with no space to end at" with scenarios {
  (sum, count) = each(("1+1=[[=2]];", 200), ("[[=1]],", 400))
  with_library(exercise(sum.repeat(count)), () => {
    expect run_command("in out --max-bytes 1500").exit_code == 0
    expect count_in_books("_____") == count
  })
}

test "a page doesn't end inside a number, even with no space to end at" with scenarios {
  with_library(exercise("{"125+130=[[=255]];".repeat(150)}\n", subject: "Хэл"), () => {
    expect run_command("in out --max-bytes 1500")
      == printed("out: 1 book for students on 7 pages (6,309 bytes, largest 1,419)")
    for part in ["125", "130", "_____"] { expect count_in_books(part) == 150 }
  })
}

test "a number that's too long for any page is cut, and the next stays whole" with scenarios {
  long = "1234567890".repeat(50)
  sevens = "7".repeat(200)
  with_library(exercise("Тоо:{long}+{sevens}=[[=8]]\n", subject: "Хэл"), () => {
    expect run_command("in out --teachers staff --max-bytes 1000") == printed("""
      out: 1 book for students on 9 pages (6,141 bytes, largest 920)
      staff: 1 book for teachers on 9 pages (6,490 bytes, largest 920)
      """)
    expect count_in_books(long) == 0 and count_in_books(sevens) == 1
  })
}

// The excerpts on an edition's first page of words, with their dots.
fn excerpts_in(folder: Str) -> List<Text> {
  page = read_file("{folder}/words/0/0-1.html") else panic("it was built")
  between(page, "<br>", "</p>").map(without_tags)
}

test "an excerpt stops at an answer, but not at typed underscores or brackets" with scenarios {
  text = "Ус [[=зуун]] хэмд буцална.\nУс урсана.\nНар _____ [тод] гэрэлтэнэ.\n"
  with_library(exercise(text, subject: "Хэл"), () => {
    expect run_command("in out --teachers staff") == printed("""
      out: 1 book for students on 11 pages (7,628 bytes, largest 1,779)
      staff: 1 book for teachers on 12 pages (8,824 bytes, largest 1,982)
      """)

    common: List<Text> = ["…хэмд буцална.", "Нар _____ [тод] гэрэлтэнэ.", "Ус урсана."]
    expect Set.of(excerpts_in("out")) == Set.of(common)
    expect Set.of(excerpts_in("staff")) == Set.of(common + ["…зуун…"])
    expect file_has("out/books/0/0-1.html", ">Ус _____ хэмд буцална.</p>")
    expect file_has("staff/books/0/0-1.html", ">Ус [зуун] хэмд буцална.</p>")
  })
}

test "an excerpt leaves out the spaces beside an answer" with scenarios {
  text = "[[=1]]\n  Ус\u{a0}\t[[=\u{a0}зуун ]]\u{a0} хэмд  [[=]] буцална.\n[[=уур]]\n"
  with_library(exercise(text, subject: "Хэл"), () => {
    expect run_command("in out --teachers staff") == printed("""
      out: 1 book for students on 8 pages (5,063 bytes, largest 995)
      staff: 1 book for teachers on 9 pages (6,354 bytes, largest 1,358)
      """)

    for quoted in ["Ус…", "…хэмд…", "…буцална."] {
      expect excerpts_in("out").has(quoted) and excerpts_in("staff").has(quoted)
    }
  })
}

test "an answer's marks separate words, and only teachers have its own" with scenarios {
  text = "# Ус\nУс [[=зуун]] хэмд буцална.\n## Үг [[=нөх]] бич\nсур[[=гуу]]ль\n[[=# Хариу]]\n"
  with_library(exercise(text), () => {
    expect run_command("in --outline students") == printed("Дасгал\n  Ус (4)\n    Үг (4)")
    expect run_command("in --outline teachers") == printed("Дасгал\n  Ус (5)\n    Үг (7)")

    expect run_command("in out --teachers staff").exit_code == 0
    expect file_has("out/words/0/0-1.html", "<br>…<q><b>хэмд</b> буцална.</q></p>")
    expect file_has("staff/words/0/0-1.html", "<br>…<q><b>зуун</b></q>…</p>")
  })
}

test "a spelling exercise leaves other books' words where they were" with scenarios {
  sample = Sample {
    forms: "kind,form,base\nending,т,\nending,г,\nending,ийн,\nending,ийн,ь\n",
    books: [
      ("a.txt,Аялал,,Хэл,2,students", "Манай сургууль том.\nХот цэвэр.\n"),
      ("b.txt,Бичиг,,Хэл,2,students", "Сургуулийн хог.\n"),
      ("c.txt,Дасгал,,Хэл,2,students", "сургуул[[=ь]]\nхо[[=нь]]\n[[=хо]]ол\n"),
    ],
  }

  with_library(sample, () => {
    expect run_command("in out --teachers staff") == printed("""
      out: 3 books for students on 13 pages (9,736 bytes, largest 2,196)
      staff: 3 books for teachers on 15 pages (11,740 bytes, largest 2,544)
      """)

    for folder in ["out", "staff"] {
      for headword in ["хо", "хог", "хот", "сургуул"] {
        expect file_has("{folder}/words/0/0-1.html", ">{headword}</h2>")
      }
    }
  })
}

test "a heading's last word is a known word, unless it touches an answer" with scenarios {
  sample = Sample {
    forms: "kind,form,base\nending,т,\nending,г,\nending,ын,\n",
    books: [
      ("a.txt,Аялал,,Хэл,2,students", "Хот, хог, номын сан.\n"),
      ("b.txt,Дасгал,,Хэл,2,students", "# Хо[[=нь]]\n## Ном [[=унших]]\n"),
    ],
  }

  with_library(sample, () => {
    expect run_command("in out --teachers staff") == printed("""
      out: 2 books for students on 10 pages (7,396 bytes, largest 1,721)
      staff: 2 books for teachers on 11 pages (8,987 bytes, largest 2,301)
      """)

    for page in ["out/words/0/0-1.html", "staff/words/0/0-1.html"] {
      for headword in ["ном", "хог", "хот"] { expect file_has(page, ">{headword}</h2>") }
      expect not file_has(page, ">номын</h2>")
    }
  })
}
