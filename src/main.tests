// These tests run the real main on a simulated machine.
import file_details
import sim
import server/scenarios {
  CommandResult, check_all_or_nothing, check_concurrent, main_host, read_file, remove_file,
  run_command, write_file,
}
import ./address { Address }
import ./scraping { between, links_to, without_tags }

// A library for a test. Each book is its row of the catalog, and its text.
data Sample {
  alphabet: Text = "а б в г д е ё ж з и й к л м н о ө п р с т у ү ф х ц ч ш щ ъ ы ь э ю я",
  forms: Text = "kind,form,base\n",
  books: List<(Text, Text)>,
}

const catalog_header = "file,title,author,subjects,grades,audience\n"

fn Sample.catalog(self) -> Text { catalog_header + @books.map(((row, _)) => row).join("\n") }

// Runs the scene on a machine that has nothing but this library, in the folder `in`.
fn with_library(sample: Sample, scene: fn()) {
  tables: List<(Text, Text)> = [
    ("in/alphabet.txt", sample.alphabet),
    ("in/forms.csv", sample.forms),
    ("in/books.csv", sample.catalog()),
  ]
  files = tables + sample.books.map(((row, text)) => ("in/{row.cut(',').0}", text))
  scenarios.run(main, autostart: false, files: files.map(file => (file.0[..], file.1.bytes)), scene)
}

// One book for students and one for teachers.
fn tale_and_key(tale: Str = "\u{feff}Номын ном [[нууц]]", key: Str = "нууц") -> Sample {
  Sample {
    alphabet: "м н о с у",
    forms: "kind,form,base\nending,ын,",
    books: [
      ("a.txt,Үлгэр,,Уран зохиол,2,students", tale),
      ("b.txt,Түлхүүр,,Заах арга,3,teachers", key),
    ],
  }
}

fn exercise(text: Str, subject: Str = "Математик") -> Sample {
  Sample { books: [("a.txt,Дасгал,,{subject},2,students", text)] }
}

const nature = """
  Энэ номоор бид ус, агаар хоёрын тухай үзнэ.
  # Ус
  Далайн ус давстай.
  ## Бороо
  Нар усыг халаана. Усны уур үүл болно.
  Үүлнээс ус дусна.
  [[# Багшид
  Туршилт хий.]]
  Дэвтэртээ зур.
  # Агаар
  ## Дасгал [[арван минут]]
  Агаарт ус бий юу?
  """

// A book with headings, one without, and one for teachers.
fn textbooks() -> Sample {
  Sample {
    forms: "kind,form,base\nending,ны,\nending,ыг,",
    books: [
      ("tale.txt,Үлгэр,,Байгаль,5,students", "Тэмээ буга хоёр.\n"),
      ("nature.txt,Байгаль 5,,Байгаль,5,students", nature),
      ("key.txt,Түлхүүр,,Байгаль,5,teachers", "# Хариу\nТийм.\n"),
    ],
  }
}

fn refusal(message: Str) -> CommandResult {
  CommandResult { exit_code: 1, stderr: "finding-pages: {message}\n" }
}

fn file_has(path: Str, part: Str) -> Bool { read_file(path) is some(text) and text.contains(part) }

fn linked_titles(path: Str) -> Text {
  page = read_file(path) else panic("the page was built")
  links = links_to("books/", page).filter(link => link.href.starts_with("../../"))
  links.map(link => link.label).join(", ")
}

fn page_sizes(folder: Str) -> List<Int> {
  files = main_host().edit_disk((edit disk) => disk.files.entry_list())
  saved = files.filter(file => file.key.starts_with("{folder}/") and file.key.ends_with(".html"))
  saved.map(file => file.value.size)
}

fn largest_page(folder: Str) -> Int { page_sizes(folder).max() else panic("there's a front page") }

test "the front page leads to a shelf, and the shelf to a book" with scenarios {
  with_library(tale_and_key(), () => {
    expect run_command("in out").stdout.starts_with("out: 1 book for students on ")
    expect file_has("out/index.html", "href='shelves/0/0-1.html'>Уран зохиол</a>")
    expect file_has("out/index.html", "href='shelves/0/1-1.html'>2-р анги</a>")
    expect file_has("out/shelves/0/1-1.html", "href='../../books/0/0-1.html'>Үлгэр</a>")
    expect file_has("out/books/0/0-1.html", "<p id='p0'>Номын ном</p>\n</body>")
  })
}

test "the front page leads to a letter, the letter to a word, and the word to its place"
    with scenarios {
  with_library(tale_and_key(), () => {
    expect run_command("in out").exit_code == 0
    expect file_has("out/index.html", "href='find/0/0-1.html'>Н</a>")
    expect file_has("out/find/0/0-1.html", "href='../../words/0/0-1.html#w0'>номын</a> (ном)")
    expect file_has("out/words/0/0-1.html", "href='../../books/0/0-1.html#p0'>Үлгэр</a>")
    expect file_has("out/words/0/0-1.html", "<q>Номын <b>ном</b></q>")
  })
}

test "shelves, and books that tie, are in the alphabet's order of their whole titles"
    with scenarios {
  titles = ["Нум", "Ус", "Нөм", "ном", "Номон", "Өс", "Ном ус", "НОМ", "Ном 2"]
  sample = Sample {
    alphabet: "м н о ө с у",
    books: List.filled_by(titles.size, at => ("{at}.txt,{titles[at]},,Түүх,5,students", "сум")),
  }

  with_library(sample, () => {
    expect run_command("in out").exit_code == 0
    for path in ["shelves/0/0-1.html", "shelves/0/1-1.html", "words/0/0-1.html"] {
      expect linked_titles("out/{path}") == "ном, НОМ, Ном 2, Ном ус, Номон, Нөм, Нум, Өс, Ус"
    }
  })
}

test "the summary gives the sizes of the pages that were saved" with scenarios {
  with_library(tale_and_key("ном ".repeat(40)), () => {
    result = run_command("in out")
    sizes = "{page_sizes("out").sum().with_commas()} bytes, largest {largest_page("out")}"
    expect result == CommandResult { stdout: "out: 1 book for students on 6 pages ({sizes})\n" }
  })
}

test "a text that can't be used is reported, and nothing is built" with scenarios {
  with_library(tale_and_key(), () => {
    write_file("in/a.txt", "ном\n[[нууц]")
    expect run_command("in out")
      == refusal("in/a.txt, line 2: this [[ has no partner, so it isn't clear what's for teachers")
    write_file("in/a.txt", "[\0[\0a\0]\0]\0")
    expect run_command("in out")
      == refusal("in/a.txt, line 1: this isn't plain text: save it as UTF-8")
    write_file("in/a.txt", "# Тоо\nНэг хоёр.\n## [[Хариу]]\nГурав.\n")
    expect run_command("in out") == refusal("in/a.txt, line 3: this heading is empty")
    write_file("in/a.txt", [0xed, 0xee, 0xec])
    expect run_command("in out") == refusal("\"in/a.txt\": it isn't UTF-8 text")
    remove_file("in/a.txt")
    expect run_command("in out") == refusal("\"in/a.txt\": no such file or folder")
    expect read_file("out/index.html") is none
  })
}

test "a catalog that was saved empty leaves the last pages" with scenarios {
  with_library(tale_and_key(), () => {
    expect run_command("in out").exit_code == 0
    write_file("in/books.csv", "")
    columns = "file, title, author, subjects, grades, audience"
    expect run_command("in out")
      == refusal("in/books.csv, line 1: this line has to name the columns {columns}")
    expect file_has("out/books/0/0-1.html", "Номын ном")
  })
}

test "a limit that's too small is reported, and nothing is built" with scenarios {
  with_library(tale_and_key(), () => {
    result = run_command("in out --max-bytes 100")
    expect result.exit_code == 1
    expect result.stderr.starts_with("finding-pages: the page \"Үлгэр\" needs ")
    expect read_file("out/index.html") is none
  })
}

test "a folder that can't be saved is named" with scenarios {
  with_library(tale_and_key(), () => {
    expect run_command("in card/out")
      == refusal("can't save the pages in card/out: no such file or folder")
  })
}

test "a wrong command line exits with 2" with scenarios {
  with_library(tale_and_key(), () => {
    expect run_command(each("in", "in out --max-bytes 0", "in out --max-bytes big")).exit_code == 2
  })
}

test "the teachers' pages have everything, and say who they're for" with scenarios {
  with_library(tale_and_key(), () => {
    expect run_command("in out --teachers staff").stdout
      .contains("\nstaff: 2 books for teachers on ")
    expect file_has("staff/index.html", "Зөвхөн багшид")
    expect file_has("staff/books/0/0-1.html", "Түлхүүр")
    expect file_has("staff/books/1/1-1.html", "нууц")
    expect file_has("staff/find/0/0-1.html", "нууц")
    expect not file_has("out/find/0/0-1.html", "нууц")
  })
}

test "both editions keep to the limit that's given, or else to 16,000 bytes" with scenarios {
  (option, limit) = each(("", 16_000), (" --max-bytes 2000", 2000))
  with_library(tale_and_key("ном ".repeat(3000)), () => {
    expect run_command("in out --teachers staff{option}").exit_code == 0
    for folder in ["out", "staff"] { expect limit - 400 < largest_page(folder) <= limit }
  })
}

test "the teachers' pages can't be put in the students' folder" with scenarios {
  with_library(tale_and_key(), () => {
    for folders in ["out --teachers ./out", "out --teachers out/staff", "out/a --teachers out"] {
      expect run_command("in {folders}")
        == refusal("the students' and teachers' folders can't overlap")
    }

    expect run_command("in out").exit_code == 0
    expect run_command("in staff --teachers out")
      == refusal("out isn't empty, and wasn't built for teachers")
    expect read_file("staff/index.html") is none
  })
}

test "a link can't put the teachers' pages in a students' folder that isn't there yet"
    with scenarios {
  with_library(tale_and_key(), () => {
    main_host().run_function(() => file_details.make_symlink("out", "card"))
    result = run_command("in out --teachers card/staff")
    expect CommandResult { ..result, stdout: "" }
      == refusal("the students' and teachers' folders can't overlap")
    expect read_file("out/staff/index.html") is none
  })
}

test "a name in another case can't put the teachers' pages in the students' folder" with scenarios {
  with_library(tale_and_key(), () => {
    main_host().edit_disk((edit disk) => disk.ignores_case = true)
    result = run_command("in out --teachers OUT/staff")
    expect CommandResult { ..result, stdout: "" }
      == refusal("the students' and teachers' folders can't overlap")
    expect read_file("out/staff/index.html") is none
  })
}

test "a book that's marked for teachers later leaves no page behind" with scenarios {
  with_library(tale_and_key(), () => {
    expect run_command("in out").exit_code == 0
    write_file("out/books/.DS_Store", "")
    write_file("in/books.csv", tale_and_key().catalog().replace("students", "teachers"))
    expect run_command("in out").stdout.starts_with("out: 0 books for students on 1 page ")
    for area in ["books", "words", "find", "shelves"] {
      expect read_file("out/{area}/0/0-1.html") is none
    }
  })
}

test "a folder with nothing but a file manager's clutter can be built in" with scenarios {
  with_library(tale_and_key(), () => {
    write_file("out/{each(".DS_Store", "Thumbs.db", "desktop.ini")}", "")
    expect run_command("in out").exit_code == 0
  })
}

test "a folder with someone's own files is left alone" with scenarios {
  with_library(tale_and_key(), () => {
    expect run_command("in in") == refusal("building here would delete in/a.txt")

    write_file("site/index.html", "mine")
    expect run_command("in site") == refusal("building here would delete site/index.html")
    expect read_file("site/index.html") == "mine"

    expect run_command("in out").exit_code == 0
    write_file("out/books/0/notes.html", "mine")
    expect run_command("in out") == refusal("building here would delete out/books/0/notes.html")
    expect read_file("out/books/0/notes.html") == "mine"
  })
}

// Puts a file in the old pages' folder, unless the new front page, which is made last, is written.
fn add_notes_while_building() -> Bool {
  paths = main_host().edit_disk((edit disk) => disk.files.keys())
  if paths.any(path => path.ends_with("/index.html") and file_has(path, ">У</a>")) { return false }
  write_file("out/notes.txt", "mine")
  true
}

test "a file that's put in the folder while the pages are made is left alone" with scenarios {
  with_library(tale_and_key(), () => {
    expect run_command("in out").exit_code == 0
    write_file("in/a.txt", "ус")
    var operation = 1
    loop {
      (result, was_added) = sim.pause_at_file_operation(
        operation,
        1m,
        () => run_command("in out"),
        _ => add_notes_while_building(),
      )

      if was_added == false { break }
      expect result == refusal("building here would delete out/notes.txt")
      expect read_file("out/notes.txt") == "mine"
      expect file_has("out/books/0/0-1.html", "Номын ном")
      remove_file("out/notes.txt")
      operation += 1
    }

    expect file_has("out/books/0/0-1.html", "ус")
  })
}

test "a file whose name is nearly a page's is left alone" with scenarios {
  with_library(tale_and_key(), () => {
    expect run_command("in out").exit_code == 0
    name = each(
      "index.htm",
      "index-1.html",
      "index-02.html",
      "old/index.html",
      "books/0/0-1.html.bak",
      "books/0/0-1 2.html",
      "books/1/0-1.html",
      "notes/0/0-1.html",
      "books/edition.txt",
      "my Thumbs.db",
      "Thumbs.db/notes.txt",
    )

    write_file("out/{name}", "mine")
    expect run_command("in out") == refusal("building here would delete out/{name}")
    expect read_file("out/{name}") == "mine"
  })
}

test "an edited copy of the front page is left alone" with scenarios {
  with_library(tale_and_key(), () => {
    expect run_command("in out").exit_code == 0
    front = read_file("out/index.html") else panic("it was built")
    edited = front.replace("Номын сан", "Шинэ номууд")
    write_file("out/index-2027.html", edited)
    expect run_command("in out") == refusal("building here would delete out/index-2027.html")
    expect read_file("out/index-2027.html") == edited
  })
}

test "a file that the last build didn't write is left alone, even with a page's name" (
  at: Address,
  page: u8,
) with scenarios {
  with_library(tale_and_key(), () => {
    expect run_command("in out --teachers staff").exit_code == 0
    path = "{each("out", "staff")}/{at.path(page)}"
    was_built = read_file(path) is not none
    write_file(path, "mine")
    result = run_command("in out --teachers staff")
    if was_built {
      expect result.exit_code == 0
    } else {
      expect result == refusal("building here would delete {path}")
      expect read_file(path) == "mine"
    }
  })
}

test "a folder whose list of pages is missing or cut short is left alone" with scenarios {
  with_library(tale_and_key(), () => {
    expect run_command("in out").exit_code == 0
    (stamp, message) = each(
      ("", "out isn't empty, and wasn't built for students"),
      (
        "finding-pages for students\n",
        "out has no list of its pages: move it away, and build again",
      ),
      ("finding-pages for students\nbooks/0", "building here would delete out/books/0/0-1.html"),
    )

    write_file("out/edition.txt", stamp)
    expect run_command("in out") == refusal(message)
    expect file_has("out/books/0/0-1.html", "Номын ном")
  })
}

test "a build that can't keep to the limit leaves the last pages" with scenarios {
  with_library(tale_and_key(), () => {
    expect run_command("in out").exit_code == 0
    write_file("in/a.txt", "н".repeat(2000))
    expect run_command("in out --max-bytes 2000").exit_code == 1
    expect file_has("out/books/0/0-1.html", "Номын ном")
  })
}

test "whatever fails, the pages are the old ones or the new ones" with scenarios {
  with_library(tale_and_key(), () => {
    expect run_command("in out").exit_code == 0
    write_file("in/a.txt", "ус")
    check_all_or_nothing("in out")
  })
}

test "two builds at once act as if one ran after the other" with scenarios {
  with_library(tale_and_key("ном ".repeat(200)), () => {
    check_concurrent("in out", "in out --max-bytes 2000", busy: ["busy"])
  })
}

fn printed(lines: Str) -> CommandResult { CommandResult { stdout: "{lines}\n" } }

fn all_files() -> Map<Text, List<u8>> { main_host().edit_disk((edit disk) => disk.files) }

test "an outline lists an edition's books and sections, and writes nothing" with scenarios {
  with_library(textbooks(), () => {
    files = all_files()
    expect run_command("in --outline students") == printed("""
      Байгаль 5
        Эхлэл (8)
        Ус (4)
          Бороо (13)
        Агаар (1)
          Дасгал (5)
      Үлгэр
      """)
    expect run_command("in --outline teachers") == printed("""
      Байгаль 5
        Эхлэл (8)
        Ус (4)
          Бороо (11)
        Багшид (5)
        Агаар (1)
          Дасгал (7)
      Түлхүүр
        Хариу (2)
      Үлгэр
      """)
    expect all_files() == files
  })
}

test "an outline shows which lines were taken as headings" with scenarios {
  algebra = "\r\n## Оршил\r\n#5 бодлого\r\n### гурав\r\n # тайлбар\r\n#   1. Тоо <ба> & үсэг  \r\n"
    + "[[нууц]]# үгүй\r\nбас [[# үгүй]]\r\n## 2\r\n## 2"
  sample = Sample {
    books: [
      ("a.txt,Алгебр,,Байгаль,5,students", algebra),
      ("b.txt,Бодлого,,Байгаль,5,students", "Нэг хоёр.\n[[\n# Хариу\nгурав\n]]\nДөрөв.\n"),
    ],
  }

  with_library(sample, () => {
    for (readers, count, marked) in [
      ("students", 5, ""),
      ("teachers", 7, "\n  Эхлэл (2)\n  Хариу (3)"),
    ] {
      expect run_command("in --outline {readers}") == printed("""
        Алгебр
            Оршил (4)
          1. Тоо <ба> & үсэг ({count})
            2 (0)
            2 (0)
        Бодлого{marked}
        """)
    }
  })
}

test "an outline refuses a bad library as a build does" with scenarios {
  with_library(tale_and_key(key: "Тийм.\n# "), () => {
    expect run_command(each("in out", "in --outline students"))
      == refusal("in/b.txt, line 2: this heading is empty")
  })
}

test "a command line asks for pages or for an outline, and not both" with scenarios {
  with_library(tale_and_key(), () => {
    result = run_command(
      each(
        "in",
        "in --teachers staff",
        "in out --outline students",
        "in --outline teachers --teachers staff",
        "in --outline parents",
      )
    )
    expect result.exit_code == 2 and result.stdout == "" and result.stderr.contains("--outline")
  })
}

test "a # that isn't a heading adds no contents or sections to the pages" with scenarios {
  text = "#5 бодлого\n # тайлбар\n### гурав\nУс [[# нууц]] буцална.\n"
  with_library(Sample { books: [("a.txt,Алгебр,,Байгаль,5,students", text)] }, () => {
    expect run_command("in out --teachers staff") == printed("""
      out: 1 book for students on 9 pages (6,123 bytes, largest 1,336)
      staff: 1 book for teachers on 10 pages (7,258 bytes, largest 1,535)
      """)
  })
}

test "a shelf opens a book with headings on its contents, and its pages link back" with scenarios {
  with_library(textbooks(), () => {
    expect run_command("in out").exit_code == 0
    expect file_has("out/shelves/0/0-1.html", "href='../../contents/0/0-1.html'>Байгаль 5</a>")
    expect linked_titles("out/shelves/0/0-1.html") == "Үлгэр"
    expect linked_titles("out/contents/0/0-1.html") == "Эхлэл, Ус, Бороо, Агаар, Дасгал"
    expect file_has("out/books/0/0-1.html", "href='../../contents/0/0-1.html'>Гарчиг</a>")
    expect not file_has("out/books/1/1-1.html", "Гарчиг")
  })
}

test "students who look up ус are led to the chapter and the lesson that teach it" with scenarios {
  with_library(textbooks(), () => {
    expect run_command("in out").exit_code == 0
    page = read_file("out/words/0/0-1.html") else panic("it was built")
    listing = between(page, ">ус</h2>\n", "<h2")[0]
    expect without_tags(listing).lines() == [
      "1. Байгаль 5 5-р анги · 7 удааДалайн ус давстай.",
      "Ус 2 удаа",
      "Бороо (Ус) 3 удаа",
      "Эхлэл 1 удаа",
    ]
  })
}

test "an answer that doesn't close on its line is refused, whoever its book is for" with scenarios {
  (sample, path, line) = each(
    (tale_and_key("1 + 1 = [[=2]]\n2 + 2 = [[=4\n]]\n"), "in/a.txt", 2),
    (tale_and_key("1 + 1 = [[=2]]\n", key: "[[Нэг\nхоёр]]\n[[=3\n4]]\n"), "in/b.txt", 3),
  )

  with_library(sample, () => {
    expect run_command(each("in out", "in --outline students"))
      == refusal("{path}, line {line}: this answer has to close with ]] on the line where it opens")
    expect read_file("out/index.html") is none
  })
}

fn files_in(folder: Str) -> Map<Text, List<u8>> {
  var files = all_files()
  files.retain((path, _) => path.starts_with("{folder}/"))
  files
}

test "a row of sums has blanks for students, whatever its answers say" with scenarios {
  with_library(exercise("Бодлого бод.\n2 + 3 = [[=5]], 4 + 4 = [[=8]].\nДууслаа.\n"), () => {
    expect run_command("in out --teachers staff") == printed("""
      out: 1 book for students on 7 pages (4,678 bytes, largest 1,023)
      staff: 1 book for teachers on 7 pages (4,947 bytes, largest 1,062)
      """)
    expect file_has("out/books/0/0-1.html", "<p id='p1'>2 + 3 = _____, 4 + 4 = _____.</p>")
    expect file_has("staff/books/0/0-1.html", "<p id='p1'>2 + 3 = [5], 4 + 4 = [8].</p>")

    first_pages = files_in("out")
    write_file(
      "in/a.txt",
      "Бодлого бод.\n2 + 3 = [[=хоёр дээр гурвыг нэмбэл тав]], 4 + 4 = [[=]].\nДууслаа.\n",
    )
    expect run_command("in out")
      == printed("out: 1 book for students on 7 pages (4,678 bytes, largest 1,023)")
    expect files_in("out") == first_pages
  })
}

test "answers can stand alone, side by side, and next to headings and other marks" with scenarios {
  text = "[[=1]] + 1 = 2\r\n  [[= 12 ]]  \r\n3 [[=<]] 4\r\n[[=1]][[=0]] [[=]]\r\n"
    + "6 [[=7]] [[8]] 9 [[ =5]] 10\r\n## 2 [[=3]] + 4\r\n[[=# 5]]# 6"
  with_library(exercise(text), () => {
    expect run_command("in out --teachers staff") == printed("""
      out: 1 book for students on 5 pages (3,285 bytes, largest 825)
      staff: 1 book for teachers on 5 pages (3,504 bytes, largest 888)
      """)
    expect file_has("staff/books/0/0-1.html", ">3 [&lt;] 4</p>")
  })
}

test "a long row of sums is cut as if it had been typed that way" with scenarios {
  sums = List.filled_by(80, at => "{at + 1} + {at + 1} = [[={2 * (at + 1)}]]").join("; ")
  with_library(exercise("Бод.\n{sums}.\n"), () => {
    expect run_command("in out --teachers staff --max-bytes 1500") == printed("""
      out: 1 book for students on 8 pages (6,226 bytes, largest 1,419)
      staff: 1 book for teachers on 8 pages (6,485 bytes, largest 1,420)
      """)

    with_answers = files_in("staff")
    write_file("in/a.txt", "Бод.\n{sums.replace("[[=", "[").replace("]]", "]")}.\n")
    expect run_command("in out --teachers staff --max-bytes 1500").exit_code == 0
    expect files_in("staff") == with_answers
  })
}

// How often this text is on the students' reading pages.
fn count_in_books(part: Str) -> Int {
  files_in("out/books").keys().filter_map(path => read_file(path)).sum(page => page.count(part))
}

test "a page doesn't end inside a blank, even with no space to end at" with scenarios {
  (sum, count) = each(("1+1=[[=2]];", 200), ("[[=1]],", 400))
  with_library(exercise(sum.repeat(count)), () => {
    expect run_command("in out --max-bytes 1500").exit_code == 0
    expect count_in_books("_____") == count
  })
}

test "a page doesn't end inside a number, even with no space to end at" with scenarios {
  with_library(exercise("{"125+130=[[=255]];".repeat(150)}\n", subject: "Хэл"), () => {
    expect run_command("in out --max-bytes 1500")
      == printed("out: 1 book for students on 7 pages (6,309 bytes, largest 1,419)")
    for part in ["125", "130", "_____"] { expect count_in_books(part) == 150 }
  })
}

test "an answer's marks separate words, and only teachers have its own" with scenarios {
  text = "# Ус\nУс [[=зуун]] хэмд буцална.\n## Үг [[=нөх]] бич\nсур[[=гуу]]ль\n[[=# Хариу]]\n"
  with_library(exercise(text), () => {
    expect run_command("in --outline students") == printed("Дасгал\n  Ус (4)\n    Үг (4)")
    expect run_command("in --outline teachers") == printed("Дасгал\n  Ус (5)\n    Үг (7)")

    expect run_command("in out --teachers staff").exit_code == 0
    expect file_has("out/words/0/0-1.html", "<br>…<q><b>хэмд</b> буцална.</q></p>")
    expect file_has("staff/words/0/0-1.html", "<br>…<q><b>зуун</b></q>…</p>")
  })
}

const line_break_message = "a cell can't have a line break in it: look for a stray \" in this row"

test "ditto marks in the catalog can't give students a teachers' book" with scenarios {
  sample = Sample {
    books: [
      ("nature.txt,Байгаль 5,Б. Бат,Байгаль,5,students", "Далайн ус давстай.\n"),
      (`key.txt,Шалгалтын түлхүүр,",Байгаль,5,teachers`, "# Хариу\nТийм.\n"),
      (`tale.txt,Усны эргэлт,",Байгаль,5,students`, "Тэмээ буга хоёр.\n"),
    ],
  }

  with_library(sample, () => {
    expect run_command("in out") == refusal("in/books.csv, line 3: {line_break_message}")
    expect read_file("out/index.html") is none
  })
}

test "ditto marks can't hide a row of the table of forms, even in a column that isn't read"
    with scenarios {
  forms = "kind;form;base;note\r\nending;ын;;тийн ялгал\r\nending;ыг;;\"\r\nending;аас;;\"\r\n"
  with_library(Sample { ..tale_and_key(), forms }, () => {
    expect run_command("in --outline students")
      == refusal("in/forms.csv, line 3: {line_break_message}")
  })
}

test "a cell can have quoted commas and doubled quotes" with scenarios {
  sample = Sample {
    forms: "kind,form,base\nending,-ын,\nending, ыг ,\n",
    books: [(`a.txt,"Ном, ""дэвтэр""","Б. Бат, Д. Сүх",Хэл,2,students`, "Ном, номын, номыг.\n")],
  }

  with_library(sample, () => {
    expect run_command("in out")
      == printed("out: 1 book for students on 6 pages (3,884 bytes, largest 703)")
  })
}

test "a form or a base with a number in it is refused" with scenarios {
  (rows, line, cell) = each(
    ("spelling,1-р,нэгдүгээр", 2, "1-р"),
    ("spelling,м2,квадрат", 2, "м2"),
    ("ending,-ны,\nspelling,квадрат,м²", 3, "м²"),
  )

  sample = Sample {
    ..exercise("Энэ ном 5-р ангид зориулагдсан. Модны өндөр 5 м.\n"),
    forms: "kind,form,base\n{rows}\n",
  }

  with_library(sample, () => {
    expect run_command("in out") == refusal("in/forms.csv, line {line}: \"{cell}\" isn't one word")
  })
}

// The excerpts on an edition's first page of words, with their dots.
fn excerpts_in(folder: Str) -> List<Text> {
  page = read_file("{folder}/words/0/0-1.html") else panic("it was built")
  between(page, "<br>", "</p>").map(without_tags)
}

test "an excerpt stops at an answer, but not at typed underscores or brackets" with scenarios {
  text = "Ус [[=зуун]] хэмд буцална.\nУс урсана.\nНар _____ [тод] гэрэлтэнэ.\n"
  with_library(exercise(text, subject: "Хэл"), () => {
    expect run_command("in out --teachers staff") == printed("""
      out: 1 book for students on 11 pages (7,628 bytes, largest 1,779)
      staff: 1 book for teachers on 12 pages (8,824 bytes, largest 1,982)
      """)

    common: List<Text> = ["…хэмд буцална.", "Нар _____ [тод] гэрэлтэнэ.", "Ус урсана."]
    expect Set.of(excerpts_in("out")) == Set.of(common)
    expect Set.of(excerpts_in("staff")) == Set.of(common + ["…зуун…"])
    expect file_has("out/books/0/0-1.html", ">Ус _____ хэмд буцална.</p>")
    expect file_has("staff/books/0/0-1.html", ">Ус [зуун] хэмд буцална.</p>")
  })
}

test "a spelling exercise leaves other books' words where they were" with scenarios {
  sample = Sample {
    forms: "kind,form,base\nending,т,\nending,г,\nending,ийн,\nending,ийн,ь\n",
    books: [
      ("a.txt,Аялал,,Хэл,2,students", "Манай сургууль том.\nХот цэвэр.\n"),
      ("b.txt,Бичиг,,Хэл,2,students", "Сургуулийн хог.\n"),
      ("c.txt,Дасгал,,Хэл,2,students", "сургуул[[=ь]]\nхо[[=нь]]\n[[=хо]]ол\n"),
    ],
  }

  with_library(sample, () => {
    expect run_command("in out --teachers staff") == printed("""
      out: 3 books for students on 13 pages (9,736 bytes, largest 2,196)
      staff: 3 books for teachers on 15 pages (11,740 bytes, largest 2,544)
      """)

    for folder in ["out", "staff"] {
      for headword in ["хо", "хог", "хот", "сургуул"] {
        expect file_has("{folder}/words/0/0-1.html", ">{headword}</h2>")
      }
    }
  })
}
