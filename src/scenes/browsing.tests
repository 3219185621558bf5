// Where the links lead, from the front page to shelves, words and books.
import server/scenarios { read_file, run_command }
import ../scraping { between, links_to, without_tags }
import ./machine { Sample, file_has, printed, tale_and_key, textbooks, with_library }

fn linked_titles(path: Str) -> Text {
  page = read_file(path) else panic("the page was built")
  links = links_to("books/", page).filter(link => link.href.starts_with("../../"))
  links.map(link => link.label).join(", ")
}

test "the front page leads to a shelf, and the shelf to a book" with scenarios {
  with_library(tale_and_key(), () => {
    expect run_command("in out").stdout.starts_with("out: 1 book for students on ")
    expect file_has("out/index.html", "href='shelves/0/0-1.html'>Уран зохиол</a>")
    expect file_has("out/index.html", "href='shelves/0/1-1.html'>2-р анги</a>")
    expect file_has("out/shelves/0/1-1.html", "href='../../books/0/0-1.html'>Үлгэр</a>")
    expect file_has("out/books/0/0-1.html", "<p id='p0'>Номын ном</p>\n</body>")
  })
}

test "a shelf opens a book with headings on its contents, and its pages link back" with scenarios {
  with_library(textbooks(), () => {
    expect run_command("in out").exit_code == 0
    expect file_has("out/shelves/0/0-1.html", "href='../../contents/0/0-1.html'>Байгаль 5</a>")
    expect linked_titles("out/shelves/0/0-1.html") == "Үлгэр"
    expect linked_titles("out/contents/0/0-1.html") == "Эхлэл, Ус, Бороо, Агаар, Дасгал"
    expect file_has("out/books/0/0-1.html", "href='../../contents/0/0-1.html'>Гарчиг</a>")
    expect not file_has("out/books/1/1-1.html", "Гарчиг")
  })
}

test "a # that isn't a heading adds no contents or sections to the pages" with scenarios {
  text = "#5 бодлого\n # тайлбар\n### гурав\nУс [[# нууц]] буцална.\n"
  with_library(Sample { books: [("a.txt,Алгебр,,Байгаль,5,students", text)] }, () => {
    expect run_command("in out --teachers staff") == printed("""
      out: 1 book for students on 9 pages (6,123 bytes, largest 1,336)
      staff: 1 book for teachers on 10 pages (7,258 bytes, largest 1,535)
      """)
  })
}

test "shelves, and books that tie, are in the alphabet's order of their whole titles"
    with scenarios {
  titles = ["Нум", "Ус", "Нөм", "ном", "Номон", "Өс", "Ном ус", "НОМ", "Ном 2"]
  sample = Sample {
    alphabet: "м н о ө с у",
    books: List.filled_by(titles.size, at => ("{at}.txt,{titles[at]},,Түүх,5,students", "сум")),
  }

  with_library(sample, () => {
    expect run_command("in out").exit_code == 0
    for path in ["shelves/0/0-1.html", "shelves/0/1-1.html", "words/0/0-1.html"] {
      expect linked_titles("out/{path}") == "ном, НОМ, Ном 2, Ном ус, Номон, Нөм, Нум, Өс, Ус"
    }
  })
}

test "the front page leads to a letter, the letter to a word, and the word to its place"
    with scenarios {
  with_library(tale_and_key(), () => {
    expect run_command("in out").exit_code == 0
    expect file_has("out/index.html", "href='find/0/0-1.html'>Н</a>")
    expect file_has("out/find/0/0-1.html", "href='../../words/0/0-1.html#w0'>номын</a> (ном)")
    expect file_has("out/words/0/0-1.html", "href='../../books/0/0-1.html#p0'>Үлгэр</a>")
    expect file_has("out/words/0/0-1.html", "<q>Номын <b>ном</b></q>")
  })
}

test "students who look up ус are led to the chapter and the lesson that teach it" with scenarios {
  with_library(textbooks(), () => {
    expect run_command("in out").exit_code == 0
    page = read_file("out/words/0/0-1.html") else panic("it was built")
    listing = between(page, ">ус</h2>\n", "<h2")[0]
    expect without_tags(listing).lines() == [
      "1. Байгаль 5 5-р анги · 7 удааДалайн ус давстай.",
      "Ус 2 удаа",
      "Бороо (Ус) 3 удаа",
      "Эхлэл 1 удаа",
    ]
  })
}

test "the teachers' pages have everything, and say who they're for" with scenarios {
  with_library(tale_and_key(), () => {
    expect run_command("in out --teachers staff").stdout
      .contains("\nstaff: 2 books for teachers on ")
    expect file_has("staff/index.html", "Зөвхөн багшид")
    expect file_has("staff/books/0/0-1.html", "Түлхүүр")
    expect file_has("staff/books/1/1-1.html", "нууц")
    expect file_has("staff/find/0/0-1.html", "нууц")
    expect not file_has("out/find/0/0-1.html", "нууц")
  })
}
