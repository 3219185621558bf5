// These tests run the real main on a simulated machine.
import server/scenarios { CommandResult, read_file, remove_file, run_command, write_file }

const books_csv = """
  file,title,author,subjects,grades,audience
  a.txt,Үлгэр,,Уран зохиол,2,students
  b.txt,Түлхүүр,,Заах арга,3,teachers
  """

fn with_library(scene: fn()) {
  scenarios.run(
    main,
    autostart: false,
    files: [
      ("in/alphabet.txt", "м н о с у"),
      ("in/forms.csv", "kind,form,base\nending,ын,"),
      ("in/books.csv", books_csv),
      ("in/a.txt", "\u{feff}Номын ном [[нууц]]"),
      ("in/b.txt", "нууц"),
    ],
    scene,
  )
}

fn refusal(message: Str) -> CommandResult {
  CommandResult { exit_code: 1, stderr: "finding-pages: {message}\n" }
}

fn file_has(path: Str, part: Str) -> Bool { read_file(path) is some(text) and text.contains(part) }

test "the front page leads to a shelf, and the shelf to a book" with scenarios {
  with_library(() => {
    expect run_command("in out").stdout.starts_with("out: 1 book for students on ")
    expect file_has("out/index.html", "href='shelves/0/0-1.html'>Уран зохиол</a>")
    expect file_has("out/index.html", "href='shelves/0/1-1.html'>2-р анги</a>")
    expect file_has("out/shelves/0/1-1.html", "href='../../books/0/0-1.html'>Үлгэр</a>")
    expect file_has("out/books/0/0-1.html", "<p id='p0'>Номын ном</p>\n</body>")
  })
}

test "the front page leads to a letter, the letter to a word, and the word to its place"
    with scenarios {
  with_library(() => {
    expect run_command("in out").exit_code == 0
    expect file_has("out/index.html", "href='find/0/0-1.html'>Н</a>")
    expect file_has("out/find/0/0-1.html", "href='../../words/0/0-1.html#w0'>номын</a> (ном)")
    expect file_has("out/words/0/0-1.html", "href='../../books/0/0-1.html#p0'>Үлгэр</a>")
    expect file_has("out/words/0/0-1.html", "<q>Номын <b>ном</b></q>")
  })
}

test "a text that can't be used is reported, and nothing is built" with scenarios {
  with_library(() => {
    write_file("in/a.txt", "ном\n[[нууц]")
    expect run_command("in out")
      == refusal("in/a.txt, line 2: this [[ has no partner, so it isn't clear what's for teachers")
    write_file("in/a.txt", "[\0[\0a\0]\0]\0")
    expect run_command("in out")
      == refusal("in/a.txt, line 1: this isn't plain text: save it as UTF-8")
    write_file("in/a.txt", [0xed, 0xee, 0xec])
    expect run_command("in out") == refusal("\"in/a.txt\": it isn't UTF-8 text")
    remove_file("in/a.txt")
    expect run_command("in out") == refusal("\"in/a.txt\": no such file or folder")
    expect read_file("out/index.html") is none
  })
}

test "a limit that's too small is reported, and nothing is built" with scenarios {
  with_library(() => {
    result = run_command("in out --max-bytes 100")
    expect result.exit_code == 1
    expect result.stderr.starts_with("finding-pages: the page \"Үлгэр\" needs ")
    expect read_file("out/index.html") is none
  })
}

test "a wrong command line exits with 2" with scenarios {
  with_library(() => {
    expect run_command(each("in", "in out --max-bytes 0", "in out --max-bytes big")).exit_code == 2
  })
}
