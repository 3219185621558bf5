// The tests in this folder run the real main on a simulated machine. This is what they share.
import server/scenarios { CommandResult, main_host, read_file }
import ../main

pub const mongolian = "а б в г д е ё ж з и й к л м н о ө п р с т у ү ф х ц ч ш щ ъ ы ь э ю я"

// A library for a test. Each book is its row of the catalog, and its text.
pub data Sample {
  alphabet: Text = mongolian,
  forms: Text = "kind,form,base\n",
  books: List<(Text, Text)>,
}

const catalog_header = "file,title,author,subjects,grades,audience\n"

pub fn Sample.catalog(self) -> Text { catalog_header + @books.map(((row, _)) => row).join("\n") }

// Runs the scene on a machine that has nothing but this library, in the folder `in`.
pub fn with_library(sample: Sample, scene: fn()) {
  tables: List<(Text, Text)> = [
    ("in/alphabet.txt", sample.alphabet),
    ("in/forms.csv", sample.forms),
    ("in/books.csv", sample.catalog()),
  ]
  with_files(tables + sample.books.map(((row, text)) => ("in/{row.cut(',').0}", text)), scene)
}

pub fn with_files(texts: [(Text, Text)], scene: fn()) {
  files = texts.map(((path, text)) => (path[..], text.bytes))
  scenarios.run(main.main, autostart: false, files: files, scene)
}

// One book for students and one for teachers.
pub fn tale_and_key(tale: Str = "\u{feff}Номын ном [[нууц]]", key: Str = "нууц") -> Sample {
  Sample {
    alphabet: "м н о с у",
    forms: "kind,form,base\nending,ын,",
    books: [
      ("a.txt,Үлгэр,,Уран зохиол,2,students", tale),
      ("b.txt,Түлхүүр,,Заах арга,3,teachers", key),
    ],
  }
}

pub fn exercise(text: Str, subject: Str = "Математик") -> Sample {
  Sample { books: [("a.txt,Дасгал,,{subject},2,students", text)] }
}

const nature = """
  Энэ номоор бид ус, агаар хоёрын тухай үзнэ.
  # Ус
  Далайн ус давстай.
  ## Бороо
  Нар усыг халаана. Усны уур үүл болно.
  Үүлнээс ус дусна.
  [[# Багшид
  Туршилт хий.]]
  Дэвтэртээ зур.
  # Агаар
  ## Дасгал [[арван минут]]
  Агаарт ус бий юу?
  """

// A book with headings, one without, and one for teachers.
pub fn textbooks() -> Sample {
  Sample {
    forms: "kind,form,base\nending,ны,\nending,ыг,",
    books: [
      ("tale.txt,Үлгэр,,Байгаль,5,students", "Тэмээ буга хоёр.\n"),
      ("nature.txt,Байгаль 5,,Байгаль,5,students", nature),
      ("key.txt,Түлхүүр,,Байгаль,5,teachers", "# Хариу\nТийм.\n"),
    ],
  }
}

pub fn printed(lines: Str) -> CommandResult { CommandResult { stdout: "{lines}\n" } }

pub fn refusal(message: Str) -> CommandResult {
  CommandResult { exit_code: 1, stderr: "finding-pages: {message}\n" }
}

pub fn file_has(path: Str, part: Str) -> Bool {
  read_file(path) is some(text) and text.contains(part)
}

pub fn all_files() -> Map<Text, List<u8>> { main_host().edit_disk((edit disk) => disk.files) }
