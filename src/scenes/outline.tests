// What --outline prints.
import server/scenarios { run_command }
import ./machine {
  Sample, all_files, exercise, mongolian, printed, refusal, tale_and_key, textbooks, with_files,
  with_library,
}

test "an outline lists an edition's books and sections, and writes nothing" with scenarios {
  with_library(textbooks(), () => {
    files = all_files()
    expect run_command("in --outline students") == printed("""
      Байгаль 5
        Эхлэл (8)
        Ус (4)
          Бороо (13)
        Агаар (1)
          Дасгал (5)
      Үлгэр
      """)
    expect run_command("in --outline teachers") == printed("""
      Байгаль 5
        Эхлэл (8)
        Ус (4)
          Бороо (11)
        Багшид (5)
        Агаар (1)
          Дасгал (7)
      Түлхүүр
        Хариу (2)
      Үлгэр
      """)
    expect all_files() == files
  })
}

test "an outline shows which lines were taken as headings" with scenarios {
  algebra = "\r\n## Оршил\r\n#5 бодлого\r\n### гурав\r\n # тайлбар\r\n#   1. Тоо <ба> & үсэг  \r\n"
    + "[[нууц]]# үгүй\r\nбас [[# үгүй]]\r\n## 2\r\n## 2"
  sample = Sample {
    books: [
      ("a.txt,Алгебр,,Байгаль,5,students", algebra),
      ("b.txt,Бодлого,,Байгаль,5,students", "Нэг хоёр.\n[[\n# Хариу\nгурав\n]]\nДөрөв.\n"),
    ],
  }

  with_library(sample, () => {
    for (readers, count, marked) in [
      ("students", 5, ""),
      ("teachers", 7, "\n  Эхлэл (2)\n  Хариу (3)"),
    ] {
      expect run_command("in --outline {readers}") == printed("""
        Алгебр
            Оршил (4)
          1. Тоо <ба> & үсэг ({count})
            2 (0)
            2 (0)
        Бодлого{marked}
        """)
    }
  })
}

test "a heading can follow any line break or an opening [[, and ends at an answer" with scenarios {
  text = "Бод [[=нэг]]\r# Ус[[=ан]][[=хоёр]] зам\u{c}[[## Багшид]][[=гурав]]# биш\u{b}"
    + "[[=дөрөв]][[# биш]]\n## Цас орно\n"
  with_library(exercise(text), () => {
    expect run_command("in --outline teachers") == printed("""
      Дасгал
        Эхлэл (2)
        Ус (4)
          Багшид (5)
          Цас орно (2)
      """)
  })
}

test "an outline is in order of title, however a spreadsheet saved the catalog" with scenarios {
  var files: List<(Text, Text)> = [
    ("in/alphabet.txt", mongolian),
    ("in/forms.csv", "kind,form,base\n"),
  ]
  var catalog = "\u{feff}Audience;Title;File;Note;Grades;Subjects;Author\r\n"
  for at, title in ["Өвөл", "English", "М 2", "Пүүз", "Од", "м 10", "1206 он", "Яст мэлхий"] {
    catalog.add(if title == "Пүүз" { ";;;;;;\r\nTeachers" } else { "Students" })
    catalog.add("; {title} ;{at}.txt;шинэ;\"3;2\";\"Хэл;Түүх\";\r\n")
    files.push(
      ("in/{at}.txt", if title == "Өвөл" { "\u{feff}# Цас\nЦас орно.\n" } else { "Ном.\n" })
    )
  }

  files.push(("in/books.csv", catalog))
  with_files(files, () => {
    expect run_command("in --outline students")
      == printed("1206 он\nм 10\nМ 2\nОд\nӨвөл\n  Цас (3)\nЯст мэлхий\nEnglish")
  })
}

test "an outline refuses a bad library as a build does" with scenarios {
  with_library(tale_and_key(key: "Тийм.\n# "), () => {
    expect run_command(each("in out", "in --outline students"))
      == refusal("in/b.txt, line 2: this heading is empty")
  })
}
