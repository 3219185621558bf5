// What --outline prints.
import server/scenarios { run_command }
import ./machine { Sample, all_files, printed, refusal, tale_and_key, textbooks, with_library }

test "an outline lists an edition's books and sections, and writes nothing" with scenarios {
  with_library(textbooks(), () => {
    files = all_files()
    expect run_command("in --outline students") == printed("""
      Байгаль 5
        Эхлэл (8)
        Ус (4)
          Бороо (13)
        Агаар (1)
          Дасгал (5)
      Үлгэр
      """)
    expect run_command("in --outline teachers") == printed("""
      Байгаль 5
        Эхлэл (8)
        Ус (4)
          Бороо (11)
        Багшид (5)
        Агаар (1)
          Дасгал (7)
      Түлхүүр
        Хариу (2)
      Үлгэр
      """)
    expect all_files() == files
  })
}

test "an outline shows which lines were taken as headings" with scenarios {
  algebra = "\r\n## Оршил\r\n#5 бодлого\r\n### гурав\r\n # тайлбар\r\n#   1. Тоо <ба> & үсэг  \r\n"
    + "[[нууц]]# үгүй\r\nбас [[# үгүй]]\r\n## 2\r\n## 2"
  sample = Sample {
    books: [
      ("a.txt,Алгебр,,Байгаль,5,students", algebra),
      ("b.txt,Бодлого,,Байгаль,5,students", "Нэг хоёр.\n[[\n# Хариу\nгурав\n]]\nДөрөв.\n"),
    ],
  }

  with_library(sample, () => {
    for (readers, count, marked) in [
      ("students", 5, ""),
      ("teachers", 7, "\n  Эхлэл (2)\n  Хариу (3)"),
    ] {
      expect run_command("in --outline {readers}") == printed("""
        Алгебр
            Оршил (4)
          1. Тоо <ба> & үсэг ({count})
            2 (0)
            2 (0)
        Бодлого{marked}
        """)
    }
  })
}

test "an outline refuses a bad library as a build does" with scenarios {
  with_library(tale_and_key(key: "Тийм.\n# "), () => {
    expect run_command(each("in out", "in --outline students"))
      == refusal("in/b.txt, line 2: this heading is empty")
  })
}
