// Which of the librarian's files are refused, and what the message says.
import server/scenarios { read_file, remove_file, run_command, write_file }
import ./machine { Sample, exercise, file_has, printed, refusal, tale_and_key, with_library }

test "a text that can't be used is reported, and nothing is built" with scenarios {
  with_library(tale_and_key(), () => {
    write_file("in/a.txt", "ном\n[[нууц]")
    expect run_command("in out")
      == refusal("in/a.txt, line 2: this [[ has no partner, so it isn't clear what's for teachers")
    write_file("in/a.txt", "[\0[\0a\0]\0]\0")
    expect run_command("in out")
      == refusal("in/a.txt, line 1: this isn't plain text: save it as UTF-8")
    write_file("in/a.txt", "# Тоо\nНэг хоёр.\n## [[Хариу]]\nГурав.\n")
    expect run_command("in out") == refusal("in/a.txt, line 3: this heading is empty")
    write_file("in/a.txt", [0xed, 0xee, 0xec])
    expect run_command("in out") == refusal("\"in/a.txt\": it isn't UTF-8 text")
    remove_file("in/a.txt")
    expect run_command("in out") == refusal("\"in/a.txt\": no such file or folder")
    expect read_file("out/index.html") is none
  })
}

test "an answer that doesn't close on its line is refused, whoever its book is for" with scenarios {
  (sample, path, line) = each(
    (tale_and_key("1 + 1 = [[=2]]\n2 + 2 = [[=4\n]]\n"), "in/a.txt", 2),
    (tale_and_key("1 + 1 = [[=2]]\n", key: "[[Нэг\nхоёр]]\n[[=3\n4]]\n"), "in/b.txt", 3),
  )

  with_library(sample, () => {
    expect run_command(each("in out", "in --outline students"))
      == refusal("{path}, line {line}: this answer has to close with ]] on the line where it opens")
    expect read_file("out/index.html") is none
  })
}

test "an answer inside a teachers' passage is refused, at the outer mark" with scenarios {
  with_library(exercise("Бод.\n[[Багшид:\n2 + 2 = [[=4]]\n]]\n"), () => {
    expect run_command("in out")
      == refusal("in/a.txt, line 2: this [[ has no partner, so it isn't clear what's for teachers")
  })
}

test "an empty heading's line is counted by LF alone, even inside marks" with scenarios {
  key = "Нэг\rхоёр\u{c}гурав [[=3]]\r\n[[Багшид\nтайлбар]]\n## [[=5]]\n"
  with_library(tale_and_key(key: key), () => {
    expect run_command("in out") == refusal("in/b.txt, line 4: this heading is empty")
  })
}

test "a catalog that was saved empty leaves the last pages" with scenarios {
  with_library(tale_and_key(), () => {
    expect run_command("in out").exit_code == 0
    write_file("in/books.csv", "")
    columns = "file, title, author, subjects, grades, audience"
    expect run_command("in out")
      == refusal("in/books.csv, line 1: this line has to name the columns {columns}")
    expect file_has("out/books/0/0-1.html", "Номын ном")
  })
}

const line_break_message = "a cell can't have a line break in it: look for a stray \" in this row"

test "ditto marks in the catalog can't give students a teachers' book" with scenarios {
  sample = Sample {
    books: [
      ("nature.txt,Байгаль 5,Б. Бат,Байгаль,5,students", "Далайн ус давстай.\n"),
      (`key.txt,Шалгалтын түлхүүр,",Байгаль,5,teachers`, "# Хариу\nТийм.\n"),
      (`tale.txt,Усны эргэлт,",Байгаль,5,students`, "Тэмээ буга хоёр.\n"),
    ],
  }

  with_library(sample, () => {
    expect run_command("in out") == refusal("in/books.csv, line 3: {line_break_message}")
    expect read_file("out/index.html") is none
  })
}

test "ditto marks can't hide a row of the table of forms, even in a column that isn't read"
    with scenarios {
  forms = "kind;form;base;note\r\nending;ын;;тийн ялгал\r\nending;ыг;;\"\r\nending;аас;;\"\r\n"
  with_library(Sample { ..tale_and_key(), forms }, () => {
    expect run_command("in --outline students")
      == refusal("in/forms.csv, line 3: {line_break_message}")
  })
}

test "a cell can have quoted commas and doubled quotes" with scenarios {
  sample = Sample {
    forms: "kind,form,base\nending,-ын,\nending, ыг ,\n",
    books: [(`a.txt,"Ном, ""дэвтэр""","Б. Бат, Д. Сүх",Хэл,2,students`, "Ном, номын, номыг.\n")],
  }

  with_library(sample, () => {
    expect run_command("in out")
      == printed("out: 1 book for students on 6 pages (3,884 bytes, largest 703)")
  })
}

test "a form or a base with a number in it is refused" with scenarios {
  (rows, line, cell) = each(
    ("spelling,1-р,нэгдүгээр", 2, "1-р"),
    ("spelling,м2,квадрат", 2, "м2"),
    ("ending,-ны,\nspelling,квадрат,м²", 3, "м²"),
  )

  sample = Sample {
    ..exercise("Энэ ном 5-р ангид зориулагдсан. Модны өндөр 5 м.\n"),
    forms: "kind,form,base\n{rows}\n",
  }

  with_library(sample, () => {
    expect run_command("in out") == refusal("in/forms.csv, line {line}: \"{cell}\" isn't one word")
  })
}
