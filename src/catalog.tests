const header = "file,title,author,subjects,grades,audience\n"

test "a book can have several subjects and grades" {
  expect parse("\u{feff}{header}a.txt,\"Нар, сар\",,Байгаль; Түүх;,10;9;10,Teachers\n") == [
    Card {
      file: "a.txt",
      title: "Нар, сар",
      author: none,
      subjects: ["Байгаль", "Түүх"],
      grades: [9, 10],
      audience: :teachers,
    },
  ]
}

fn complaint(text: Str) -> Text {
  _ = parse(text) catch e { return "{e.line}: {e.message}" }
  "none"
}

test "a book is never for students by default" {
  expect complaint("{header}a.txt,А,,Түүх,5,{each("", "teacher", "багш")}")
    == "2: the audience must be students or teachers"
  expect complaint("file,title,author,subjects,grades\na.txt,А,,Түүх,5").contains("audience")
  expect complaint("{header}a.txt,А,,Түүх,5,teachers\nA.TXT,Б,,Түүх,5,students")
    == "3: \"A.TXT\" is listed twice"
}

test "a mistake in a row is reported with its line" {
  expect complaint("{header},А,,Түүх,5,students") == "2: a book needs a file"
  expect complaint("{header}a.txt, ,,Түүх,5,students") == "2: a book needs a title"
  expect complaint("{header}a.txt,А,,;,5,students") == "2: a book needs a subject"
  expect complaint("{header}a.txt,А,,Түүх,,students") == "2: a book needs a grade"

  grade = each("3-5", "-1", "99999999999999999999")
  expect complaint("{header}a.txt,А,,Түүх,{grade},students")
    == "2: \"{grade}\" isn't a grade: write 5, or 3;4;5 for several"
}
