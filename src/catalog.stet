// The librarian's list of books.
import csv
import unicode
import ./audience { Audience }
import ./mistake { Mistake }
import ./sheet

pub data Card {
  file: Text,
  title: Text,
  author: Text?,
  subjects: List<Text>,
  grades: List<Size>,  // lowest first
  audience: Audience,
}

data Row { file: Text, title: Text, author: Text?, subjects: Text, grades: Text, audience: Text }
Row is csv.Csv

pub fn parse(text: Str) -> List<Card> {
  var cards = List<Card>(), files = Set<Text>()
  for (line, row) in sheet.rows<Row>(text) {
    cards.push(to_card(row, line))

    // A second row could give students a teachers' book. Memory cards ignore the case of names.
    if not files.add(unicode.name_key(row.file)) {
      fail Mistake { line, message: "\"{row.file}\" is listed twice" }
    }
  }

  cards
}

fn to_card(row: Row, line: Int) -> Card {
  if row.file.is_empty() { fail Mistake { line, message: "a book needs a file" } }
  if row.title.is_empty() { fail Mistake { line, message: "a book needs a title" } }

  subjects = items(row.subjects)
  if subjects.is_empty() { fail Mistake { line, message: "a book needs a subject" } }

  // There's no default, so that a cell that was forgotten can't give students a teachers' book.
  readers = Audience.from_name(row.audience.lower_ascii())
    else fail Mistake { line, message: "the audience must be students or teachers" }

  grades = parse_grades(row.grades, line)
  Card { file: row.file, title: row.title, author: row.author, subjects, grades, audience: readers }
}

fn parse_grades(cell: Str, line: Int) -> List<Size> {
  var grades = List<Size>()
  for item in items(cell) {
    grade = parse_grade(item)
      else fail Mistake { line, message: "\"{item}\" isn't a grade: write 5, or 3;4;5 for several" }
    _ = grades.push_unique(grade)
  }

  if grades.is_empty() { fail Mistake { line, message: "a book needs a grade" } }
  grades.sorted()
}

fn parse_grade(text: Str) -> Size? { Size.of(try text.to_int()) }

fn items(cell: Str) -> List<Text> {
  var found = List<Text>()
  for item in cell.split(';') {
    trimmed = unicode.trim(item)
    if not trimmed.is_empty() { found.push(trimmed) }
  }

  found
}
