// What one audience may see of the library. Pages are made from an Edition alone, so teachers'
// material can't even affect the students' word groups, ranks or page numbers.
//
// `students_piece` and `teachers_piece` choose what's shown of each passage of a manuscript. Those
// pieces are then joined into stretches, which are divided into a book's paragraphs.
import unicode
import ./audience { Audience }
import ./catalog { Card }
import ./manuscript { Manuscript, Passage }
import ./paragraphs { Paragraph }
import ./stretches { Piece, Stretch }

// A book as one audience sees it.
pub data Book { card: Card, paragraphs: List<Paragraph> }

pub type Edition { pub readonly readers: Audience, pub readonly books: List<Book> }
  claim if @readers == :students {
    every book in @books { is_only_for_students(book) }
  }

// Whether it's a students' book, and `for_students` chose its text.
spec fn is_only_for_students(book: Book) -> Bool {
  book.card.audience == :students and any original: Manuscript {
    for_students(original) returns _ and book == for_students(original)
  }
}

pub fn Edition.new(library: [Manuscript], readers: Audience) -> Edition {
  claim result.readers == readers
  claim if readers == :students {
    result.books == library.filter(book => book.card.audience == :students).map(for_students)
  }

  claim if readers == :teachers { result.books == library.map(for_teachers) }
  claim every shown in result.books {
    any book in library { book.card == shown.card and shown.only_quotes(book) }
  }

  books = match readers {
    :students => library.filter(book => book.card.audience == :students).map(for_students)
    :teachers => library.map(for_teachers)
  }

  Edition { readers, books }
}

spec fn students_get(passage: Passage) -> [u8] {
  if passage.kind == :answer { return "_____".bytes }
  if passage.kind == :unmarked { passage.text.bytes } else { [] }
}

fn for_students(book: Manuscript) -> Book {
  claim result.card == book.card and result.paragraphs == paragraphs.divide(students_text(book))
  claim result.only_quotes(book)

  Book { card: book.card, paragraphs: paragraphs.divide(students_text(book)) }
}

fn students_text(book: Manuscript) -> List<Stretch> {
  claim stretches.all_text(result) == book.passages.flat_map(passage => students_get(passage))
  claim stretches_only_quote(result, book)
  claim if has_no_answer(book.passages) {
    are_just(result, book.passages.filter(passage => passage.kind == :unmarked))
  }

  proof students_get_each_piece(book.passages)
  stretches.join(book.passages.filter_map(students_piece))
}

fn students_piece(passage: Passage) -> Piece? {
  match passage.kind {
    :unmarked => :as_typed(passage.text, passage.starts_line)
    :teachers_only => none
    :answer => :blank
  }
}

proof fn students_get_each_piece(passages: [Passage]) {
  claim stretches.all_shown(passages.filter_map(students_piece))
    == passages.flat_map(passage => students_get(passage))

  if not passages.is_empty() { students_get_each_piece(passages[..passages.size - 1]) }
}

// What an answer says, and how long it is, make no difference to students.
pub proof fn students_cannot_tell(one: Manuscript, other: Manuscript) {
  require differ_only_in_answers(one, other)
  claim if for_students(one) returns first {
    if for_students(other) returns second { first == second }
  }
}

spec fn differ_only_in_answers(one: Manuscript, other: Manuscript) -> Bool {
  one.card == other.card
    and one.passages.size == other.passages.size
    and every at, passage in one.passages {
      passage == other.passages[at]
        or (passage.kind == :answer and other.passages[at].kind == :answer)
    }
}

spec fn teachers_get(passage: Passage) -> [u8] {
  if passage.kind == :answer {
    "[".bytes + unicode.trim(passage.text).bytes + "]".bytes
  } else {
    passage.text.bytes
  }
}

fn for_teachers(book: Manuscript) -> Book {
  claim result.card == book.card and result.paragraphs == paragraphs.divide(teachers_text(book))
  claim result.only_quotes(book)

  Book { card: book.card, paragraphs: paragraphs.divide(teachers_text(book)) }
}

fn teachers_text(book: Manuscript) -> List<Stretch> {
  claim stretches.all_text(result) == book.passages.flat_map(passage => teachers_get(passage))
  claim stretches_only_quote(result, book)
  claim if has_no_answer(book.passages) { are_just(result, book.passages) }

  pieces = book.passages.map(teachers_piece)
  proof flat_map_same(
    book.passages,
    passage => teachers_get(passage),
    pieces,
    piece => piece.shown(),
  )
  stretches.join(pieces)
}

fn teachers_piece(passage: Passage) -> Piece {
  match passage.kind {
    :unmarked | :teachers_only => :as_typed(passage.text, passage.starts_line)
    :answer => :bracketed(unicode.trim(passage.text))
  }
}

spec fn has_no_answer(passages: [Passage]) -> Bool {
  every passage in passages { passage.kind != :answer }
}

// Whether each passage is a stretch of its own, unchanged.
spec fn are_just(joined: [Stretch], passages: [Passage]) -> Bool {
  joined.size == passages.size
    and every at, passage in passages { joined[at].is_just(passage.text, passage.starts_line) }
}

// Whether all that can be quoted from the book is in one passage of its manuscript.
pub spec fn Book.only_quotes(self, original: Manuscript) -> Bool {
  every paragraph in @paragraphs {
    every quoted: [u8] {
      if paragraph.has_quotable(quoted) { original.says(quoted) }
    }
  }
}

// The same, of a text that's yet to be divided into paragraphs.
spec fn stretches_only_quote(joined: [Stretch], original: Manuscript) -> Bool {
  every stretch in joined {
    every quoted: [u8] {
      if stretch.has_quotable(quoted) { original.says(quoted) }
    }
  }
}
