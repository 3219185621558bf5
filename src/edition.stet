// What one audience may see of the library. Pages are made from an Edition alone, so teachers'
// material can't even affect the students' word groups, ranks or page numbers.
import unicode
import ./answers { Answer }
import ./audience { Audience }
import ./catalog { Card }
import ./headings { Level }
import ./lines
import ./manuscript { Manuscript, Passage }
import ./stretches { Piece, Stretch }

// A book as one audience sees it.
pub data Book { card: Card, stretches: List<Stretch> }

pub type Edition { pub readonly readers: Audience, pub readonly books: List<Book> }
  claim if @readers == :students {
    every book in @books { is_only_for_students(book) }
  }

spec fn is_only_for_students(book: Book) -> Bool {
  book.card.audience == :students and any original: Manuscript {
    for_students(original) returns _ and book == for_students(original)
  }
}

pub fn Edition.new(library: [Manuscript], readers: Audience) -> Edition {
  claim result.readers == readers
  claim if readers == :students {
    result.books == library.filter(book => book.card.audience == :students).map(for_students)
  }

  claim if readers == :teachers { result.books == library.map(for_teachers) }
  claim every shown in result.books {
    any book in library { book.card == shown.card and shown.only_quotes(book) }
  }

  books = match readers {
    :students => library.filter(book => book.card.audience == :students).map(for_students)
    :teachers => library.map(for_teachers)
  }

  Edition { readers, books }
}

spec fn students_get(passage: Passage) -> [u8] {
  if passage.kind == :answer { return "_____".bytes }
  if passage.kind == :unmarked { passage.text.bytes } else { [] }
}

fn for_students(book: Manuscript) -> Book {
  claim result.only_quotes(book)
  claim result.card == book.card
  claim stretches.all_text(result.stretches)
    == book.passages.flat_map(passage => students_get(passage))
  claim if has_no_answer(book.passages) {
    are_just(result.stretches, book.passages.filter(passage => passage.kind == :unmarked))
  }

  proof students_get_each_piece(book.passages)
  Book { card: book.card, stretches: stretches.join(book.passages.filter_map(students_piece)) }
}

fn students_piece(passage: Passage) -> Piece? {
  match passage.kind {
    :unmarked => :as_typed(passage.text, passage.starts_line)
    :teachers_only => none
    :answer => :blank
  }
}

proof fn students_get_each_piece(passages: [Passage]) {
  claim stretches.all_shown(passages.filter_map(students_piece))
    == passages.flat_map(passage => students_get(passage))

  if not passages.is_empty() { students_get_each_piece(passages[..passages.size - 1]) }
}

// What an answer says, and how long it is, make no difference to students.
pub proof fn students_cannot_tell(one: Manuscript, other: Manuscript) {
  require differ_only_in_answers(one, other)
  claim if for_students(one) returns first {
    if for_students(other) returns second { first == second }
  }
}

spec fn differ_only_in_answers(one: Manuscript, other: Manuscript) -> Bool {
  one.card == other.card
    and one.passages.size == other.passages.size
    and every at, passage in one.passages {
      passage == other.passages[at]
        or (passage.kind == :answer and other.passages[at].kind == :answer)
    }
}

spec fn teachers_get(passage: Passage) -> [u8] {
  if passage.kind == :answer {
    "[".bytes + unicode.trim(passage.text).bytes + "]".bytes
  } else {
    passage.text.bytes
  }
}

fn for_teachers(book: Manuscript) -> Book {
  claim result.only_quotes(book)
  claim result.card == book.card
  claim stretches.all_text(result.stretches)
    == book.passages.flat_map(passage => teachers_get(passage))
  claim if has_no_answer(book.passages) { are_just(result.stretches, book.passages) }

  Book { card: book.card, stretches: stretches.join(book.passages.map(teachers_piece)) }
}

fn teachers_piece(passage: Passage) -> Piece {
  match passage.kind {
    :unmarked | :teachers_only => :as_typed(passage.text, passage.starts_line)
    :answer => :bracketed(unicode.trim(passage.text))
  }
}

spec fn has_no_answer(passages: [Passage]) -> Bool {
  every passage in passages { passage.kind != :answer }
}

// Whether each passage is a stretch of its own, unchanged.
spec fn are_just(joined: [Stretch], passages: [Passage]) -> Bool {
  joined.size == passages.size
    and every at, passage in passages { joined[at].is_just(passage.text, passage.starts_line) }
}

// Whether all that can be quoted from the book is in one passage of its manuscript.
pub spec fn Book.only_quotes(self, original: Manuscript) -> Bool {
  every stretch in @stretches {
    every quoted: [u8] {
      if stretch.has_quotable(quoted) { original.says(quoted) }
    }
  }
}

// A heading has a level, and its text is without the # signs.
pub data Paragraph {
  text: Str,
  level: Level? = none,
  start: Size = 0,               // where the text starts in its stretch
  answers: [Answer] = [],        // all those of its stretch
  ends_at_answer: Bool = false,  // it's a heading, and an answer's mark comes right after it
}

pub fn Paragraph.is_heading(self) -> Bool { @level is not none }

spec fn Paragraph.keeps(self, line: Str) -> Bool { headings.keeps(@text, @level, line) }

spec fn filled_lines(joined: [Stretch]) -> [Str] {
  joined.flat_map(stretch => headings.filled_lines(stretch.text))
}

spec fn keep_in_order(paragraphs: [Paragraph], filled: [Str]) -> Bool {
  paragraphs.size == filled.size and every at, line in filled { paragraphs[at].keeps(line) }
}

// Each line is a paragraph. None spans two stretches, or the text on either side of a teachers'
// passage would join into words and excerpts that aren't in the book.
pub fn Book.paragraphs(self) -> List<Paragraph> {
  claim every paragraph in result {
    any stretch in @stretches {
      appears_at(stretch.text, paragraph.text, paragraph.start)
        and paragraph.answers == stretch.answers
    }
  }

  claim every paragraph in result {
    not paragraph.text.has('\n') and not paragraph.text.has('\r')
  }

  // Only blank lines, headings' prefixes, and the spaces at the ends of lines, are left out.
  claim every stretch in @stretches {
    every line in lines.split(stretch.text) {
      line.is_blank() or any paragraph in result { paragraph.keeps(line) }
    }
  }

  // No line is repeated or out of order.
  claim keep_in_order(result, filled_lines(@stretches))

  var found = List<Paragraph>()
  for stretch in @stretches {
    for line in headings.parse(stretch.text, stretch.starts_line) {
      found.push(Paragraph {
        text: line.text,
        level: line.level,
        start: line.start,
        answers: stretch.answers,
        ends_at_answer: stretch.ends_at_answer and line.start + line.text.size == stretch.text.size,
      })
    }
  }

  found
}
