// What one audience may see of the library. Pages are made from an Edition alone, so teachers'
// material can't even affect the students' word groups, ranks or page numbers.
import unicode
import ./answers { Answer }
import ./audience { Audience, Passage }
import ./catalog { Card }
import ./headings { Level }
import ./lines
import ./mistake { Mistake }
import ./words { Span }

pub data Book { card: Card, passages: List<Passage> }

pub type Edition { pub readonly readers: Audience, pub readonly books: List<Book> }
  claim if @readers == :students {
    every book in @books { is_only_for_students(book) }
  }

spec fn is_only_for_students(book: Book) -> Bool {
  book.card.audience == :students
    and every passage in book.passages { passage.audience == :students }
}

pub fn Edition.new(library: [Book], readers: Audience) -> Edition {
  claim result.readers == readers
  claim if readers == :students {
    result.books == library.filter(book => book.card.audience == :students).map(for_students)
  }

  claim if readers == :teachers { result.books == library.map(for_teachers) }
  claim every shown in result.books {
    any book in library { book.card == shown.card and shown.only_quotes(book) }
  }

  books = match readers {
    :students => library.filter(book => book.card.audience == :students).map(for_students)
    :teachers => library.map(for_teachers)
  }

  Edition { readers, books }
}

spec fn all_text(passages: [Passage]) -> [u8] { passages.flat_map(passage => passage.text.bytes) }

spec fn has_no_answer(passages: [Passage]) -> Bool {
  every passage in passages { not passage.is_answer and passage.answers.is_empty() }
}

spec fn students_get(passage: Passage) -> [u8] {
  if passage.is_answer { return "_____".bytes }
  if passage.audience == :students { passage.text.bytes } else { [] }
}

spec fn teachers_get(passage: Passage) -> [u8] {
  if passage.is_answer {
    "[".bytes + unicode.trim(passage.text).bytes + "]".bytes
  } else {
    passage.text.bytes
  }
}

pub spec fn Book.says(self, text: [u8]) -> Bool {
  any passage in @passages { passage.text.bytes.contains(text) }
}

// Whether this text stands somewhere in the passage, clear of its blanks and brackets.
pub spec fn has_quotable(passage: Passage, text: [u8]) -> Bool {
  text.size > 0 and any start: Size {
    appears_at(passage.text.bytes, text, start)
      and answers.is_clear(passage.answers, start, start + text.size)
  }
}

// Whether all that can be quoted from the edition's book is in one passage of the library's.
pub spec fn Book.only_quotes(self, original: Book) -> Bool {
  every passage in @passages {
    every text: [u8] {
      if has_quotable(passage, text) { original.says(text) }
    }
  }
}

// What a part that's yet to be joined has of the book's own text.
spec fn own_text(part: Passage) -> [u8] {
  if not part.is_answer { return part.text.bytes }
  if part.audience == :students or part.text.size < 2 { return [] }
  part.text.bytes[1..part.text.size - 1]
}

const blank = Passage { audience: :students, text: "_____", is_answer: true }

fn for_students(book: Book) -> Book {
  claim result.only_quotes(book)
  claim result.card == book.card
  claim all_text(result.passages) == book.passages.flat_map(passage => students_get(passage))
  claim if has_no_answer(book.passages) {
    result.passages == book.passages.filter(passage => passage.audience == :students)
  }

  blanked = book.passages.map(passage => if passage.is_answer { blank } else { passage })
  shown = blanked.filter(passage => passage.audience == :students)
  proof flat_map_same(
    book.passages,
    passage => students_get(passage),
    blanked,
    passage => students_get(passage),
  )
  proof filter_flat_map(
    blanked,
    passage => passage.audience == :students,
    passage => students_get(passage),
  )
  proof flat_map_same(shown, passage => students_get(passage), shown, passage => passage.text.bytes)
  Book { card: book.card, passages: join_answers(shown) }
}

// Whether the books are the same, but for what their answers say.
spec fn Book.differs_only_in_answers(self, other: Book) -> Bool {
  @card == other.card and @passages.size == other.passages.size and every at, passage in @passages {
    passage == other.passages[at] or (passage.is_answer and other.passages[at].is_answer)
  }
}

// What an answer says, and how long it is, make no difference to students.
pub proof fn students_cannot_tell(one: Book, other: Book) {
  require one.differs_only_in_answers(other)
  claim if for_students(one) returns first {
    if for_students(other) returns second { first == second }
  }
}

fn for_teachers(book: Book) -> Book {
  claim result.only_quotes(book)
  claim result.card == book.card
  claim all_text(result.passages) == book.passages.flat_map(passage => teachers_get(passage))
  claim if has_no_answer(book.passages) { result == book }

  shown = book.passages.map(passage => if passage.is_answer { bracketed(passage) } else { passage })
  proof flat_map_same(
    book.passages,
    passage => teachers_get(passage),
    shown,
    passage => passage.text.bytes,
  )
  Book { card: book.card, passages: join_answers(shown) }
}

fn bracketed(answer: Passage) -> Passage {
  Passage { ..answer, text: "[{unicode.trim(answer.text)}]" }
}

// Makes one passage of each answer and the text around it, and notes where the answers stand. It
// keeps its first part's audience, which then only says whether a [[ opened it.
fn join_answers(shown: [Passage]) -> List<Passage> {
  claim all_text(result) == all_text(shown)
  claim if has_no_answer(shown) { result == shown }
  claim every passage in result {
    any part in shown { part.audience == passage.audience }
  }

  claim every passage in result {
    every text: [u8] {
      if has_quotable(passage, text) {
        any part in shown { own_text(part).contains(text) }
      }
    }
  }

  // Text is never joined across a teachers' passage.
  claim every at in 1..shown.size {
    shown[at - 1].is_answer
      or shown[at].is_answer
      or any count in 0..result.size { all_text(result[..count]) == all_text(shown[..at]) }
  }

  var joined = List<Passage>()
  for at, passage in shown {
    invariant all_text(joined) == all_text(shown[..at])
    invariant if has_no_answer(shown) { joined == shown[..at] }
    invariant every whole in joined { has_answers_inside(whole) }
    invariant if at > 0 and shown[at - 1].is_answer {
      joined.last() is some(whole) and is_at_mark(whole)
    }

    invariant every whole in joined {
      every text: [u8] {
        if has_quotable(whole, text) {
          any part in shown { own_text(part).contains(text) }
        }
      }
    }

    invariant every done in 1..at {
      shown[done - 1].is_answer
        or shown[done].is_answer
        or any count in 0..joined.size { all_text(joined[..count]) == all_text(shown[..done]) }
    }

    if not runs_on(shown, at) {
      // A heading keeps the place of the answer that ends it, since its last word may touch that.
      if passage.is_answer and at > 0 {
        mark = Passage { audience: passage.audience, text: "", is_answer: true }
        append(edit joined[joined.size - 1], mark)
      }

      joined.push(Passage { audience: passage.audience, text: "" })
    }

    // This step shortens the search for the first invariant.
    prove all_text(joined) == all_text(shown[..at])
    append(edit joined[joined.size - 1], passage)
  }

  joined
}

spec fn has_answers_inside(whole: Passage) -> Bool {
  every answer in whole.answers { answer.span.end <= whole.text.size }
}

// Whether nothing has been added since the last answer, or since the start.
spec fn is_at_mark(whole: Passage) -> Bool {
  (whole.answers.last()?.span.end else 0) == whole.text.size
}

fn append(edit whole: Passage, part: Passage) {
  proved require has_answers_inside(whole) and (part.is_answer or is_at_mark(whole))
  claim whole.text.bytes == (old whole).text.bytes + part.text.bytes
  claim has_answers_inside(whole) and (is_at_mark(whole) or not part.is_answer)
  claim every text: [u8] {
    if has_quotable(whole, text) {
      has_quotable(old whole, text) or own_text(part).contains(text)
    }
  }

  if part.is_answer {
    span = Span { start: whole.text.size, end: whole.text.size + part.text.size }
    spaces_before = unicode.split_suffix_where(whole.text, Char.is_space).1.size
    whole.answers.push(Answer { span, is_blank: part.audience is :students, spaces_before })
  } else if edit whole.answers.last() is some(answer) {
    answer.spaces_after = unicode.split_prefix_where(part.text, Char.is_space).0.size
  }

  whole.text.add(part.text)
}

// Whether a passage goes on from the one before it. A heading ends even at an answer's mark.
fn runs_on(shown: [Passage], at: Size) -> Bool {
  if at == 0 { return false }
  shown[at - 1].is_answer
    or (shown[at].is_answer
      and not headings.ends_in_heading(shown[at - 1].text, starts_line(shown, at - 1)))
}

// A heading has a level, and its text is without the # signs.
pub data Paragraph {
  text: Str,
  level: Level? = none,
  start: Size = 0,         // where the text starts in its passage
  answers: [Answer] = [],  // all those of its passage
}

pub fn Paragraph.is_heading(self) -> Bool { @level is not none }

spec fn Paragraph.keeps(self, line: Str) -> Bool { headings.keeps(@text, @level, line) }

spec fn filled_lines(passages: [Passage]) -> [Str] {
  passages.flat_map(passage => headings.filled_lines(passage.text))
}

spec fn keep_in_order(paragraphs: [Paragraph], filled: [Str]) -> Bool {
  paragraphs.size == filled.size and every at, line in filled { paragraphs[at].keeps(line) }
}

// Each line is a paragraph. None spans two passages, or the text on either side of a teachers'
// passage would join into words and excerpts that aren't in the book.
pub fn Book.paragraphs(self) -> List<Paragraph> {
  claim every paragraph in result {
    any passage in @passages {
      appears_at(passage.text, paragraph.text, paragraph.start)
        and paragraph.answers == passage.answers
    }
  }

  claim every paragraph in result {
    not paragraph.text.has('\n') and not paragraph.text.has('\r')
  }

  // Only blank lines, headings' prefixes, and the spaces at the ends of lines, are left out.
  claim every passage in @passages {
    every line in lines.split(passage.text) {
      line.is_blank() or any paragraph in result { paragraph.keeps(line) }
    }
  }

  // No line is repeated or out of order.
  claim keep_in_order(result, filled_lines(@passages))

  var found = List<Paragraph>()
  for at, passage in @passages {
    for line in headings.parse(passage.text, starts_line(@passages, at)) {
      found.push(Paragraph {
        text: line.text,
        level: line.level,
        start: line.start,
        answers: passage.answers,
      })
    }
  }

  found
}

pub fn check_headings(passages: [Passage]) {
  for at, passage in passages {
    for line in headings.parse(passage.text, starts_line(passages, at)) {
      if line.is_heading() and line.text.is_blank() {
        earlier_lines = passages[..at].sum(earlier => earlier.text.count("\n"))
        fail Mistake {
          line: 1 + earlier_lines + passage.text[..line.start].count("\n"),
          message: "this heading is empty",
        }
      }
    }
  }
}

// Whether a passage starts a line of the file, with at most an opening [[ before it.
fn starts_line(passages: [Passage], at: Size) -> Bool {
  if at == 0 { return true }
  if passages[at].audience is :students or passages[at].is_answer { return false }

  // An empty passage is at the top of the file, or else between a ]] and a [[.
  last_byte = passages[at - 1].text.bytes.last() else return at == 1
  lines.breaks.has(last_byte)
}
