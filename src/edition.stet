// What one audience may see of the library. Pages are made from an Edition alone, so teachers'
// material can't even affect the students' word groups, ranks or page numbers.
import ./audience { Audience, Passage }
import ./catalog { Card }

pub data Book { card: Card, passages: List<Passage> }

pub type Edition { pub readonly readers: Audience, pub readonly books: List<Book> }
  claim if @readers == :students {
    every book in @books { is_only_for_students(book) }
  }

spec fn is_only_for_students(book: Book) -> Bool {
  book.card.audience == :students
    and every passage in book.passages { passage.audience == :students }
}

pub fn Edition.new(library: [Book], readers: Audience) -> Edition {
  claim result.readers == readers
  claim if readers == :students {
    result.books == library.filter(book => book.card.audience == :students).map(book => Book {
      card: book.card,
      passages: book.passages.filter(passage => passage.audience == :students),
    })
  }

  claim if readers == :teachers { result.books == library }

  books: List<Book> = match readers {
    :students =>
      library.filter(book => book.card.audience == :students).map(without_marked_passages)
    :teachers => library
  }

  Edition { readers, books }
}

fn without_marked_passages(book: Book) -> Book {
  Book { card: book.card, passages: book.passages.filter(passage => passage.audience == :students) }
}

const line_breaks = ascii_set("\n\r\u{b}\u{c}")

// Each line is a paragraph. None spans a mark, or the text on either side of a teachers' passage
// would join into words and excerpts that aren't in the book.
pub fn Book.paragraphs(self) -> List<Str> {
  claim every paragraph in result {
    any passage in @passages { passage.text.contains(paragraph) }
  }

  claim every paragraph in result { not paragraph.has('\n') and not paragraph.has('\r') }

  // Only blank lines, and the spaces at the ends of lines, are left out.
  claim every passage in @passages {
    every line in lines(passage.text) { line.is_blank() or result.has(line.trim()) }
  }

  var found = List<Str>()
  for passage in @passages {
    for line in lines(passage.text) {
      if not line.is_blank() { found.push(line.trim()) }
    }
  }

  found
}

// This is `split_in` as a loop, since proofs can't see enough of what that returns.
fn lines(text: Str) -> List<Str> {
  claim result.flat_map(line => line.bytes) == text.bytes.filter(byte => not line_breaks.has(byte))
  claim every line in result {
    text.contains(line.trim()) and not line.has('\n') and not line.has('\r')
  }

  var found = List<Str>(), start = 0
  loop {
    invariant found.flat_map(line => line.bytes)
      == text.bytes[..start].filter(byte => not line_breaks.has(byte))
    invariant every line in found {
      text.contains(line.trim()) and not line.has('\n') and not line.has('\r')
    }

    end = if text[start..].find_in(line_breaks) is some(size) { start + size } else { text.size }
    next = text[start..end]
    proof trimmed_part_is_exact(text, start, end)
    prove next.bytes.filter(byte => not line_breaks.has(byte)) == next.bytes
    found.push(next)
    if end == text.size { return found }
    start = end + 1
  }
}

proof fn trimmed_part_is_exact(text: [u8], start: Int, end: Int) {
  require 0 <= start <= end <= text.size
  claim text.contains(text[start..end].trim())

  part = text[start..end]
  prove appears_at(part, part.trim(), part.size - part.trim_start().size)
}
