// What one audience may see of the library. Pages are made from an Edition alone, so teachers'
// material can't even affect the students' word groups, ranks or page numbers.
import ./audience { Audience, Passage }
import ./catalog { Card }

pub data Book { card: Card, passages: List<Passage> }

pub type Edition { pub readonly readers: Audience, pub readonly books: List<Book> }
  claim if @readers == :students {
    every book in @books { is_only_for_students(book) }
  }

spec fn is_only_for_students(book: Book) -> Bool {
  book.card.audience == :students
    and every passage in book.passages { passage.audience == :students }
}

pub fn Edition.new(library: [Book], readers: Audience) -> Edition {
  claim result.readers == readers
  claim if readers == :students {
    result.books == library.filter(book => book.card.audience == :students).map(book => Book {
      card: book.card,
      passages: book.passages.filter(passage => passage.audience == :students),
    })
  }

  claim if readers == :teachers { result.books == library }

  books: List<Book> = match readers {
    :students =>
      library.filter(book => book.card.audience == :students).map(without_marked_passages)
    :teachers => library
  }

  Edition { readers, books }
}

fn without_marked_passages(book: Book) -> Book {
  Book { card: book.card, passages: book.passages.filter(passage => passage.audience == :students) }
}

const line_breaks = ascii_set("\n\r\u{b}\u{c}")

// Each line is a paragraph. None spans a mark, or the text on either side of a teachers' passage
// would join into words and excerpts that aren't in the book.
pub fn Book.paragraphs(self) -> List<Str> {
  var found = List<Str>()
  for passage in @passages {
    for line in passage.text.split_in(line_breaks) {
      if not line.is_blank() { found.push(line.trim()) }
    }
  }

  found
}
