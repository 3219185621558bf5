// Makes all the pages of one edition.
import markup
import ./address { Address }
import ./alphabet { Alphabet }
import ./contents
import ./edition { Book, Edition }
import ./forms { Forms }
import ./index
import ./labels
import ./lookup
import ./pages { Layout, Page, Series }
import ./reading
import ./results { Source }
import ./sections
import ./shelves { Shelf }

spec fn cover_edition(entries: [index.Entry], visible: Edition) -> Bool {
  every number, book in visible.books { index.cover_book(entries, number, book) }
}

// Passes pages to `save` as they're made, since together they're many times the size of the books.
pub fn build<E>(
  visible: Edition,
  letters: Alphabet,
  word_forms: Forms,
  max_bytes: Size,
  save: fn([Page]) fails E,
) {
  // The words' pages and the prefixes are made from an index of the whole edition.
  claim if succeeds { results.build called and lookup.build called }
  claim before results.build(_, entries, _, _) { cover_edition(entries, visible) }
  claim before lookup.build(_, entries, _, _) { cover_edition(entries, visible) }

  layout = Layout { readers: visible.readers, max_bytes }
  sources = build_books(layout, visible.books, save)

  entries = index.build(visible.books, word_forms, letters)
  links = results.build(layout, entries, sources, save)
  finder = lookup.build(layout, entries, links, letters)
  save(finder.pages)

  front_rows =
    with_heading(labels.by_word, finder.front_rows) + build_shelves(layout, sources, letters, save)
  save(layout.paginate(Series { address: address.front, title: labels.library }, front_rows))
}

fn build_books<E>(layout: Layout, books: [Book], save: fn([Page]) fails E) -> List<Source> {
  claim if succeeds {
    result.size == books.size and every number, book in books {
      result[number].card == book.card and result[number].paragraphs == book.paragraphs
    }
  }

  var sources = List<Source>()
  for number, book in books {
    (book_pages, page_map) = reading.lay_out(layout, number, book)
    save(book_pages)

    divided = sections.divide(book.paragraphs)
    if page_map.contents is some(at) {
      save(contents.lay_out(layout, at, book.card.title, divided, page_map))
    }

    sources.push(Source {
      card: book.card,
      paragraphs: book.paragraphs,
      sections: divided,
      page_map,
    })
  }

  sources
}

// Returns the front page's links to the shelves.
fn build_shelves<E>(
  layout: Layout,
  sources: [Source],
  letters: Alphabet,
  save: fn([Page]) fails E,
) -> List<Html> {
  cards = sources.map(source => source.card)
  opens_at = sources.map(source => source.page_map.opens_at())
  subjects = shelves.by_subject(cards, letters)
  grades = shelves.by_grade(cards)
  for number, shelf in subjects + grades {
    series = Series { address: shelf_address(number), title: shelf.name }
    save(layout.paginate(series, shelf.rows(cards, opens_at)))
  }

  with_heading(labels.by_subject, shelf_keys(subjects, 0))
    + with_heading(labels.by_grade, shelf_keys(grades, subjects.size))
}

fn shelf_address(number: Size) -> Address { Address { area: :shelves, series: number } }

fn shelf_keys(listed: [Shelf], first_number: Size) -> List<Html> {
  List.filled_by(
    listed.size,
    at => pages.key(shelf_address(first_number + at).link_from(:front), listed[at].name),
  )
}

fn with_heading(title: Str, rows: [Html]) -> List<Html> {
  heading: Html = "<h2>{title}</h2>\n"
  [heading] + rows
}
