// Makes all the pages of one edition.
import markup
import ./address { Address }
import ./alphabet { Alphabet }
import ./edition { Edition }
import ./labels
import ./pages { Layout, Page, Series }
import ./reading
import ./shelves { Shelf }

// Passes each series of pages to `save` as it's made, since together they're many times the size of
// the books.
pub fn build<E>(visible: Edition, letters: Alphabet, max_bytes: Size, save: fn([Page]) fails E) {
  layout = Layout { readers: visible.readers, max_bytes }
  cards = visible.books.map(book => book.card)

  for number, book in visible.books {
    (book_pages, _) = reading.lay_out(layout, number, book)
    save(book_pages)
  }

  subjects = shelves.by_subject(cards, letters)
  grades = shelves.by_grade(cards)
  for number, shelf in subjects + grades {
    save(
      layout.paginate(
        Series { address: shelf_address(number), title: shelf.name },
        shelf.rows(cards),
      )
    )
  }

  front_rows = section(labels.by_subject, shelf_keys(subjects, 0))
    + section(labels.by_grade, shelf_keys(grades, subjects.size))
  save(layout.paginate(Series { address: address.front, title: labels.library }, front_rows))
}

fn shelf_address(number: Size) -> Address { Address { section: :shelves, series: number } }

fn shelf_keys(listed: [Shelf], first_number: Size) -> List<Html> {
  List.filled_by(
    listed.size,
    at => pages.key(shelf_address(first_number + at).link_from(:front), listed[at].name),
  )
}

fn section(title: Str, rows: [Html]) -> List<Html> {
  heading: Html = "<h2>{title}</h2>\n"
  [heading] + rows
}
