// The pages on which a book is read.
import markup
import ./address { Address, Area }
import ./catalog { Card }
import ./cutting
import ./edition { Book }
import ./headings { Level }
import ./labels
import ./pages { Layout, Page, Series, TooLarge }
import ./sections

// A place in a book: one of its paragraphs, and a byte offset in that.
pub data Place { paragraph: Size, offset: Size }
pub Place is Ordered

// A block is a paragraph, or a piece of one that's too long for a page.
data Block { start: Place, page: Int }

// Says which page each place in a book is on, and where its contents go, if it has any.
pub type PageMap { address: Address, pub readonly contents: Address?, blocks: List<Block> }

pub fn address_of(book_number: Size) -> Address { Address { area: :books, series: book_number } }

pub fn lay_out(layout: Layout, book_number: Size, book: Book) -> (List<Page>, PageMap) {
  contents: Address? = if sections.has_headings(book.paragraphs) {
    Address { area: :contents, series: book_number }
  } else {
    none
  }

  series = Series { address: address_of(book_number), title: book.card.title, contents }
  room = layout.room(series) - pages.size_of(block_row(Size.largest(), ""))

  var rows: List<Html> = ["<p>{details(book.card)}</p>\n"], starts = List<Place>()
  for number, paragraph in book.paragraphs {
    // A heading is never cut, so `paginate` refuses one that's too long.
    if paragraph.level is some(level) {
      rows.push(heading_row(starts.size, level, paragraph.text))
      starts.push(Place { paragraph: number, offset: 0 })
      continue
    }

    pieces = cutting.cut_to_fit(paragraph, room) catch e {
      fail TooLarge { title: series.title, bytes: layout.max_bytes - room + e.bytes }
    }

    var offset = 0
    for piece in pieces {
      rows.push(block_row(starts.size, piece))
      starts.push(Place { paragraph: number, offset })
      offset += piece.size
    }
  }

  laid_out = layout.paginate(series, rows)
  var page_of_row = List<Int>()
  for index, page in laid_out { page_of_row.grow_by(page.row_count, index + 1) }

  // The row of details comes before the first block.
  blocks = List.filled_by(starts.size, at => Block { start: starts[at], page: page_of_row[at + 1] })
  (laid_out, PageMap { address: series.address, contents, blocks })
}

// Where a shelf's link to the book leads.
pub fn PageMap.opens_at(self) -> Address { @contents else @address }

pub fn PageMap.link_from(self, source: Area, place: Place) -> Text {
  number = @blocks.partition_point(block => block.start <= place) - 1
  "{@address.link_from(source, @blocks[number].page)}#p{number}"
}

pub fn details(card: Card) -> Html {
  author = if card.author is some(name) { "{name} · " } else { "" }
  "<small>{author}{card.subjects.join(", ")} · {labels.grades(card.grades)}</small>"
}

fn block_row(number: Int, text: Str) -> Html { "<p id='p{number}'>{text}</p>\n" }

fn heading_row(number: Int, level: Level, text: Str) -> Html {
  match level {
    :chapter => "<h2 id='p{number}'>{text}</h2>\n"
    :lesson => "<h3 id='p{number}'>{text}</h3>\n"
  }
}
