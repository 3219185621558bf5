// The pages on which a book is read.
import markup
import unicode
import ./address { Address, Area }
import ./catalog { Card }
import ./edition { Book }
import ./headings { Level }
import ./labels
import ./pages { Layout, Page, Series, TooLarge }
import ./paragraphs { Paragraph }
import ./sections
import ./words

// A place in a book: one of its paragraphs, and a byte offset in that.
pub data Place { paragraph: Size, offset: Size }
pub Place is Ordered

// A block is a paragraph, or a piece of one that's too long for a page.
data Block { start: Place, page: Int }

// Says which page each place in a book is on.
pub type PageMap { address: Address, blocks: List<Block> }

pub fn address_of(book_number: Size) -> Address { Address { area: :books, series: book_number } }

pub fn contents_of(book_number: Size) -> Address {
  Address { area: :contents, series: book_number }
}

pub fn lay_out(layout: Layout, book_number: Size, book: Book) -> (List<Page>, PageMap) {
  paragraphs = book.paragraphs
  contents: Address? = if sections.has_headings(paragraphs) {
    contents_of(book_number)
  } else {
    none
  }

  series = Series { address: address_of(book_number), title: book.card.title, contents }
  room = layout.room(series) - pages.size_of(block_row(Size.largest(), ""))

  var rows: List<Html> = ["<p>{details(book.card)}</p>\n"], starts = List<Place>()
  for number, paragraph in paragraphs {
    // A heading is never cut, so `paginate` refuses one that's too long.
    if paragraph.level is some(level) {
      rows.push(heading_row(starts.size, level, paragraph.text))
      starts.push(Place { paragraph: number, offset: 0 })
      continue
    }

    pieces = cut_to_fit(paragraph, room) catch e {
      fail TooLarge { title: series.title, bytes: layout.max_bytes - room + e.bytes }
    }

    var offset = 0
    for piece in pieces {
      rows.push(block_row(starts.size, piece))
      starts.push(Place { paragraph: number, offset })
      offset += piece.size
    }
  }

  laid_out = layout.paginate(series, rows)
  var page_of_row = List<Int>()
  for index, page in laid_out { page_of_row.grow_by(page.row_count, index + 1) }

  // The row of details comes before the first block.
  blocks = List.filled_by(starts.size, at => Block { start: starts[at], page: page_of_row[at + 1] })
  (laid_out, PageMap { address: series.address, blocks })
}

pub fn PageMap.link_from(self, source: Area, place: Place) -> Text {
  number = @blocks.partition_point(block => block.start <= place) - 1
  "{@address.link_from(source, @blocks[number].page)}#p{number}"
}

pub fn details(card: Card) -> Html {
  author = if card.author is some(name) { "{name} · " } else { "" }
  "<small>{author}{card.subjects.join(", ")} · {labels.grades(card.grades)}</small>"
}

fn block_row(number: Int, text: Str) -> Html { "<p id='p{number}'>{text}</p>\n" }

fn heading_row(number: Int, level: Level, text: Str) -> Html {
  match level {
    :chapter => "<h2 id='p{number}'>{text}</h2>\n"
    :lesson => "<h3 id='p{number}'>{text}</h3>\n"
  }
}

// A word, a blank or one other character needs this much room.
data NoRoom { bytes: Size }

fn cut_to_fit(paragraph: Paragraph, room: Int) -> List<Str> {
  claim if succeeds {
    result.flat_map(piece => piece.bytes) == paragraph.text.bytes
  }

  var pieces = List<Str>(), rest: Str = paragraph.text
  while not rest.is_empty() {
    end = piece_size(paragraph, paragraph.text.size - rest.size, room)
    pieces.push(rest[..end])
    rest = rest[end..]
  }

  pieces
}

// A piece ends after a space if it can, and never inside a word, a blank or a number that would
// fit.
fn piece_size(paragraph: Paragraph, start: Size, room: Int) -> Size {
  text = paragraph.text[start..]
  piece = longest_fit(text, room)
  if piece.size == text.size { return text.size }
  (spaced, _) = unicode.split_suffix_where(piece, char => not char.is_space())
  if not spaced.is_empty() { return spaced.size }

  if paragraph.blank_at(start + piece.size) is some(blank) {
    if blank.start == start { fail NoRoom { bytes: blank.end - blank.start } }
    return blank.start - start
  }

  // One more character shows whether the piece's last word goes on.
  longer = text[..piece.size + text[piece.size..].first_chars(1).size]
  cut_word = words.spans(longer).last_where(word => word.end > piece.size)
  end = cut_word?.start else outside_number(text, piece.size, room)
  if end == 0 { fail NoRoom { bytes: escaped_size(smallest_piece(text)) } }
  end
}

const digits = ascii_set("0123456789")

// Moves a cut that's inside a number back to its start, unless it's too long for any piece.
fn outside_number(text: Str, cut: Size, room: Int) -> Size {
  start = text[..cut].trim_end_chars(digits).size
  size = text[start..].first_bytes(room + 1).bytes.skip(0, digits)
  if start + size > cut and size <= room { start } else { cut }
}

// As much of the text's start as fits once it's escaped.
fn longest_fit(text: Str, room: Int) -> Str {
  piece = text.first_bytes(room)
  if escaped_size(piece) <= room { return piece }

  var used = 0
  for (at, char) in unicode.char_indices(piece) {
    used += escaped_size("{char}")
    if used > room { return piece[..at] }
  }

  piece
}

fn smallest_piece(text: Str) -> Str {
  if words.spans(text).first() is some(word) and word.start == 0 { return text[..word.end] }
  text.first_chars(1)
}

fn escaped_size(text: Str) -> Size { pages.size_of("{text}") }
