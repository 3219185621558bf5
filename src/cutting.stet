// Cuts a paragraph that's too long for a page into pieces. No cut falls inside a unit, which is a
// blank, a word, a number that would fit on a page, or any other single character.
import unicode
import ./pages
import ./paragraphs { Paragraph }
import ./words { Span }

// A unit needs this much room.
pub data NoRoom { bytes: Size }

pub fn cut_to_fit(paragraph: Paragraph, room: Int) -> List<Str> {
  claim if succeeds {
    result.flat_map(piece => piece.bytes) == paragraph.text.bytes
  }

  var pieces = List<Str>(), rest: Str = paragraph.text
  while not rest.is_empty() {
    end = piece_size(paragraph, paragraph.text.size - rest.size, room)
    pieces.push(rest[..end])
    rest = rest[end..]
  }

  pieces
}

// A piece ends after a space if it can, and otherwise before the first unit that doesn't fit.
fn piece_size(paragraph: Paragraph, start: Size, room: Int) -> Size {
  text = paragraph.text[start..]
  piece = longest_fit(text, room)
  if piece.size == text.size { return text.size }
  (spaced, _) = unicode.split_suffix_where(piece, char => not char.is_space())
  if not spaced.is_empty() { return spaced.size }

  unit = paragraph.blank_at(start + piece.size)?.relative_to(start)
    else words.span_at(text, piece.size)
    else number_at(text, piece.size, room)
    else char_at(text, piece.size)
  if unit.start == 0 { fail NoRoom { bytes: escaped_size(text[..unit.end]) } }
  unit.start
}

const digits = ascii_set("0123456789")

// The number that the byte at this offset is part of, unless it's too long for any piece.
fn number_at(text: Str, offset: Size, room: Int) -> Span? {
  start = text[..offset].trim_end_chars(digits).size

  // One digit more than there's room for shows that it's too long. Reading on to the end of a huge
  // number, again for each of its pieces, would take quadratic time.
  size = text[start..].first_bytes(room + 1).bytes.skip(0, digits)
  if offset < start + size and size <= room { Span { start, end: start + size } } else { none }
}

fn char_at(text: Str, offset: Size) -> Span {
  Span { start: offset, end: offset + text[offset..].first_chars(1).size }
}

// As much of the text's start as fits once it's escaped.
fn longest_fit(text: Str, room: Int) -> Str {
  piece = text.first_bytes(room)
  if escaped_size(piece) <= room { return piece }

  var used = 0
  for (at, char) in unicode.char_indices(piece) {
    used += escaped_size("{char}")
    if used > room { return piece[..at] }
  }

  piece
}

fn escaped_size(text: Str) -> Size { pages.size_of("{text}") }
