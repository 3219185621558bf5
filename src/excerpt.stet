// A short passage around one occurrence of a word.
import unicode
import ./answers
import ./edition { Book }
import ./manuscript { Manuscript }
import ./paragraphs { Paragraph }
import ./words { Span }

// About 40 Cyrillic letters.
const context_bytes = 80

pub data Excerpt { before: Str, word: Str, after: Str }

spec fn Excerpt.bytes(self) -> [u8] { @before.bytes + @word.bytes + @after.bytes }

pub fn around(paragraph: Paragraph, span: Span) -> Excerpt {
  claim result.word == paragraph.text[span.start..span.end]
  claim paragraph.text[..span.start].ends_with(result.before)
  claim paragraph.text[span.end..].starts_with(result.after)
  claim result.before.size <= 80 and result.after.size <= 80
  claim appears_at(paragraph.text, result.bytes(), span.start - result.before.size)
  claim answers.is_clear(
    paragraph.answers,
    span.start - result.before.size,
    span.end + result.after.size,
  )

  quotable = paragraph.quotable(span)
  before = last_words(paragraph.text[quotable.start..span.start])
  word = paragraph.text[span.start..span.end]
  after = first_words(paragraph.text[span.end..quotable.end])
  Excerpt { before, word, after }
}

// Nobody is shown a sentence that the book doesn't have. `Edition.new` claims `only_quotes` of each
// book, so in either edition an excerpt is an exact piece of one passage of the library's own book.
pub proof fn is_exact(original: Manuscript, shown: Book, paragraph: Paragraph, span: Span) {
  require shown.only_quotes(original)
  require shown.paragraphs.has(paragraph)
  require span.start < span.end and around(paragraph, span) returns _
  claim original.says(around(paragraph, span).bytes())
}

// These two only cut at a space, so an excerpt never shows part of a word.
fn last_words(text: Str) -> Str {
  if text.size <= context_bytes { return text }
  (_, whole) = unicode.split_prefix_where(text.last_bytes(context_bytes), is_not_space)
  unicode.split_prefix_where(whole, Char.is_space).1
}

fn first_words(text: Str) -> Str {
  if text.size <= context_bytes { return text }
  (whole, _) = unicode.split_suffix_where(text.first_bytes(context_bytes), is_not_space)
  unicode.split_suffix_where(whole, Char.is_space).0
}

fn is_not_space(char: Char) -> Bool { not char.is_space() }

// How good an excerpt this occurrence would make. A word with text on both sides says more than one
// in a heading or a list.
pub fn quality(paragraph: Paragraph, span: Span) -> Int {
  quotable = paragraph.quotable(span)
  min(span.start - quotable.start, context_bytes) + min(quotable.end - span.end, context_bytes)
}
