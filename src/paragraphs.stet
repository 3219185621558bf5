// The paragraphs of an edition's book, and where the answers are in each.
import unicode
import ./answers { Answer }
import ./headings { Level, Line }
import ./lines
import ./stretches { Stretch }
import ./words { Span }

// A heading has a level, and its text is without the # signs.
pub data Paragraph {
  text: Text,
  level: Level? = none,
  answers: List<Answer> = [],    // in order
  ends_at_answer: Bool = false,  // it's a heading, and an answer's mark comes right after it
}

pub fn Paragraph.is_heading(self) -> Bool { @level is not none }

pub spec fn Paragraph.has_quotable(self, quoted: [u8]) -> Bool {
  answers.has_quotable(@text, @answers, quoted)
}

// Whether the paragraph is an exact piece of the stretch, and keeps the answers that stand in it.
spec fn Paragraph.is_part_of(self, stretch: Stretch) -> Bool {
  stretch.text.contains(@text) and every quoted: [u8] {
    if @has_quotable(quoted) { stretch.has_quotable(quoted) }
  }
}

spec fn Paragraph.is_line_from(self, joined: [Stretch]) -> Bool {
  not @text.has('\n') and not @text.has('\r') and any stretch in joined { @is_part_of(stretch) }
}

spec fn Paragraph.keeps(self, line: Str) -> Bool { headings.keeps(@text, @level, line) }

spec fn filled_lines(joined: [Stretch]) -> [Str] {
  joined.flat_map(stretch => headings.filled_lines(stretch.text))
}

spec fn keep_in_order(found: [Paragraph], filled: [Str]) -> Bool {
  found.size == filled.size and every at, line in filled { found[at].keeps(line) }
}

// Each line is a paragraph. None spans two stretches, or the text on either side of a teachers'
// passage would join into words and excerpts that aren't in the book.
pub fn divide(joined: [Stretch]) -> List<Paragraph> {
  claim every paragraph in result { paragraph.is_line_from(joined) }

  // Only blank lines, headings' prefixes, and the spaces at the ends of lines, are left out.
  claim every stretch in joined {
    every line in lines.split(stretch.text) {
      line.is_blank() or any paragraph in result { paragraph.keeps(line) }
    }
  }

  // No line is repeated or out of order.
  claim keep_in_order(result, filled_lines(joined))

  var found = List<Paragraph>()
  for at, stretch in joined {
    invariant keep_in_order(found, filled_lines(joined[..at]))
    invariant every paragraph in found { paragraph.is_line_from(joined) }

    for number, line in headings.parse(stretch.text, stretch.starts_line) {
      invariant keep_in_order(
        found,
        filled_lines(joined[..at]) + headings.filled_lines(stretch.text)[..number],
      )

      found.push(to_paragraph(line, stretch))
    }
  }

  prove every stretch in joined {
    every line in lines.split(stretch.text) { line.is_blank() or filled_lines(joined).has(line) }
  }

  found
}

fn to_paragraph(line: Line, stretch: Stretch) -> Paragraph {
  proved require appears_at(stretch.text, line.text, line.start)
  claim result.is_part_of(stretch)

  span = Span { start: line.start, end: line.start + line.text.size }
  Paragraph {
    text: line.text,
    level: line.level,
    answers: answers.within(stretch.answers, span),
    ends_at_answer: stretch.ends_at_answer and span.end == stretch.text.size,
  }
}

// The position of the first answer that ends after this offset.
fn Paragraph.first_ending_after(self, offset: Size) -> Int {
  @answers.partition_point(answer => answer.span.end <= offset)
}

// The text around a word that an excerpt may have. It stops at the marks of any answer, without the
// spaces beside them.
pub fn Paragraph.quotable(self, word: Span) -> Span {
  claim answers.is_clear(@answers, result.start, result.end)

  next = @first_ending_after(word.start)
  var start = 0, end = @text.size
  if @answers.get(next) is some(answer) {
    if not answer.is_blank and answer.span.start < word.start {
      return Span { start: answer.span.start + 1, end: answer.span.end - 1 }
    }

    end = answer.span.start - answer.spaces_before
  }

  if @answers.get(next - 1) is some(answer) { start = answer.span.end + answer.spaces_after }
  Span { start, end }
}

// Whether the word is inside an answer or touches its marks, and so may be only part of a word.
pub fn Paragraph.is_scrap(self, word: Span) -> Bool {
  if @ends_at_answer and word.end == @text.size { return true }

  next = @first_ending_after(word.start)
  if @answers.get(next) is some(answer) and answer.span.start <= word.end { return true }

  // A soft hyphen after the marks isn't in the word, but doesn't set it apart either.
  previous = @answers.get(next - 1) else return false
  (before, _) = unicode.split_suffix_where(@text[..word.start], words.is_invisible)
  previous.span.end == before.size
}

// The blank that the byte at this offset is part of.
pub fn Paragraph.blank_at(self, offset: Size) -> Span? {
  answer = try @answers.get(@first_ending_after(offset))
  if answer.is_blank and answer.span.start <= offset { answer.span } else { none }
}
