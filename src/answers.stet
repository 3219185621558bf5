// Where the answers stand in an edition's text. Their blanks and brackets aren't in the book.
import unicode
import ./edition { Paragraph }
import ./words { Span }

pub data Answer {
  span: Span,  // of the blank, or of the answer with its brackets, in a stretch's text
  is_blank: Bool,
  spaces_before: Size,  // in bytes
  spaces_after: Size = 0,
}

// Whether this part of a text is all between two answers, or all inside one's brackets.
pub spec fn is_clear(answers: [Answer], start: Int, end: Int) -> Bool {
  (any next in 0..=answers.size {
    (next == 0 or answers[next - 1].span.end <= start)
      and (next == answers.size or end <= answers[next].span.start)
  })
    or any answer in answers {
      not answer.is_blank and answer.span.start < start and end < answer.span.end
    }
}

// Whether `quoted` stands somewhere in the text, clear of its answers' blanks and brackets.
pub spec fn has_quotable(text: Str, answers: [Answer], quoted: [u8]) -> Bool {
  quoted.size > 0 and any start: Size {
    appears_at(text.bytes, quoted, start) and is_clear(answers, start, start + quoted.size)
  }
}

// The position of the first answer that ends after this offset in the paragraph.
fn first_ending_after(paragraph: Paragraph, offset: Size) -> Int {
  paragraph.answers.partition_point(answer => answer.span.end <= paragraph.start + offset)
}

// The text around a word that an excerpt may have. It stops at the marks of any answer, without the
// spaces beside them.
pub fn quotable(paragraph: Paragraph, word: Span) -> Span {
  claim is_clear(paragraph.answers, paragraph.start + result.start, paragraph.start + result.end)

  next = first_ending_after(paragraph, word.start)
  var start = 0, end = paragraph.text.size
  if paragraph.answers.get(next) is some(answer) {
    opening = answer.span.start - paragraph.start
    if not answer.is_blank and opening < word.start {
      return Span { start: opening + 1, end: answer.span.end - paragraph.start - 1 }
    }

    if opening < end { end = opening - answer.spaces_before }
  }

  if paragraph.answers.get(next - 1) is some(answer) and answer.span.end > paragraph.start {
    start = answer.span.end - paragraph.start + answer.spaces_after
  }

  Span { start, end }
}

// Whether the word is inside an answer or touches its marks, and so may be only part of a word.
pub fn is_scrap(paragraph: Paragraph, word: Span) -> Bool {
  if paragraph.ends_at_answer and word.end == paragraph.text.size { return true }

  next = first_ending_after(paragraph, word.start)
  if paragraph.answers.get(next) is some(answer)
      and answer.span.start <= paragraph.start + word.end {
    return true
  }

  // A soft hyphen after the marks isn't in the word, but doesn't set it apart either.
  previous = paragraph.answers.get(next - 1) else return false
  (before, _) = unicode.split_suffix_where(paragraph.text[..word.start], words.is_invisible)
  previous.span.end == paragraph.start + before.size
}

// The blank that the byte at this offset is part of.
pub fn blank_at(paragraph: Paragraph, offset: Size) -> Span? {
  answer = try paragraph.answers.get(first_ending_after(paragraph, offset))
  if not answer.is_blank or answer.span.start > paragraph.start + offset { return none }
  Span { start: answer.span.start - paragraph.start, end: answer.span.end - paragraph.start }
}
