// Where the answers stand in an edition's text. Their blanks and brackets aren't in the book.
import ./words { Span }

// An excerpt leaves out the spaces beside an answer. They're measured once and kept here, since
// otherwise a long run of them would be scanned again for each word of the paragraph.
pub data Answer {
  span: Span,  // of the blank, or of the answer with its brackets
  is_blank: Bool,
  spaces_before: Size,  // in bytes
  spaces_after: Size = 0,
}

// Whether this part of a text is all between two answers, or all inside one's brackets.
pub spec fn is_clear(answers: [Answer], start: Int, end: Int) -> Bool {
  (any next in 0..=answers.size {
    (next == 0 or answers[next - 1].span.end <= start)
      and (next == answers.size or end <= answers[next].span.start)
  })
    or any answer in answers {
      not answer.is_blank and answer.span.start < start and end < answer.span.end
    }
}

// Whether `quoted` stands somewhere in the text, clear of its answers' blanks and brackets.
pub spec fn has_quotable(text: Str, answers: [Answer], quoted: [u8]) -> Bool {
  quoted.size > 0 and any start: Size {
    appears_at(text.bytes, quoted, start) and is_clear(answers, start, start + quoted.size)
  }
}

// The answers that stand in one part of their text, with offsets from that part's start.
pub fn within(answers: [Answer], part: Span) -> List<Answer> {
  claim every start: Size, end: Int {
    if part.start + end <= part.end and is_clear(result, start, end) {
      is_clear(answers, part.start + start, part.start + end)
    }
  }

  first = answers.partition_point(answer => answer.span.end <= part.start)
  after_last = answers.partition_point(answer => answer.span.start < part.end)
  answers[first..after_last].map(answer => Answer {
    ..answer,
    span: answer.span.relative_to(part.start),
  })
}
