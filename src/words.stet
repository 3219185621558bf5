// What counts as a word, and when two words are written the same.
import unicode

// A part of a text, in byte offsets.
pub data Span { start: Size, end: Size } where start <= end

// The same part, measured from `origin` and not from the start of the text.
pub fn Span.relative_to(self, origin: Size) -> Span {
  Span { start: @start - origin, end: @end - origin }
}

const zero_width_space = '\u{200b}'

// Soft hyphens, and the joiners and selectors of the traditional script, sit inside a word.
pub fn is_invisible(char: Char) -> Bool {
  char != zero_width_space and unicode.is_default_ignorable(char)
}

fn continues_word(char: Char) -> Bool {
  unicode.is_letter(char)
    or unicode.category(char) is :nonspacing_mark | :spacing_mark
    or is_invisible(char)
}

fn begins_word(char: Char) -> Bool { unicode.is_letter(char) and not is_invisible(char) }

spec fn has_letter_at(text: Str, at: Size) -> Bool {
  text.bytes.decode_char(at) is some((char, _)) and begins_word(char)
}

spec fn has_gap_at(text: Str, at: Size) -> Bool {
  at == text.size or (text.bytes.decode_char(at) is some((char, _)) and not continues_word(char))
}

// Whether a letter comes before this offset, with no gap since.
spec fn is_within_word(text: Str, at: Size) -> Bool {
  at > 0
    and (has_letter_at(text, at - 1)
      or (not has_gap_at(text, at - 1) and is_within_word(text, at - 1)))
}

// A whole word runs from the first letter after a gap to the next gap.
pub spec fn is_whole_word(text: Str, span: Span) -> Bool {
  opaque
  span.start < span.end <= text.size
    and has_letter_at(text, span.start)
    and not is_within_word(text, span.start)
    and (every at in span.start..span.end { not has_gap_at(text, at) })
    and has_gap_at(text, span.end)
}

// Finds the runs of letters. Digits, hyphens and all other punctuation separate them.
pub fn spans(text: Str) -> List<Span> {
  claim every span in result { is_whole_word(text, span) }
  claim every at in 1..result.size { result[at - 1].end <= result[at].start }
  claim every span: Span {
    if is_whole_word(text, span) { result.has(span) }
  }

  var found = List<Span>(), word_start: Size? = none, at: Size = 0
  while text.bytes.decode_char(at) is some((char, size)) {
    invariant at <= text.size and is_utf8(text.bytes[at..])
    invariant (word_start is not none) == is_within_word(text, at)
    invariant if word_start is some(start) {
      start < at
        and has_letter_at(text, start)
        and not is_within_word(text, start)
        and every inside in start..at { not has_gap_at(text, inside) }
    }

    invariant every span in found {
      is_whole_word(text, span) and span.end <= (word_start else at)
    }

    invariant every span: Span {
      if is_whole_word(text, span) and span.start < (word_start else at) { found.has(span) }
    }

    prove every inside in at + 1..at + size { text.bytes.decode_char(inside) is none }
    if word_start is some(start) {
      if not continues_word(char) {
        found.push(Span { start, end: at })
        word_start = none
      }
    } else if begins_word(char) {
      word_start = at
    }

    at += size
  }

  if word_start is some(start) { found.push(Span { start, end: text.size }) }
  found
}

// The word that the character at this offset is part of. The text after that word isn't read.
pub fn span_at(text: Str, offset: Size) -> Span? {
  after = offset + text[offset..].first_chars(1).size
  begun = try spans(text[..after]).last_where(word => word.end > offset)
  (ending, _) = unicode.split_prefix_where(text[after..], continues_word)
  Span { start: begun.start, end: after + ending.size }
}

pub fn is_one_word(text: Str) -> Bool { spans(text) == [Span { start: 0, end: text.size }] }

// The word as the index lists it: in lower case, with й and ё each as one character.
pub fn normalize(word: Str) -> Text {
  var visible = ""
  for char in word.chars {
    if not is_invisible(char) { visible.push_char(unicode.fold_char(char)) }
  }

  unicode.nfc(visible)
}

pub spec fn is_one_of(word: Str, forms: [Text]) -> Bool {
  normalize(word) returns _ and forms.has(normalize(word))
}

// Whether the span is a whole word of the text, and that word is one of these forms.
pub spec fn has_form_at(text: Str, span: Span, forms: [Text]) -> Bool {
  is_whole_word(text, span)
    and text.slice(span.start, span.end) is some(word)
    and is_one_of(word, forms)
}

pub fn list(text: Str) -> List<Text> {
  spans(text).map(span => normalize(text[span.start..span.end]))
}
