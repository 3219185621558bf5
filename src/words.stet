// What counts as a word, and when two words are written the same.
import unicode

// A part of a text, in byte offsets.
pub data Span { start: Size, end: Size } where start <= end

const zero_width_space = '\u{200b}'

// Soft hyphens, and the joiners and selectors of the traditional script, sit inside a word.
fn is_invisible(char: Char) -> Bool {
  char != zero_width_space and unicode.is_default_ignorable(char)
}

fn continues_word(char: Char) -> Bool {
  unicode.is_letter(char)
    or unicode.category(char) is :nonspacing_mark | :spacing_mark
    or is_invisible(char)
}

fn begins_word(char: Char) -> Bool { unicode.is_letter(char) and not is_invisible(char) }

// Finds the runs of letters. Digits, hyphens and all other punctuation separate them.
pub fn spans(text: Str) -> List<Span> {
  var found = List<Span>(), word_start: Size? = none
  for (at, char) in unicode.char_indices(text) {
    if word_start is some(start) {
      if continues_word(char) { continue }
      found.push(Span { start, end: at })
      word_start = none
    } else if begins_word(char) {
      word_start = at
    }
  }

  if word_start is some(start) { found.push(Span { start, end: text.size }) }
  found
}

// The word as the index lists it: in lower case, with й and ё each as one character.
pub fn normalize(word: Str) -> Text {
  var visible = ""
  for char in word.chars {
    if not is_invisible(char) { visible.push_char(unicode.fold_char(char)) }
  }

  unicode.nfc(visible)
}

pub fn list(text: Str) -> List<Text> {
  spans(text).map(span => normalize(text[span.start..span.end]))
}
