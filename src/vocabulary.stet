// The different words in an edition's texts.
import ./edition { Book }
import ./paragraphs { Paragraph }
import ./words { Span }

pub data Vocabulary {
  written: List<Text>,  // as typed, so that each is normalized once, however often it occurs
  forms: Set<Text>,     // the same words, normalized
  known: Set<Text>,     // the forms that others can be listed under
}

// A word is known once it has a use that isn't a scrap of an exercise.
type Standing = only_scraps | known

pub spec fn has_word(book: Book, word: Str) -> Bool {
  any paragraph in book.paragraphs {
    any span: Span {
      words.is_whole_word(paragraph.text, span)
        and paragraph.text.slice(span.start, span.end) == word
    }
  }
}

pub fn Vocabulary.new(books: [Book]) -> Vocabulary {
  claim every book in books {
    every word: Str {
      if has_word(book, word) { result.written.has(word) }
    }
  }

  claim every word in result.written { result.forms.has(words.normalize(word)) }

  standing_of = standings(books)
  written = standing_of.keys()
  forms = Set.of(written.map(words.normalize))
  known = Set.of(written.filter(word => standing_of[word] is :known).map(words.normalize))
  Vocabulary { written, forms, known }
}

fn standings(books: [Book]) -> Map<Text, Standing> {
  claim every book in books {
    every word: Str {
      if has_word(book, word) { result.has(word) }
    }
  }

  var found = Map<Text, Standing>()
  for book in books {
    for paragraph in book.paragraphs { add_words(edit found, paragraph) }
  }

  found
}

fn add_words(edit found: Map<Text, Standing>, paragraph: Paragraph) {
  claim every word, _ in old found { found.has(word) }
  claim every span: Span {
    if words.is_whole_word(paragraph.text, span) {
      paragraph.text.slice(span.start, span.end) is some(word) and found.has(word)
    }
  }

  for span in words.spans(paragraph.text) {
    edit standing = found.get_or_insert(paragraph.text[span.start..span.end], :only_scraps)
    if standing is :only_scraps and not paragraph.is_scrap(span) { standing = :known }
  }
}
