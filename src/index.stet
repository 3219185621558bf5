// Finds the books that have each word, ranks them, and chooses the occurrence to quote from each.
import ./alphabet { Alphabet }
import ./edition { Book }
import ./excerpt
import ./forms { Forms }
import ./words { Span }

// `forms` are all the words that lead to this entry, including its headword. The best match is
// first.
pub data Entry { headword: Text, forms: List<Text>, matches: List<Match> = [] }

pub data Match { book: Size, count: Int, quoted: Occurrence }

pub data Occurrence { paragraph: Size, span: Span, quality: Int }

// What ranking needs to know about a book.
data Profile { word_count: Int, title_headwords: List<Text> }

pub spec fn share_no_form(entries: [Entry]) -> Bool {
  every at, one in entries {
    every other_at, other in entries {
      every form in one.forms {
        if other.forms.has(form) { at == other_at }
      }
    }
  }
}

// Returns the entries in the alphabet's order.
pub fn build(books: [Book], word_forms: Forms, letters: Alphabet) -> List<Entry> {
  written_words = distinct_words(books)
  vocabulary = Set.of(written_words.map(words.normalize))
  var entries = group(vocabulary, word_forms)
  entries.sort_by(entry => letters.sort_key(entry.headword))

  entry_of_form = positions_by_form(entries)
  entry_of_word = Map.of(written_words, word => (word, entry_of_form[words.normalize(word)]))
  var profiles = List<Profile>()
  for number, book in books {
    word_count = add_matches(edit entries, entry_of_word, number, book)
    title_headwords = words.list(book.card.title).map(word => word_forms.headword(word, vocabulary))
    profiles.push(Profile { word_count, title_headwords })
  }

  rank(edit entries, profiles)
  entries
}

pub fn positions_by_form(entries: [Entry]) -> Map<Text, Size> {
  claim every entry in entries {
    every form in entry.forms { result.has(form) }
  }

  claim every form, position in result {
    position < entries.size and entries[position].forms.has(form)
  }

  var positions = Map<Text, Size>()
  for position, entry in entries {
    for form in entry.forms { positions[form] = position }
  }

  positions
}

// The words exactly as they're written, so that each is normalized once, however often it occurs.
fn distinct_words(books: [Book]) -> List<Text> {
  var found = Set<Text>()
  for book in books {
    for text in book.paragraphs() {
      for span in words.spans(text) { _ = found.add(text[span.start..span.end]) }
    }
  }

  found.keys()
}

fn group(vocabulary: Set<Text>, word_forms: Forms) -> List<Entry> {
  claim every form in vocabulary {
    any entry in result { entry.forms.has(form) }
  }

  claim share_no_form(result)
  claim every entry in result { entry.matches.is_empty() }

  var entries = Map<Text, Entry>()
  for form in vocabulary {
    invariant every headword, entry in entries {
      is_group_for(entry, headword, word_forms, vocabulary)
    }

    invariant every done in vocabulary {
      _rest.has(done) or any _, entry in entries { entry.forms.has(done) }
    }

    headword = word_forms.headword(form, vocabulary)
    edit entry = entries.get_or_insert(headword, Entry { headword, forms: [headword] })
    _ = entry.forms.push_unique(form)
  }

  // A student may look a word up by a spelling that no book uses.
  for spelling in word_forms.listed_spellings() {
    invariant every headword, entry in entries {
      is_group_for(entry, headword, word_forms, vocabulary)
    }

    invariant every form in vocabulary {
      any _, entry in entries { entry.forms.has(form) }
    }

    edit entry = entries.get(word_forms.headword(spelling, vocabulary)) else continue
    _ = entry.forms.push_unique(spelling)
  }

  entries.values()
}

spec fn is_group_for(
  entry: Entry,
  headword: Text,
  word_forms: Forms,
  vocabulary: Set<Text>,
) -> Bool {
  word_forms.is_headword(headword, vocabulary) and entry.matches.is_empty() and every form in entry.forms {
    form == headword
      or (word_forms.headword(form, vocabulary) returns _
        and word_forms.headword(form, vocabulary) == headword)
  }
}

// Returns the number of words in the book.
fn add_matches(
  edit entries: [Entry],
  entry_of_word: Map<Text, Size>,
  number: Size,
  book: Book,
) -> Int {
  var word_count = 0
  for paragraph, text in book.paragraphs() {
    for span in words.spans(text) {
      occurrence = Occurrence { paragraph, span, quality: excerpt.quality(text, span) }
      entries[entry_of_word[text[span.start..span.end]]].add(number, occurrence)
      word_count += 1
    }
  }

  word_count
}

// Books are read one after another, so only the last match can be this book's.
fn Entry.add(edit self, book: Size, occurrence: Occurrence) {
  if @matches.last()?.book != book { @matches.push(Match { book, count: 0, quoted: occurrence }) }

  edit current = @matches[@matches.size - 1]
  current.count += 1
  if occurrence.quality > current.quoted.quality { current.quoted = occurrence }
}

// Books with the word in their title come first. The sort is stable, so ties keep the books' order.
fn rank(edit entries: [Entry], profiles: [Profile]) {
  total_words = profiles.sum(profile => profile.word_count)
  for edit entry in entries {
    entry.matches.sort_by(found => {
      book = profiles[found.book]
      is_in_title = book.title_headwords.has(entry.headword)
      (not is_in_title, -weight(found.count, book.word_count, total_words / profiles.size))
    })
  }
}

// A bare count would favor long books, and a bare share would favor a leaflet that has the word
// once. Adding the average length is a compromise between them.
fn weight(count: Int, book_words: Int, average_words: Int) -> F64 {
  F64(count) / F64(book_words + average_words)
}
