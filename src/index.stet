// Finds the books that have each word, and ranks them.
part proofs/index

import ./alphabet { Alphabet }
import ./edition { Book }
import ./forms { Forms }
import ./matches { Match, Occurrence }
import ./paragraphs { Paragraph }
import ./sections
import ./vocabulary { Vocabulary }
import ./words { Span }

// `forms` are all the words that lead to this entry, including its headword. The best match is
// first.
pub data Entry { headword: Text, forms: List<Text>, matches: List<Match> = [] }

// What ranking needs to know about a book.
data Profile { word_count: Int, title_headwords: List<Text> }

pub spec fn share_no_form(entries: [Entry]) -> Bool {
  every at, one in entries {
    every other_at, other in entries {
      every form in one.forms {
        if other.forms.has(form) { at == other_at }
      }
    }
  }
}

spec fn Entry.lists(self, book: Int) -> Bool {
  any found in @matches { found.book == book }
}

// Whether each word of the text has an entry, which lists the book with this number.
spec fn cover_text(entries: [Entry], number: Int, text: Str) -> Bool {
  every span: Span {
    if words.is_whole_word(text, span) {
      any entry in entries {
        words.has_form_at(text, span, entry.forms) and entry.lists(number)
      }
    }
  }
}

pub spec fn cover_book(entries: [Entry], number: Int, book: Book) -> Bool {
  every paragraph in book.paragraphs { cover_text(entries, number, paragraph.text) }
}

pub spec fn quote_own_forms(entries: [Entry], books: [Book]) -> Bool {
  every entry in entries {
    every found in entry.matches { found.quotes(entry.forms, books) }
  }
}

spec fn count_own_forms(entries: [Entry], books: [Book]) -> Bool {
  every entry in entries {
    every found in entry.matches { found.counts_forms(entry.forms, books) }
  }
}

// Returns the entries in the alphabet's order.
pub fn build(books: [Book], word_forms: Forms, letters: Alphabet) -> List<Entry> {
  claim share_no_form(result)
  claim every number, book in books { cover_book(result, number, book) }
  claim quote_own_forms(result, books)
  claim count_own_forms(result, books)

  used = Vocabulary(books)
  var entries = group(used.forms, used.known, word_forms)
  entries.sort_by(entry => letters.sort_key(entry.headword))
  entry_of_word = positions_by_word(used.written, entries)

  var profiles = List<Profile>()
  for number, book in books {
    invariant share_no_form(entries) and leads_to_entries(entry_of_word, entries)
    invariant every done in 0..number { cover_book(entries, done, books[done]) }
    invariant quote_own_forms(entries, books) and count_own_forms(entries, books)

    spec earlier = entries
    word_count = add_matches(edit entries, entry_of_word, books, number)
    proof growing_loses_nothing(earlier, entries)
    title_headwords = words.list(book.card.title).map(word => word_forms.headword(word, used.known))
    profiles.push(Profile { word_count, title_headwords })
  }

  spec unranked = entries
  rank(edit entries, profiles)
  proof growing_loses_nothing(unranked, entries)
  entries
}

pub fn positions_by_form(entries: [Entry]) -> Map<Text, Size> {
  claim every entry in entries {
    every form in entry.forms { result.has(form) }
  }

  claim every form, position in result {
    position < entries.size and entries[position].forms.has(form)
  }

  var positions = Map<Text, Size>()
  for position, entry in entries {
    for form in entry.forms { positions[form] = position }
  }

  positions
}

// Says which entry each word belongs to, just as it's written.
fn positions_by_word(written: [Text], entries: [Entry]) -> Map<Text, Size> {
  proved require every word in written {
    any entry in entries { entry.forms.has(words.normalize(word)) }
  }

  claim leads_to_entries(result, entries) and every word in written { result.has(word) }

  entry_of_form = positions_by_form(entries)

  // No word is missing, so the index's claims don't rest on a lookup that would panic.
  prove every word in written { entry_of_form.has(words.normalize(word)) }
  Map.of(written, word => (word, entry_of_form[words.normalize(word)]))
}

fn group(all_forms: Set<Text>, known: Set<Text>, word_forms: Forms) -> List<Entry> {
  claim every form in all_forms {
    any entry in result { entry.forms.has(form) }
  }

  claim share_no_form(result)
  claim every entry in result { entry.matches.is_empty() }

  var entries = Map<Text, Entry>()
  for form in all_forms {
    invariant every headword, entry in entries { is_group_for(entry, headword, word_forms, known) }

    invariant every done in all_forms {
      _rest.has(done) or any _, entry in entries { entry.forms.has(done) }
    }

    headword = word_forms.headword(form, known)
    edit entry = entries.get_or_insert(headword, Entry { headword, forms: [headword] })
    _ = entry.forms.push_unique(form)
  }

  // A student may look a word up by a spelling that no book uses.
  for spelling in word_forms.listed_spellings() {
    invariant every headword, entry in entries { is_group_for(entry, headword, word_forms, known) }

    invariant every form in all_forms {
      any _, entry in entries { entry.forms.has(form) }
    }

    edit entry = entries.get(word_forms.headword(spelling, known)) else continue
    _ = entry.forms.push_unique(spelling)
  }

  entries.values()
}

// Returns the number of words in the book.
fn add_matches(
  edit entries: [Entry],
  entry_of_word: Map<Text, Size>,
  books: [Book],
  number: Size,
) -> Int {
  proved require leads_to_entries(entry_of_word, entries) and quote_own_forms(entries, books)
  proved require share_no_form(entries) and count_own_forms(entries, books)
  proved require number < books.size and every word: Str {
    if vocabulary.has_word(books[number], word) { entry_of_word.has(word) }
  }

  claim grew_into(old entries, entries) and quote_own_forms(entries, books)
  claim cover_book(entries, number, books[number])
  claim count_own_forms(entries, books)

  paragraphs = books[number].paragraphs
  divided = sections.divide(paragraphs)
  all_words = matches.occurrences(paragraphs)
  by_entry = matches.group_by_entry(all_words, paragraphs, entry_of_word)
  for position, own in by_entry {
    invariant grew_into(old entries, entries) and quote_own_forms(entries, books)
    invariant count_own_forms(entries, books)
    invariant every done, _ in by_entry {
      done < entries.size and (_rest.has(done) or entries[done].lists(number))
    }

    proof group_has_own_forms(old entries, position, entry_of_word, all_words, paragraphs)
    found = Match(number, own, divided)
    prove found.quotes(entries[position].forms, books)
    prove found.counts_forms(entries[position].forms, books)
    spec before = entries
    entries[position].add(found)
    prove grew_into(before, entries)
  }

  all_words.size
}

fn Entry.add(edit self, take found: Match) {
  claim @lists(found.book) and every kept in old @matches { @lists(kept.book) }

  @matches.push(found)
}

// Books with the word in their title come first. The sort is stable, so ties keep the books' order.
fn rank(edit entries: [Entry], profiles: [Profile]) {
  claim every at, entry in old entries {
    entries[at].forms == entry.forms and is_permutation(entries[at].matches, entry.matches)
  }

  total_words = profiles.sum(profile => profile.word_count)
  for edit entry in entries {
    entry.matches.sort_by(found => {
      book = profiles[found.book]
      is_in_title = book.title_headwords.has(entry.headword)
      (not is_in_title, -weight(found.count, book.word_count, total_words / profiles.size))
    })
  }
}

// A bare count would favor long books, and a bare share would favor a leaflet that has the word
// once. Adding the average length is a compromise between them.
fn weight(count: Int, book_words: Int, average_words: Int) -> F64 {
  F64(count) / F64(book_words + average_words)
}
