// The terms and the lemmas that index.stet's own proofs use.
part of index

import ../matches

spec fn is_group_for(entry: Entry, headword: Text, word_forms: Forms, known: Set<Text>) -> Bool {
  word_forms.is_headword(headword, known)
    and entry.matches.is_empty()
    and every form in entry.forms {
      form == headword
        or (word_forms.headword(form, known) returns _
          and word_forms.headword(form, known) == headword)
    }
}

spec fn leads_to_entries(entry_of_word: Map<Text, Size>, entries: [Entry]) -> Bool {
  every word, position in entry_of_word {
    position < entries.size and words.is_one_of(word, entries[position].forms)
  }
}

// Whether each entry has the forms that it had, and still lists the books that it did.
spec fn grew_into(earlier: [Entry], later: [Entry]) -> Bool {
  later.size == earlier.size and every at, entry in earlier {
    later[at].forms == entry.forms and every found in entry.matches { later[at].lists(found.book) }
  }
}

proof fn growing_loses_nothing(earlier: [Entry], later: [Entry]) {
  require grew_into(earlier, later)
  claim if share_no_form(earlier) { share_no_form(later) }
  claim every entry_of_word: Map<Text, Size> {
    if leads_to_entries(entry_of_word, earlier) { leads_to_entries(entry_of_word, later) }
  }

  claim every number: Int, text: Str {
    if cover_text(earlier, number, text) { cover_text(later, number, text) }
  }

  claim every number: Int, book: Book {
    if cover_book(earlier, number, book) { cover_book(later, number, book) }
  }
}

proof fn group_has_own_forms(
  entries: [Entry],
  position: Size,
  entry_of_word: Map<Text, Size>,
  all_words: [Occurrence],
  paragraphs: [Paragraph],
) {
  require position < entries.size
    and share_no_form(entries)
    and leads_to_entries(entry_of_word, entries)
  require every each in all_words {
    each.paragraph < paragraphs.size
      and words.is_whole_word(paragraphs[each.paragraph].text, each.span)
      and any own: Int { each.has_entry(own, paragraphs, entry_of_word) }
  }

  claim identical(
    all_words.filter(each => each.has_entry(position, paragraphs, entry_of_word)),
    all_words.filter(each => each.is_one_of(entries[position].forms, paragraphs)),
  )

  filter_same(
    all_words,
    each => each.has_entry(position, paragraphs, entry_of_word),
    each => each.is_one_of(entries[position].forms, paragraphs),
  )
}
