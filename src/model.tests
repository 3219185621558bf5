// The rules in NOTES.md, written slowly and plainly, with none of the program's code.

// The rows of forms.csv.
pub data Table {
  endings: List<(Text, Text)>,    // each with its replacement, or ""
  spellings: List<(Text, Text)>,  // each with its base
  whole_words: List<Text>,
}

pub fn Table.csv(self) -> Text {
  var text = "kind,form,base\n"
  for (letters, replacement) in @endings { text.add("ending,{letters},{replacement}\n") }
  for (form, base) in @spellings { text.add("spelling,{form},{base}\n") }
  for word in @whole_words { text.add("word,{word},\n") }
  text
}

fn Table.usual(self, word: Str) -> Text {
  if @spellings.first_where(row => row.0 == word) is some(row) { row.1 } else { word }
}

// What's left by each way to take off exactly `count` endings, longest first. Only the ending
// that's next to the stem can have changed it.
fn Table.stems(self, word: Str, count: Int) -> List<Text> {
  var found = List<Text>()
  for stem_size in 1..word.char_count() {
    stem = word.first_chars(stem_size)
    for (letters, replacement) in @endings {
      if word[stem.size..] != letters { continue }
      if count == 1 { found.push(@usual(stem + replacement)) }
      if count > 1 and replacement == "" { found.append(@stems(stem, count - 1)) }
    }
  }

  found
}

// Returns the word itself if no ending comes off.
fn Table.shortened(self, word: Str, known: Set<Text>) -> Text {
  if @whole_words.has(word) { return word }
  for count in 1..word.char_count() {
    for stem in @stems(word, count) {
      is_known = (known.has(stem) and stem.char_count() >= 2)
        or @whole_words.has(stem)
        or @spellings.any(row => row.1 == stem)
      if is_known and stem != word { return stem }
    }
  }

  word
}

// `known` has the texts' words that are used somewhere apart from any answer.
pub fn Table.headword(self, form: Str, known: Set<Text>) -> Text {
  var path: List<Text> = [@usual(form)]
  loop {
    next = @shortened(path[path.size - 1], known)
    if path.find(next) is some(first_visit) { return path[first_visit..].sorted()[0] }
    path.push(next)
  }
}

// The words that can be looked up: those in the texts, their headwords and their other spellings.
pub fn Table.listed_words(self, vocabulary: Set<Text>, known: Set<Text>) -> List<Text> {
  headwords = vocabulary.map(form => @headword(form, known))
  spellings = @spellings.map(row => row.0) + @spellings.map(row => row.1)
  in_use = spellings.filter(spelling => headwords.has(@headword(spelling, known)))
  Set.of(vocabulary.keys() + headwords + in_use).keys()
}

// Sorts words that are in lower case.
pub fn in_order(texts: [Text], alphabet: Str) -> List<Text> {
  letters = alphabet.char_list()
  texts.sorted_by(
    text => text.char_list().map(char => (letters.find(char) else letters.size, char))
  )
}

// A book, with each word of its title and its text replaced by that word's headword.
pub data Book { title: List<Text>, text: List<Text> }

// The positions of the books that have the word, best first.
pub fn ranking(books: [Book], headword: Str) -> List<Size> {
  var ranked = List<Size>()
  for number, book in books {
    if not book.text.has(headword) { continue }
    average = books.sum(each => each.text.size) / books.size
    place = ranked.find_where(other => outranks(book, books[other], headword, average))
    ranked.insert(place else ranked.size, number)
  }

  ranked
}

fn outranks(one: Book, other: Book, headword: Str, average: Int) -> Bool {
  if one.title.has(headword) != other.title.has(headword) { return one.title.has(headword) }
  one.text.count(word => word == headword) * (other.text.size + average)
    > other.text.count(word => word == headword) * (one.text.size + average)
}

// A section, with each word replaced by its headword. `text` includes the heading.
pub data Section { heading: List<Text>, text: List<Text> }

// The positions of the sections to list for the word, best first.
pub fn best_sections(sections: [Section], headword: Str) -> List<Int> {
  counts = sections.map(section => section.text.count(word => word == headword))
  var ranked = List<Int>()
  for is_in_heading in [true, false] {
    for count in reverse 1..=(counts.max() else 0) {
      for at, section in sections {
        if section.heading.has(headword) == is_in_heading and counts[at] == count {
          ranked.push(at)
        }
      }
    }
  }

  ranked.first_items(3)
}
