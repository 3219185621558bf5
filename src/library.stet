// Reads the librarian's folder.
import io
import ./alphabet { Alphabet }
import ./catalog
import ./forms { Forms }
import ./manuscript { Manuscript, Passage }
import ./mistake { Mistake }

// The books are in order of their titles.
pub data Library { alphabet: Alphabet, forms: Forms, books: List<Manuscript> }

pub data BadFile { path: Text, mistake: Mistake }

pub fn read(path: Path) -> Library {
  claim if succeeds {
    every at in 1..result.books.size {
      result.alphabet.sort_key(result.books[at - 1].card.title)
        <= result.alphabet.sort_key(result.books[at].card.title)
    }
  }

  folder = io.Folder.open_to_read(path)
  letters = parse_file(folder, "alphabet.txt", Alphabet.parse)
  word_forms = parse_file(folder, "forms.csv", Forms.parse)
  cards = parse_file(folder, "books.csv", catalog.parse)

  var books =
    cards.map(card => Manuscript { card, passages: parse_file(folder, card.file, parse_text) })
  books.sort_by(book => letters.sort_key(book.card.title))
  Library { alphabet: letters, forms: word_forms, books }
}

fn parse_file<T: Owned>(folder: io.Folder, name: Str, parse: fn(Str) -> T fails Mistake) -> T {
  text = folder.read_text(name)
  parse(text.trim_prefix("\u{feff}")) catch e {
    fail BadFile { path: folder.name_of(name), mistake: e }
  }
}

fn parse_text(text: Str) -> List<Passage> {
  // UTF-16 can pass for UTF-8 with zero bytes in it, and its marks for teachers would go unseen.
  if text.has(0) {
    fail Mistake { line: 1, message: "this isn't plain text: save it as UTF-8" }
  }

  passages = manuscript.passages(text)
  manuscript.check_headings(passages)
  passages
}
