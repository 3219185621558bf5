// Shelves of books, by subject and by grade.
import markup
import ./address { Address }
import ./alphabet { Alphabet }
import ./catalog { Card }
import ./labels
import ./reading
import ./words

// `books` are positions in the list of cards, in that list's order.
pub data Shelf { name: Text, books: List<Size> = [] }

// Subjects that differ only in case share a shelf.
pub fn by_subject(cards: [Card], letters: Alphabet) -> List<Shelf> {
  var found = Map<Text, Shelf>()
  for book, card in cards {
    for subject in card.subjects {
      edit shelf = found.get_or_insert(words.normalize(subject), Shelf { name: subject })
      if shelf.books.last() != book { shelf.books.push(book) }
    }
  }

  found.values().sorted_by(shelf => letters.sort_key(shelf.name))
}

pub fn by_grade(cards: [Card]) -> List<Shelf> {
  var found = Map<Size, List<Size>>()
  for book, card in cards {
    for grade in card.grades { found.get_or_insert(grade, []).push(book) }
  }

  lowest_first = found.entry_list().sorted_by(entry => entry.key)
  lowest_first.map(entry => Shelf { name: labels.grades([entry.key]), books: entry.value })
}

// `opens_at` says where each card's link leads.
pub fn Shelf.rows(self, cards: [Card], opens_at: [Address]) -> List<Html> {
  @books.map(book => row(cards[book], opens_at[book]))
}

fn row(card: Card, target: Address) -> Html {
  link = target.link_from(:shelves)
  "<p><a href='{link}'>{card.title}</a><br>{reading.details(card)}</p>\n"
}
