// Small libraries for the tests of several modules.
import ./audience { Audience }
import ./catalog { Card }
import ./edition { Book, Edition }
import ./manuscript { Manuscript }

pub fn typed(title: Str, text: Str, readers: Audience = :students) -> Manuscript {
  card = Card {
    file: "{title}.txt",
    title,
    author: none,
    subjects: ["Түүх"],
    grades: [5],
    audience: readers,
  }

  Manuscript { card, passages: manuscript.passages(text) }
}

// A students' book, as it is in these readers' edition.
pub fn book(title: Str, text: Str, readers: Audience = :students) -> Book {
  Edition([typed(title, text)], readers).books[0]
}
