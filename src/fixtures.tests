// Small libraries for the tests of several modules.
import ./audience { Audience }
import ./catalog { Card }
import ./edition { Book }

pub fn book(title: Str, text: Str, readers: Audience = :students) -> Book {
  card = Card {
    file: "{title}.txt",
    title,
    author: none,
    subjects: ["Түүх"],
    grades: [5],
    audience: readers,
  }

  Book { card, passages: audience.passages(text) }
}
