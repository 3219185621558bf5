import ./fixtures

fn cards() -> List<Card> {
  plain = fixtures.book("Ном", "").card
  [
    Card { ..plain, subjects: ["Хими", "Үлгэр", "ҮЛГЭР"], grades: [10] },
    Card { ..plain, author: "Бат", subjects: ["хими"], grades: [9, 10] },
  ]
}

test "subjects are in the alphabet's order, and list a book once" {
  expect by_subject(cards(), Alphabet.parse("ү х"))
    == [Shelf { name: "Үлгэр", books: [0] }, Shelf { name: "Хими", books: [0, 1] }]
}

test "grades are in numeric order" {
  expect by_grade(cards())
    == [Shelf { name: "9-р анги", books: [1] }, Shelf { name: "10-р анги", books: [0, 1] }]
}

test "a shelf links to each book's first page" {
  expect Shelf { name: "Хими", books: [1] }.rows(cards(), List.filled_by(2, reading.address_of))[0]
      .text()
    == "<p><a href='../../books/1/1-1.html'>Ном</a><br><small>Бат · хими · 9, 10-р анги</small></p>\n"
}
