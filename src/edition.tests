import ./fixtures

fn seen_by(readers: Audience) -> List<Text> {
  library = [
    fixtures.book("Түлхүүр", "хариу", :teachers),
    fixtures.book("Ном", " но[[нууц]]м\r\n\r\nус\rгал"),
  ]
  Edition(library, readers).books.map(book => book.paragraphs().join("|"))
}

expect seen_by(:students) == ["но|м|ус|гал"]
expect seen_by(:teachers) == ["хариу", "но|нууц|м|ус|гал"]
expect fixtures.book("Ном", "а\u{b}б\u{c}в").paragraphs() == ["а", "б", "в"]
