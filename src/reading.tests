import ./fixtures

expect cut_to_fit("ном сар ус", 15) == ["ном сар ", "ус"]
expect cut_to_fit("ном сар ус", 18) == ["ном сар ус"]
expect cut_to_fit("сургууль", 7) == ["сур", "гуу", "ль"]
expect cut_to_fit("&&&", 10) == ["&&", "&"]
expect cut_to_fit("ус", -5) == ["у", "с"]

test "every piece fits once it's escaped" (text: Text, spare: u8) {
  room = 10 + Int(spare)
  expect cut_to_fit(text.repeat(9), room).all(piece => escaped_size(piece) <= room)
}

test "a link to a place leads to the block that has it" {
  long = "{"ном ".repeat(400)}төгсгөл"
  layout = Layout { readers: :students, max_bytes: 2000 }
  (laid_out, contents) = lay_out(layout, 3, fixtures.book("Ном", "эхлэл\n{long}"))

  expect contents.link_from(:words, Place { paragraph: 0, offset: 0 })
    == "../../books/3/3-1.html#p0"
  expect laid_out[0].html.text()
    .contains("<small>Түүх · 5-р анги</small></p>\n<p id='p0'>эхлэл</p>")
  expect contents.link_from(:words, Place { paragraph: 1, offset: long.size - 14 })
    == "../../books/3/3-4.html#p3"
  expect laid_out[3].html.text().contains("<p id='p3'>ном ")
  expect laid_out[3].html.text().contains("төгсгөл</p>")
}
