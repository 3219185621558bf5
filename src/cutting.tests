fn pieces_of(text: Str, room: Int) -> List<Text> {
  cut_to_fit(Paragraph { text }, room).map(piece => copy piece)
}

expect pieces_of("ном сар ус", 15) == ["ном сар ", "ус"]
expect pieces_of("ном сар ус", 18) == ["ном сар ус"]
expect pieces_of("ном,сар,ус", 12) == ["ном,", "сар,ус"]
expect pieces_of("ном,сар,ус", 13) == ["ном,сар", ",ус"]
expect pieces_of("он\u{a0}1921", 8) == ["он\u{a0}", "1921"]
expect pieces_of("сургууль", 7) fails NoRoom { bytes: 16 }
expect pieces_of("&&&", 10) == ["&&", "&"]
expect pieces_of("&&&", 4) fails NoRoom { bytes: 5 }
expect pieces_of("ус", -5) fails NoRoom { bytes: 4 }

test "what fits isn't refused because of the escapes that follow it" {
  expect pieces_of("ном&&&&", 10) == ["ном", "&&", "&&"]
  expect pieces_of("\u{202e}\"aaaa".repeat(9), 10).all(piece => escaped_size(piece) <= 10)
}

test "every piece fits once it's escaped, and only a word that can't is refused" (
  text: Text,
  spare: u8,
) {
  room = 10 + Int(spare)
  paragraph = text.repeat(9)
  if words.spans(paragraph).any(word => word.end - word.start > room) {
    expect pieces_of(paragraph, room) fails NoRoom { .. }
  } else {
    expect pieces_of(paragraph, room).all(piece => escaped_size(piece) <= room)
  }
}
