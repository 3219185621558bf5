fn shown(paragraph: Str, word_number: Size) -> Text {
  found = around(Paragraph { text: paragraph }, words.spans(paragraph)[word_number])
  "{found.before}<{found.word}>{found.after}"
}

test "a short paragraph is quoted whole, as it's written" {
  expect shown("Тэр  «НОМ» уншив.", 1) == "Тэр  «<НОМ>» уншив."
}

test "a long paragraph is cut between words" {
  expect shown("{"сургууль ".repeat(20)}ном{" сургууль".repeat(20)}", 20)
    == "{"сургууль ".repeat(4)}<ном>{" сургууль".repeat(4)}"
  expect shown("{"а".repeat(50)}-ном-{"а".repeat(50)}", 1) == "<ном>"
}

test "80 bytes are kept on each side" {
  margin = "1".repeat(80)
  expect shown("{margin}ном{margin}", 0) == "{margin}<ном>{margin}"
  expect shown("1{margin}ном{margin}1", 0) == "<ном>"
}

test "a long paragraph is cut at a no-break space or a tab too" {
  expect shown("{"сургууль\u{a0}".repeat(20)}ном{"\tсургууль".repeat(20)}", 20)
    == "{"сургууль\u{a0}".repeat(4)}<ном>{"\tсургууль".repeat(4)}"
}

const spaces: List<Char> = List
  .filled_by(0x3001, code => u32(code))
  .filter_map(code => Char.of(code))
  .filter(char => char.is_space())

test "each side is within one word of 80 bytes, whatever kind of space it has" (sizes: List<u8>) {
  space = each(spaces)
  side = sizes.map(size => "{"а".repeat(1 + Int(size) % 8)}{space}").join("").repeat(5)
  paragraph = "{side}ном{space}{side}"
  found =
    around(Paragraph { text: paragraph }, Span { start: side.size, end: side.size + "ном".size })
  longest_word = "аааааааа{space}".size
  for kept in [found.before, found.after] {
    expect kept.size >= min(side.size, 80 - longest_word - space.utf8_size())
  }
}
