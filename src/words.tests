expect list("«Өвөл» ирлээ, 1921 онд!") == ["өвөл", "ирлээ", "онд"]
expect list("Бат-Эрдэнэ reads") == ["бат", "эрдэнэ", "reads"]
expect list("H2O don't д’Арк") == ["h", "o", "don", "t", "д", "арк"]
expect list("किताब") == ["किताब"]
expect list(" 2 + 2 ").is_empty()

test "how a word was typed doesn't matter" {
  expect list("ДАЛАЙ далаи\u{306} да\u{ad}лай") == ["далай", "далай", "далай"]
  expect list("их\u{200b}далай") == ["их", "далай"]
  expect list("ᠬᠠᠷ\u{180e}ᠠ") == ["ᠬᠠᠷᠠ"]
}

// U+3164 is a letter that can't be seen.
expect list("\u{3164}").is_empty()

test "no word is empty" (text: Text) { expect not list(text).has("") }

test "the word at an offset is the one that the whole text has there" (text: Text) {
  for (offset, _) in unicode.char_indices(text) {
    expect span_at(text, offset) == spans(text).first_where(word => word.start <= offset < word.end)
  }
}
