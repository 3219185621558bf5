fn in_order(letters: Str, texts: [Text]) -> List<Text> {
  alphabet = Alphabet.parse(letters)
  texts.sorted_by(text => alphabet.sort_key(text))
}

test "the librarian's order decides, in either case" {
  expect in_order("О Ө\nп я", ["яп", "Өп", "по", "оп", "о"]) == ["о", "оп", "Өп", "по", "яп"]
}

test "other letters follow the alphabet, and spaces and digits precede it" {
  expect in_order("\u{feff}а я", ["b", "яа", "a", "я я", "1"]) == ["1", "я я", "яа", "a", "b"]
}

expect Alphabet.parse("а б\nА") fails Mistake { line: 2, message: "\"А\" is listed twice" }
expect Alphabet.parse("а, б") fails Mistake { line: 1, message: "\"а,\" isn't a single letter" }
expect Alphabet.parse(" \n") fails Mistake { line: 1, message: "there are no letters" }
expect Alphabet.parse("а , б") fails Mistake { line: 1, message: "\",\" isn't a single letter" }
