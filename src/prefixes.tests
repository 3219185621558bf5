fn outline(node: Node) -> Text {
  listed = node.words.map(word => word.letters.map(letter => "{letter}").join(""))
  (listed + node.branches.map((letter, branch) => "{letter}({outline(branch)})")).join(" ")
}

fn divided(text: Str, words_per_page: Int) -> Text {
  words = text.words().map(word => Word { letters: Frozen.of(word.char_list()), bytes: 10 })
  outline(divide(words, _ => 10 * words_per_page))
}

test "first letters always have their own pages" {
  expect divided("нар ном ус", 9) == "н(нар ном) у(ус)"
  expect divided("", 9) == ""
}

test "a letter is split only when it's crowded, and only as far as it has to be" {
  expect divided("нар ном нохой", 3) == "н(нар ном нохой)"
  expect divided("нар ном нохой", 2) == "н(а(нар) о(ном нохой))"
  expect divided("нар", 0) == "н(нар)"
}

test "a word that's a crowded prefix stays on that prefix's page" {
  expect divided("ар ард арга", 2) == "а(р(ар д(ард) г(арга)))"
}
