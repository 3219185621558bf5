table Symbol | text: Str {
  letter     | "а"
  space      | " "
  hash       | "#"
  chapter    | "# "
  line       | "\n"
  form_feed  | "\u{c}"
}

test "skipping to each # finds the same headings as reading every line" (
  symbols: List<Symbol>,
  starts_line: Bool,
) {
  text = symbols.map(symbol => symbol.text).join("")
  expect find(text, starts_line) == parse(text, starts_line).filter(line => line.is_heading())
}
