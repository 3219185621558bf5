test "a marked passage can be part of a line, or several lines" {
  expect passages("а [[б]] в[[г\nд]]").map(passage => "{passage.kind}:{passage.text}")
    == ["unmarked:а ", "teachers_only:б", "unmarked: в", "teachers_only:г\nд", "unmarked:"]
}

expect passages("а [1]") == [Passage { kind: :unmarked, text: "а [1]", starts_line: true }]

expect passages("[ [1,2],[3,4] ]")
  == [Passage { kind: :unmarked, text: "[ [1,2],[3,4] ]", starts_line: true }]

test "a passage starts a line if nothing but its own [[ comes before it there" {
  found = passages("[[а]][[б]]в\n[[г\n]]д\r[[=е]]\n [[ё]]").filter(passage => passage.starts_line)
  expect found.map(passage => passage.text) == ["", "а", "г\n"]
}

test "a mistyped mark is refused, with its line" {
  mistyped = each("[[б", "[б]]", "[[б]\n[[в]]", "[ [б]]", "[[б [[в]] г]]", "]]б[[")
  expect passages("а\n[[а]]\n{mistyped}\nа") fails Mistake { line: 3, .. }
}

test "a mark with a third bracket against it is refused, with its line" {
  unclear = each("[[Хариу: (0; 5]]]", "[[[хариу]] гэж бич]", "[асуулт [[хариу]]]")
  expect passages("а\n[[а]]\n{unclear}\nа") fails Mistake { line: 3, .. }
}

test "only [[= opens an answer" {
  found = passages("=а[[= б ]]=[[=]][[ =в]][[==г]]").filter(passage => passage.kind is :answer)
  expect found.map(passage => passage.text) == [" б ", "", "=г"]
}

test "an answer that doesn't close on its line is refused, with the line where it opens" {
  line_break = each("\n", "\r\n", "\r", "\u{b}", "\u{c}")
  ending = each("]]", "в]]", "в", "[[=в]]")
  expect passages("[[а\nа]]\n[[=а]] [[=б{line_break}{ending}\nа") fails Mistake { line: 3, .. }
}

table Symbol | text: Str {
  letter     | "а"
  space      | " "
  opening    | "["
  closing    | "]"
}

fn without_marks(symbols: [Symbol]) -> Text {
  var text = ""
  for symbol in symbols {
    if not text.ends_with(symbol.text) { text.add(symbol.text) }
  }

  text
}

test "a text is divided as its writer meant, or refused if a bracket runs into a mark" (
  before: List<Symbol>,
  answer: List<Symbol>,
  after: List<Symbol>,
) {
  meant = [before, answer, after].map(symbols => without_marks(symbols))
  text = "{meant[0]}[[{meant[1]}]]{meant[2]}"
  is_start_unclear = meant[0].ends_with("[") or meant[1].starts_with("[")
  is_end_unclear = meant[1].ends_with("]") or meant[2].starts_with("]")
  found = passages(text) catch _ {
    expect is_start_unclear or is_end_unclear
    return
  }

  expect found.map(passage => passage.text) == meant
}
