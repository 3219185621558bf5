test "a marked passage can be part of a line, or several lines" {
  expect passages("а [[б]] в[[г\nд]]").map(passage => "{passage.audience}:{passage.text}")
    == ["students:а ", "teachers:б", "students: в", "teachers:г\nд", "students:"]
}

expect passages("а [1]") == [Passage { audience: :students, text: "а [1]" }]

test "a mistyped mark is refused, with its line" {
  mistyped = each("[[б", "[б]]", "[[б]\n[[в]]", "[ [б]]", "[[б [[в]] г]]", "]]б[[")
  expect passages("а\n[[а]]\n{mistyped}\nа") fails Mistake { line: 3, .. }
}

test "a mark with a third bracket against it is refused, with its line" {
  unclear = each("[[Хариу: (0; 5]]]", "[[[хариу]] гэж бич]", "[асуулт [[хариу]]]")
  expect passages("а\n[[а]]\n{unclear}\nа") fails Mistake { line: 3, .. }
}
