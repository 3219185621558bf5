data Pair { left: Text, right: Text? }
Pair is csv.Csv

type Column = left | right | other

test "a table is read only if it names every column, however few rows it has" (
  drawn: List<Column>,
  has_row: Bool,
) {
  columns = Set.of(drawn).keys()
  separator = each(",", ";")
  var text = columns.map(column => column.name).join(separator)
  if has_row { text.add("\n{columns.map(_ => "а").join(separator)}") }

  if columns.has(:left) and columns.has(:right) {
    expect rows<Pair>(text).size == if has_row { 1 } else { 0 }
  } else {
    expect rows<Pair>(text) fails Mistake { .. }
  }
}

table Cell      | written: Str | meant: Str? {
  plain         | "а"          | "а"
  separators    | "\"а,б;в\""  | "а,б;в"
  doubled_quote | "\"а\"\"б\"" | "а\"б"
  ditto         | "\""         | none
  opening       | "\"а"        | none
  closing       | "а\""        | none
}

test "each line is read as its own row, or the first with a stray quote is refused" (
  drawn: List<(Cell, Cell, Cell)>,
) {
  separator = each(",", ";")
  line_end = each("\n", "\r\n")
  var text = ["left", "right", "other"].join(separator), expected = List<(Int, Pair)>()
  var stray_line: Int? = none
  for at, (left, right, other) in drawn {
    text.add(line_end + [left.written, right.written, other.written].join(separator))
    if (left.meant, right.meant, other.meant) is (some(first), some(second), some(_)) {
      expected.push((at + 2, Pair { left: first, right: second }))
    } else if stray_line is none {
      stray_line = at + 2
    }
  }

  expect refused_line(text) == stray_line
  if stray_line is none { expect rows<Pair>(text) == expected }
}

fn refused_line(text: Str) -> Int? {
  _ = rows<Pair>(text) catch e { return e.line }
  none
}

test "a line break in any cell is refused, with the line where its row starts" {
  line_break = each("\n", "\r\n", "\r", "\u{b}", "\u{c}")
  broken = "\"{each("", "а")}{line_break}{each("", "а")}\""
  (text, line) = each(
    ("left,right,{broken}\nа,б,в", 1),
    ("left,right,other\n{broken},б,в", 2),
    ("left,right,other\nа,б,в\n\nа,{broken},в", 4),
    ("left,right,other\n,,{broken}", 2),
  )

  expect refused_line(text) == line
}

test "the first mistake in a table is the one that's reported" {
  expect refused_line("left,right\nа\n\",б\n\",в") == 2
}
