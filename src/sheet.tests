data Pair { left: Text, right: Text? }
Pair is csv.Csv

type Column = left | right | other

test "a table is read only if it names every column, however few rows it has" (
  drawn: List<Column>,
  has_row: Bool,
) {
  columns = Set.of(drawn).keys()
  separator = each(",", ";")
  var text = columns.map(column => column.name).join(separator)
  if has_row { text.add("\n{columns.map(_ => "а").join(separator)}") }

  if columns.has(:left) and columns.has(:right) {
    expect rows<Pair>(text).size == if has_row { 1 } else { 0 }
  } else {
    expect rows<Pair>(text) fails Mistake { .. }
  }
}
