// Reads the tables that the librarian saves from a spreadsheet.
import csv
import ./mistake { Mistake }

// Returns each row with its line number. Spreadsheets separate cells by commas or by semicolons,
// depending on the computer's language, so the header decides.
pub fn rows<T: csv.Csv + Owned>(text: Str) -> List<(Int, T)> {
  (header, _) = text.cut('\n')
  decode<T>(text, csv.guess_separator(header)) catch failure {
    fail match failure {
      Mistake(e) => e
      csv.ParseError(e) => Mistake { line: e.line, message: "{e.kind.message()}" }
      csv.RecordError(e) => Mistake { line: e.line, message: "column {e.column}: {e.message}" }
    }
  }
}

fn decode<T: csv.Csv + Owned>(text: Str, separator: csv.Separator) -> List<(Int, T)> {
  var reader = csv.named_reader(text, separator), decoded = List<(Int, T)>()
  reader.rename_columns(name => name.trim().lower_ascii())

  // Without this, an empty file would pass for a table with no rows.
  columns = csv.column_names<T>()
  if not columns.all(column => reader.names.has(column)) {
    fail Mistake { line: 1, message: "this line has to name the columns {columns.join(", ")}" }
  }

  while reader.next() {
    if reader.row.all(cell => cell.is_blank()) { continue }
    decoded.push((reader.line, reader.decode<T>(csv.RecordOptions { trim_cells: true })))
  }

  decoded
}
