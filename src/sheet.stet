// Reads the tables that the librarian saves from a spreadsheet.
import csv
import ./lines
import ./mistake { Mistake }

// Returns each row with its line number. Spreadsheets separate cells by commas or by semicolons,
// depending on the computer's language, so the header decides.
pub fn rows<T: csv.Csv + Owned>(text: Str) -> List<(Int, T)> {
  (header, _) = text.cut('\n')
  decode<T>(text, csv.guess_separator(header)) catch failure {
    fail match failure {
      Mistake(e) => e
      csv.ParseError(e) => Mistake { line: e.line, message: "{e.kind.message()}" }
      csv.RecordError(e) => Mistake { line: e.line, message: "column {e.column}: {e.message}" }
    }
  }
}

fn decode<T: csv.Csv + Owned>(text: Str, separator: csv.Separator) -> List<(Int, T)> {
  claim before csv.Reader.decode(source, _) {
    every cell in source.row {
      every byte in cell.bytes { not lines.breaks.has(byte) }
    }
  }

  // The header is a row too, but `named_reader` reads it unchecked.
  var header = csv.reader(text, separator)
  _ = next_row(edit header)

  var reader = csv.named_reader(text, separator), decoded = List<(Int, T)>()
  reader.rename_columns(name => name.trim().lower_ascii())

  // Without this, an empty file would pass for a table with no rows.
  columns = csv.column_names<T>()
  if not columns.all(column => reader.names.has(column)) {
    fail Mistake { line: 1, message: "this line has to name the columns {columns.join(", ")}" }
  }

  while next_row(edit reader) {
    if reader.row.all(cell => cell.is_blank()) { continue }
    decoded.push((reader.line, reader.decode<T>(csv.RecordOptions { trim_cells: true })))
  }

  decoded
}

// CSV allows a line break in a cell, but two stray quotes would then make one row of several, and
// give a book another's audience.
fn next_row(edit reader: csv.Reader) -> Bool {
  has_row = reader.next() catch e {
    // After a stray quote, the reader may only fail some lines later, at the next quote. If that's
    // below `reader.line`, where the row starts, then a cell has already run over a line break.
    if e.line > reader.line { fail broken_row(reader.line) }
    fail e
  }

  if has_row and reader.row.any(cell => cell.find_in(lines.breaks) is not none) {
    fail broken_row(reader.line)
  }

  has_row
}

fn broken_row(line: Int) -> Mistake {
  Mistake { line, message: "a cell can't have a line break in it: look for a stray \" in this row" }
}
