// The rules that all of the CSV inputs share: separators, decimal commas and blank rows.
import csv
import ./problem { Problem }

// There's a cell for each name.
pub data Row { line: Int, names: [Text], cells: [Text] }

// A line of spaces or tabs would mislead the guess.
pub fn separator_of(text: Str) -> csv.Separator {
  csv.guess_separator(text.lines().filter(line => not is_blank_line(line)).join("\n"))
}

fn is_blank_line(line: Str) -> Bool { line.bytes.all(byte => byte is ' ' | '\t') }

// The row that the reader is at, or none if it's blank. `lines` are those of the whole file.
pub fn current_row(rows: csv.Reader, names: [Text], lines: [Str]) -> Row? {
  if rows.row.size != names.size and not is_blank_line(lines[rows.line - 1]) {
    fail csv.ParseError { line: rows.line, kind: :wrong_cell_count }
  }

  if rows.row.all(cell => cell.is_blank()) { return none }  // Spreadsheets leave such rows.
  Row { line: rows.line, names, cells: rows.row }
}

// Finds the column in any mix of capitals. Returns none if the file has no such column.
pub fn optional_cell(row: Row, column: Str) -> Text? {
  at = try row.names.find_where(name => name.equals_no_case_ascii(column))
  row.cells[at].trim()
}

pub fn read_number(row: Row, column: Str, separator: csv.Separator) -> F64 {
  cell = row.cells[row.names.find(column) else panic("the header has the column")]
  parse_number(cell.trim(), separator)
    else fail Problem.at(row.line, "{column} is \"{cell}\", which isn't a number")
}

// Where commas don't separate the cells, one may be a decimal comma.
pub fn parse_number(cell: Str, separator: csv.Separator) -> F64? {
  if separator == ',' { cell.to_float() } else { cell.replace(",", ".").to_float() }
}
