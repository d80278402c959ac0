// Reads the plant's duty: the speeds and flows where it runs, and how much each one counts.
import csv
import ./csv_input { Row, optional_cell, read_number }
import ./problem { Problem }

const required_columns: List<Text> = ["speed", "flow", "weight"]

// The speed and flow are already rescaled. The weight is in any unit that the file keeps to.
pub data DutyPoint { name: Text, speed: F64, flow: F64, weight: F64 }

pub fn parse(text: Str) -> List<DutyPoint> {
  points = read_points(text) catch csv.ParseError(e) {
    fail Problem.at(e.line, "{e.kind.message()}")
  }

  if not points.any(point => point.weight > 0.0) {
    fail Problem { message: "no weight is above zero" }
  }

  points
}

fn read_points(text: Str) -> List<DutyPoint> {
  separator = csv_input.separator_of(text)
  var rows = csv.reader(text, separator)
  _ = rows.next()
  names = rows.row.map(name => name.trim().lower_ascii())
  check_columns(names)

  lines = text.lines()
  var points = List<DutyPoint>()
  while rows.next() {
    row = csv_input.current_row(rows, names, lines) else continue
    id = optional_cell(row, "id") else ""
    points.push(DutyPoint {
      name: if id.is_empty() { "line {row.line}" } else { id },
      speed: read_number(row, "speed", separator),
      flow: read_number(row, "flow", separator),
      weight: read_weight(row, separator),
    })
  }

  points
}

fn check_columns(names: [Text]) {
  for column in required_columns {
    if not names.has(column) {
      fail Problem { message: "the duty needs a column called {column}" }
    }
  }

  for column in required_columns + ["id"] {
    if names.count(name => name == column) > 1 {
      fail Problem { message: "more than one column is called {column}" }
    }
  }
}

fn read_weight(row: Row, separator: csv.Separator) -> F64 {
  weight = read_number(row, "weight", separator)
  cell = optional_cell(row, "weight") else panic("the header has the column")
  if weight < 0.0 {
    fail Problem.at(row.line, "weight is \"{cell}\", which is negative")
  }

  // If 1e-400 were read as zero, there could be an average without its point.
  (digits, _) = cell.lower_ascii().cut('e')
  if weight == 0.0 and digits.bytes.any(byte => byte is '1'..='9') {
    fail Problem.at(row.line, "weight is \"{cell}\", which is too small to tell from zero")
  }

  weight
}

// Each point's weight, as a fraction of their sum.
pub fn shares(points: [DutyPoint]) -> List<F64> {
  require points.any(point => point.weight > 0.0)

  // Huge weights are scaled down first, so that their sum can't overflow.
  scale = if points.sum(point => point.weight).is_finite() { 1.0 } else { 1e-20 }
  total = points.sum(point => scale * point.weight)
  points.map(point => scale * point.weight / total)
}
