// Reads one campaign's CSV file, and rescales each row.
import csv
import time
import ./csv_input { Row, optional_cell, parse_number, separator_of }
import ./problem { Problem }
import ./rescaling { Quantities, Rescaling }

// One row. Its efficiency is in percent, and its uncertainty in percentage points.
pub data Reading {
  line: Int,
  id: Text = "",
  speed: F64,
  flow: F64,
  efficiency: F64,
  uncertainty: F64,
  calibration: F64 = 0.0,        // as this row gives it; only the campaign's is used
  drift_uncertainty: F64 = 0.0,  // what the correction for drift adds, once it's been made
  time: F64 = 0.0,               // in any unit that the campaign keeps to
  reference: Text? = none,       // the label that the repeats of a reference point share
}

pub data Campaign {
  readings: List<Reading>,
  calibration: F64 = 0.0,
  separator: csv.Separator = ',',
}

pub fn Reading.name(self) -> Text {
  if @id.is_empty() { @line_name() } else { @id }
}

pub fn Reading.line_name(self) -> Text { "line {@line}" }

// Works out and checks what depends on all of a campaign's readings.
pub fn Campaign.of(take readings: List<Reading>, separator: csv.Separator) -> Campaign {
  calibration = readings.map(reading => reading.calibration).max()
    else fail Problem { message: "there are no readings" }
  if readings.all(reading => reading.efficiency.abs() <= 1.0) {
    fail Problem { message: "no efficiency is above 1, but it has to be in percent" }
  }

  Campaign { readings, calibration, separator }
}

// How many rows the file has below its header, not counting those that are wholly blank.
pub spec fn row_count(text: Str, separator: csv.Separator) -> Int {
  table = csv.table_of(csv.without_bom(text, true), separator)
  if table.size == 0 { 0 } else { count_filled(table[1..]) }
}

spec fn count_filled(rows: [List<List<u8>>]) -> Int { rows.count(cells => not is_blank_row(cells)) }

spec fn is_blank_row(cells: [List<u8>]) -> Bool {
  every cell in cells {
    every char in utf8_chars(cell) { is_blank_char(char) }
  }
}

pub fn parse(text: Str, formulas: Rescaling) -> Campaign {
  claim if succeeds { result.readings.size == row_count(text, result.separator) }
  claim if succeeds { result.separator == separator_of(text) }

  separator = separator_of(text)
  readings = read_rows(text, separator, formulas) catch csv.ParseError(e) {
    fail Problem.at(e.line, "{e.kind.message()}")
  }

  Campaign.of(readings, separator)
}

fn read_rows(text: Str, separator: csv.Separator, formulas: Rescaling) -> List<Reading> {
  claim if succeeds { result.size == row_count(text, separator) }

  var header = csv.named_reader(text, separator)
  header.rename_columns(name => name.trim())
  columns = formulas.columns()
  if columns.first_where(name => not header.names.has(name)) is some(name) {
    fail Problem { message: "the formulas need a column called {name}" }
  }

  if formulas.uses_constant_pi() and header.names.has("pi") {
    fail Problem { message: "the formulas use the constant pi, so no column may be called pi" }
  }

  // A reader with names would refuse a line of spaces, so this one starts again, and skips the
  // header.
  var rows = csv.reader(text, separator)
  _ = rows.next()
  lines = text.lines()
  var readings = List<Reading>(), has_dates: Bool? = none
  while rows.next() {
    invariant rows.separator_byte() == separator and not rows.is_exact()
    invariant readings.size + count_filled(csv.table_of(rows.remaining(), separator))
      == row_count(text, separator)

    row = csv_input.current_row(rows, header.names, lines) else continue
    quantities = formulas.apply(read_numbers(row, columns, separator), rows.line)
    check_ranges(quantities, rows.line)

    (moment, is_date) = read_time(row, separator) else (F64(readings.size), false)
    if has_dates is some(had_dates) and had_dates != is_date {
      fail Problem.at(rows.line, "the times mix dates and numbers")
    }

    has_dates = is_date

    label = optional_cell(row, "reference") else ""
    readings.push(Reading {
      line: rows.line,
      id: optional_cell(row, "id") else "",
      speed: quantities.speed,
      flow: quantities.flow,
      efficiency: quantities.efficiency,
      uncertainty: quantities.uncertainty,
      calibration: quantities.calibration,
      time: moment,
      reference: if label.is_empty() { none } else { label },
    })
  }

  readings
}

fn read_numbers(row: Row, columns: [Text], separator: csv.Separator) -> Map<Text, F64> {
  var values = Map<Text, F64>()
  for column in columns {
    values[column] = csv_input.read_number(row, column, separator)
  }

  values
}

// Returns the row's time and whether it was a date, or none if the file has no times.
fn read_time(row: Row, separator: csv.Separator) -> (F64, Bool)? {
  cell = try optional_cell(row, "time")
  if parse_number(cell, separator) is some(number) { return (number, false) }
  moment = parse_moment(cell) else fail Problem.at(
    row.line,
    "time is \"{cell}\", which is neither a number nor a time such as 2026-11-03 09:15",
  )

  ((moment - Moment.epoch()).float_seconds(), true)
}

// Reads RFC 3339, or a local time such as 2026-11-03 09:15 or 03.11.2026 09:15:30.
fn parse_moment(cell: Str) -> Moment? {
  if time.parse(cell) is some(moment) { return moment }
  (day, clock) = cell.cut(if cell.has('T') { 'T' } else { ' ' })
  date = try time.Date.parse(day.split('.').list().reversed().join("-"))
  date.at(try time.TimeOfDay.parse(try clock))
}

// An efficiency can be negative near runaway.
fn check_ranges(quantities: Quantities, line: Int) {
  if quantities.efficiency.abs() > 100.0 {
    fail Problem.at(
      line,
      "the efficiency is {quantities.efficiency}, which isn't from -100 to 100%",
    )
  }

  if not (0.0 < quantities.uncertainty <= 100.0) {
    fail Problem.at(line, "the uncertainty has to be above 0, and at most 100")
  }

  if not (0.0 <= quantities.calibration <= 100.0) {
    fail Problem.at(line, "the calibration uncertainty has to be from 0 to 100")
  }
}
