// The table of every later point, for a spreadsheet.
import csv
import ./analysis { Finding }
import ./numbers { coordinate, percent }

const headings: List<Text> = [
  "line", "id", "speed", "flow", "after", "before", "difference", "uncertainty", "verdict",
  "local_change", "local_uncertainty", "region", "measure_again",
]

// With semicolons, the numbers get decimal commas, as a Norwegian spreadsheet expects.
pub fn write(findings: [Finding], separator: csv.Separator) -> Text {
  claim lists(result, findings, separator)

  var writer = csv.Writer.for_people(separator, [:general, :words])
  spec var table: List<List<Text>> = []
  add_row(edit writer, headings, proof_only(table))
  spec table = [headings]
  for index, finding in findings {
    invariant table.size == index + 1 and every row in table { row.size == 13 }
    invariant every i in 0..index { are_cells_of(findings[i], table[i + 1]) }

    row = cells(finding, if separator == ';' { "," } else { "." })
    add_row(edit writer, row, proof_only(table))
    spec table = table + [row]
  }

  text = writer.take_text()
  proof csv.written_table_reads_back(text, table, separator, true)
  "\u{feff}{text}"
}

// Read back as CSV, the text has a row for each finding, in order, with its id and its verdict.
pub spec fn lists(text: Str, findings: [Finding], separator: csv.Separator) -> Bool {
  table = csv.table_of(csv.without_bom(text, true), separator)
  table.size == findings.size + 1 and every i, finding in findings {
    table[i + 1].size == 13
      and csv.reads_back_as(table[i + 1][1], finding.outcome.reading.id, true)
      and csv.reads_back_as(table[i + 1][8], finding.outcome.verdict().words, true)
  }
}

spec fn are_cells_of(finding: Finding, row: [Text]) -> Bool {
  row.size == 13
    and row[1] == finding.outcome.reading.id
    and row[8] == finding.outcome.verdict().words
}

spec fn has_written(writer: csv.Writer, table: [List<Text>]) -> Bool {
  writer.escapes_formulas()
    and csv.is_written_table(writer.pending_text(), table, writer.separator_byte(), true)
}

fn add_row(edit writer: csv.Writer, row: List<Text>, table: ProofOnly<List<List<Text>>>) {
  proved require has_written(writer, table) and row.size > 0

  claim has_written(writer, table + [row])
    and writer.separator_byte() == (old writer).separator_byte()

  spec earlier = writer.pending_text()
  writer.write_row(row)
  proof csv.written_table_grows(writer.pending_text(), earlier, table + [row], table.size, writer)
}

fn cells(finding: Finding, decimal_mark: Str) -> List<Text> {
  claim are_cells_of(finding, result)

  reading = finding.outcome.reading
  comparison = finding.outcome.comparison
  [
    "{reading.line}",
    reading.id,
    coordinate(reading.speed).replace(".", decimal_mark),
    coordinate(reading.flow).replace(".", decimal_mark),
    percent_cell(if finding.is_skipped { none } else { reading.efficiency }, decimal_mark),
    percent_cell(comparison?.expected.efficiency, decimal_mark),
    percent_cell(comparison?.difference, decimal_mark),
    percent_cell(comparison?.budget.combined(), decimal_mark),
    finding.outcome.verdict().words,
    percent_cell(finding.local?.difference, decimal_mark),
    percent_cell(finding.local?.uncertainty, decimal_mark),
    if finding.region is some(number) { "{number}" } else { "" },
    finding.remeasure?.name else "",
  ]
}

fn percent_cell(value: F64?, decimal_mark: Str) -> Text {
  if value is some(number) { percent(number).replace(".", decimal_mark) } else { "" }
}
