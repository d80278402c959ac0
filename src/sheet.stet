// The table of every later point, for a spreadsheet.
import csv
import ./analysis { Finding }
import ./numbers { coordinate, percent }

const headings: List<Text> = [
  "line", "id", "speed", "flow", "after", "before", "difference", "uncertainty", "verdict",
  "local_change", "local_uncertainty", "region", "measure_again",
]

// With semicolons, the numbers get decimal commas, as a Norwegian spreadsheet expects.
pub fn write(findings: [Finding], separator: csv.Separator) -> Text {
  var writer = csv.Writer.for_people(separator, [:general, :words])
  writer.write_row(headings)
  for finding in findings {
    writer.write_row(cells(finding, if separator == ';' { "," } else { "." }))
  }

  "\u{feff}{writer.take_text()}"
}

fn cells(finding: Finding, decimal_mark: Str) -> List<Text> {
  reading = finding.outcome.reading
  comparison = finding.outcome.comparison
  [
    "{reading.line}",
    reading.id,
    coordinate(reading.speed).replace(".", decimal_mark),
    coordinate(reading.flow).replace(".", decimal_mark),
    percent_cell(reading.efficiency, decimal_mark),
    percent_cell(comparison?.expected.efficiency, decimal_mark),
    percent_cell(comparison?.difference, decimal_mark),
    percent_cell(comparison?.budget.combined(), decimal_mark),
    finding.outcome.verdict().words,
    percent_cell(finding.local?.difference, decimal_mark),
    percent_cell(finding.local?.uncertainty, decimal_mark),
    if finding.region is some(number) { "{number}" } else { "" },
    finding.remeasure?.name else "",
  ]
}

fn percent_cell(value: F64?, decimal_mark: Str) -> Text {
  if value is some(number) { percent(number).replace(".", decimal_mark) } else { "" }
}
