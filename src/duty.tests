test "the columns are found in any order and capitals, and others are ignored" {
  expect parse("note, WEIGHT ,Flow,Id,speed,note\nx,3,2.5, best ,-1,y\n,0,4,,5,\n") == [
    DutyPoint { name: "best", speed: -1.0, flow: 2.5, weight: 3.0 },
    DutyPoint { name: "line 3", speed: 5.0, flow: 4.0, weight: 0.0 },
  ]
}

test "a duty from a Norwegian spreadsheet" {
  text = "\u{feff}speed;flow;weight\r\n\r\n;;\r\n \t \r\n1,5;2,5;0,25\r\n   \r\n"
  expect parse(text.replace(";", each(";", "\t")))
    == [DutyPoint { name: "line 5", speed: 1.5, flow: 2.5, weight: 0.25 }]
}

test "a bad row is refused with its line" {
  row = each(
    "1,2",
    "1,2,3,4",
    "1,2,",
    "x,2,0",
    "1,nan,3",
    "1,2,inf",
    "1,2,1e400",
    `1,2,"0,5"`,
    `1,2,"3`,
  )
  expect parse("speed,flow,weight\n1,2,3\n\n{row}\n") fails Problem { line: 4, .. }
}

fn with_weight(cell: Str) -> F64 { parse("speed,flow,weight\n1,2,{cell}\n1,2,3\n")[0].weight }

test "a weight is never negative, and is only zero if it was written so" {
  expect with_weight(each("0", "-0", "0.00", "0E12")) == 0.0
  expect with_weight("5e-324") > 0.0
  expect with_weight(each("-5", "-5e-324", "-1e-400", "1E-400")) fails Problem { line: 2, .. }
}

test "a file that can't be a duty is refused" {
  (text, message) = each(
    ("", "the duty needs a column called speed"),
    ("speed,weight\n1,2\n", "the duty needs a column called flow"),
    ("speed,flow,hours\n1,2,3\n", "the duty needs a column called weight"),
    ("speed,flow,Flow,weight\n1,2,3,4\n", "more than one column is called flow"),
    ("id,ID,speed,flow,weight\na,b,1,2,3\n", "more than one column is called id"),
    ("speed,flow,weight\n", "no weight is above zero"),
    ("speed,flow,weight\n1,2,0\n3,4,0\n", "no weight is above zero"),
  )
  expect parse(text) fails Problem { line: none, message: "{message}" }
}

test "weights count as shares of their sum, in any unit" {
  unit = each(1.0, 8760.0, 5e-324, 4e307)
  found = shares(parse("speed,flow,weight\n1,1,{unit}\n1,1,0\n1,1,{3.0 * unit}\n1,1,{4.0 * unit}"))
  for i, expected in [0.125, 0.0, 0.375, 0.5] { expect found[i].is_near(expected, 1e-15) }
}
