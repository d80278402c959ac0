import ./rescaling

fn read(text: Str, uncertainties: Str = "uncertainty = 0.1") -> Campaign {
  parse(text, rescaling.parse("speed = n / 2\nflow = q\nefficiency = eta\n{uncertainties}").before)
}

fn times_of(cells: [Str]) -> List<F64> {
  rows = cells.map(cell => "1,2,90,{cell}\n").join("")
  readings = read("n,q,eta,time\n{rows}").readings
  readings.map(reading => reading.time - readings[0].time)
}

test "each row is rescaled, and other columns are ignored" {
  readings = read("id,n,q,eta,note,reference\nA1,3,2,90.5,fine,BEP\n,5,4,91,,\n").readings
  expect readings == [
    Reading {
      line: 2,
      id: "A1",
      speed: 1.5,
      flow: 2.0,
      efficiency: 90.5,
      uncertainty: 0.1,
      reference: "BEP",
    },
    Reading { line: 3, speed: 2.5, flow: 4.0, efficiency: 91.0, uncertainty: 0.1, time: 1.0 },
  ]
  expect readings.map(reading => reading.name()) == ["A1", "line 3"]
}

test "a file from a Norwegian spreadsheet" {
  campaign = read("\u{feff}ID; n;q;eta\r\nMåling 1;3,0; 0,25;90,5\r\n;;;\r\n")
  expect campaign.separator == ';'
  expect campaign.readings == [
    Reading { line: 2, id: "Måling 1", speed: 1.5, flow: 0.25, efficiency: 90.5, uncertainty: 0.1 },
  ]
}

test "times are numbers or dates" {
  expect times_of(["10", "12.5", "11"]) == [0.0, 2.5, 1.0]
  expect times_of(["2026-11-03 09:15", "2026-11-03T09:15:30", "04.11.2026 09:15"])
    == [0.0, 30.0, 86_400.0]
  expect times_of(["2026-11-03T09:15:00+01:00", "2026-11-03T09:15:00Z"]) == [0.0, 3600.0]
  expect times_of(["1", each("", "09:15", "2026-02-30 09:15", "2026-11-03 09:15")]) fails Problem {
    line: 3,
    ..,
  }
}

test "a campaign's calibration uncertainty is the largest of its rows'" {
  expect read("n,q,eta\n1,2,90\n1,3,90\n1,1,90", "uncertainty = 1\ncalibration = q").calibration
    == 3.0
}

test "a bad row is refused with its line" {
  row = each("1,2", "1,2,", "1,x,90", "1,nan,90", "1,2,100.1", "1,2,-101", `1,"2,5",90`, `1,2,"90`)
  expect read("n,q,eta\n1,2,90\n{row}\n") fails Problem { line: 3, .. }
  expect read(
    "n,q,eta\n1,2,90\n",
    each("uncertainty = 0", "uncertainty = 1\ncalibration = -1"),
  ) fails Problem { line: 2, .. }
}

test "a file that can't be a campaign is refused" {
  expect read("n,eta\n1,90\n") fails Problem { message: "the formulas need a column called q", .. }
  expect read("n,q,eta\n") fails Problem { message: "there are no readings", .. }
  expect read("n,q,eta\n1,2,0.93\n") fails Problem {
    message: "no efficiency is above 1, but it has to be in percent",
    ..,
  }

  expect read(each("", "n,q,q,eta\n1,2,2,90")) fails Problem { .. }
}

// Ways to define k, and whether the first campaign reads pi before any line of its own defines it.
table PiUse      | lines: Str                   | reads_pi: Bool {
  unused         | "k = 2"                      | false
  direct         | "k = 2 * pi"                 | true
  quoted         | `k = 2 * "pi"`               | true
  defined        | "pi = 3\nk = 2 * pi"         | false
  defined_late   | "j = pi\npi = 3\nk = j * pi" | true
  defined_by_pi  | "pi = pi + 1\nk = 2 * pi"    | true
  other_campaign | "before.k = 2\nafter.k = pi" | false
  other_defines  | "after.pi = 3\nk = 2 * pi"   | true
  own_defines    | "before.pi = 3\nk = 2 * pi"  | false
}

test "a name that's both the constant and a column is refused, and no other is" {
  (usage, heading) = (each(PiUse.all), each("pi", " pi ", `"pi"`, "PI", "p_i"))
  formulas =
    rescaling.parse("{usage.lines}\nspeed = k\nflow = q\nefficiency = eta\nuncertainty = 1").before
  text = "q,{heading},eta\n1,7,90\n"
  if usage.reads_pi and heading.contains("pi") {
    expect parse(text, formulas) fails Problem { line: none, .. }
  } else {
    expect parse(text, formulas) == parse("q,eta\n1,90\n", formulas)
  }
}

type Blank = empty | spaces | tab | mixed | many_tabs

table Blank.text(self) -> Str {
  :empty     => ""
  :spaces    => "   "
  :tab       => "\t"
  :mixed     => " \t "
  :many_tabs => "\t\t\t\t\t\t"
}

type Gaps = List<List<Blank>> where it.size == 3

test "blank lines below the header change nothing but the line numbers" (gaps: Gaps) {
  (separator, line_end) = (each(",", ";", "\t", "|"), each("\n", "\r\n"))
  rows = ["id,n,q,eta", "a,1,2,90", "b,3,4,91"].map(row => row.replace(",", separator))
  var expected = read(rows.join(line_end)), lines = List<Text>()
  for i, row in rows {
    lines.push(row)
    if i > 0 { expected.readings[i - 1].line = lines.size }
    lines.append(gaps[i].map(blank => "{blank.text()}"))
  }

  expect read(lines.join(line_end)) == expected
  expect read((lines + ["c"]).join(line_end)) fails Problem { line: some(lines.size + 1), .. }
}

test "a line of spaces inside a quoted cell is kept" {
  expect read("id,n,q,eta\n\"a\n \t\nb\",1,2,90\n").readings[0].id == "a\n \t\nb"
}

test "any other row still needs a cell for each column" {
  expect read("n,q,eta\n1,2,90\n{each(",", " , ,,", `" "`, "1,2,90,")}\n") fails Problem {
    line: 3,
    ..,
  }
}
