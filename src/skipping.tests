import ./rescaling

// Line 4 has no id, line 5 is blank, and the last row runs over two lines.
const rows = """
  id,n,eta,cal
  A,1,90,0.1
  top,2,91,0.5
  ,3,92,0.2

  top,4,93,0.1
  line 2,5,94,0.1
  "x,
  y",6,0.5,0.1
  """

fn skip(lists: [Text]) -> Selection {
  formulas =
    rescaling.parse("speed = n\nflow = 1\nefficiency = eta\nuncertainty = 1\ncalibration = cal")
  select(campaign.parse(rows, formulas.before), names_in(lists))
}

fn skipped_lines(lists: [Text]) -> List<Int> { skip(lists).skipped.map(reading => reading.line) }

test "a name stands for every row with that id, and for the row on that line" {
  expect skipped_lines([]).is_empty()
  expect skipped_lines(["A"]) == [2]
  expect skipped_lines(["top"]) == [3, 6]
  expect skipped_lines(["line 3"]) == [3]
  expect skipped_lines(["line 4"]) == [4]
  expect skipped_lines(["line 8"]) == [8]
  expect skipped_lines(["line 2"]) == [2, 7]
}

test "lists add up, whatever their spaces, order and repeats" {
  expect skipped_lines([" line 6 ,\ttop", "A,A", "top"]) == [2, 3, 6]
}

test "the other rows keep their lines and their places in time" {
  expect skip(["top"]).used.readings.map(reading => (reading.line, reading.time))
    == [(2, 0.0), (4, 2.0), (7, 4.0), (8, 5.0)]
}

test "calibration is the largest of the used rows'" {
  expect skip(["A"]).used.calibration == 0.5
  expect skip(["top"]).used.calibration == 0.2
}

test "a name that matches no row is refused" {
  name = each("a", "to", "x", "3", "line 1", "line 5", "line 9", "line 03", "Line 3", "line  3")
  expect skip(["A,{name},nothing"]) fails Problem {
    line: none,
    message: "can't skip \"{name}\", which matches no row",
  }
}

test "an empty name is refused, and doesn't stand for the rows without an id" {
  expect skip([each("", " ", "A,", ",A", "A, ,top")]) fails Problem {
    line: none,
    message: "can't skip \"\", which is an empty name",
  }
}

test "what's left has to be a campaign, in percent" {
  expect skip(["line 2,top,line 4,line 8"]) fails Problem {
    message: "can't skip every reading",
    ..,
  }

  expect skip(["line 2,top,line 4"]) fails Problem {
    message: "no efficiency is above 1, but it has to be in percent",
    ..,
  }
}
