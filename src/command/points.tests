// The file that --points writes.
import csv
import server/scenarios { CommandResult, check_all_or_nothing, read_file }
import ../main { Inputs, small, small_report, three_loads, with_tool }

test "--points has one row for each later point" with scenarios {
  with_tool(() => {
    expect small.run("--points out") == CommandResult { stdout: small_report }
    rows = csv.rows(read_file("out") else "", ',').map(cells => cells.join(","))
    expect rows.size == 12
    expect rows[0].starts_with("line,id,speed,flow,after,before,difference,uncertainty,verdict,")
    expect rows[3]
      == "4,b,0.10000,3.0000,83.500,84.000,-0.500,0.221,worse,-1.000,0.203,,unconfirmed"
    expect rows[6] == "7,e,0.30000,1.0000,85.500,84.000,1.500,0.249,better,1.000,0.234,1,"
    expect rows[9] == "10,h,0.35000,3.0000,89.900,,,,not comparable,,,,outside"
  })
}

// Rows of a later campaign, and their verdicts against `small.before`.
table Row | cells: Str     | verdict: Str? {
  gained  | "1.5,2.5,84.3" | "better"
  lost    | "3,3,85.7"     | "worse"
  within  | "1,1,82.2"     | "indistinguishable"
  outside | "3.001,2,99"   | "not comparable"
  blank   | " ,,"          | none
}

test "each row gets its own verdict, in the report and in --points" (others: List<Row>)
    with scenarios {
  with_tool(() => {
    var text = "id,n,q,eta", expected = List<List<Text>>()
    for index, row in others + [Row.outside] {
      id: Text = if row == :blank { "" } else { "p, {index}" }
      text += "\n\"{id}\",{row.cells}"
      if row.verdict is some(words) { expected.push(["{index + 2}", id, words]) }
    }

    printed = Inputs { ..small, after: text }.run("--points out").stdout
      .lines()
      .map(line => line.words().list().join(" "))
    saved = csv.rows(read_file("out") else "", ',')
    expect saved.size == expected.size + 1 and printed.has("Later points: {expected.size}")
    for i, cells in saved[1..] { expect expected[i] == [cells[0], cells[1], cells[8]] }
    for words in Row.all.filter_map(row => row.verdict) {
      expect printed.has("{words} {expected.count(cells => cells[2] == words)}")
    }
  })
}

test "--points follows a file with semicolons and decimal commas" with scenarios {
  with_tool(() => {
    after = small.after.replace(",", ";").replace(".", ",")
    expect Inputs { ..small, after }.run("--points out") == CommandResult { stdout: small_report }
    saved = read_file("out") else ""
    expect saved.starts_with("\u{feff}line;id;")
    expect saved.contains(`"4";"b";"0,10000";"3,0000";"83,500";"84,000";"-0,500";"0,221";"worse";`)
  })
}

test "--points never overwrites an input" with scenarios {
  with_tool(() => {
    (name, contents) =
      each(("formulas", small.formulas), ("before.csv", small.before), ("./after.csv", small.after))
    expect small.run("--points {name}")
      == CommandResult { exit_code: 2, stderr: "hilldiff: --points would overwrite an input\n" }
    expect read_file(name.trim_prefix("./")) == contents
    expect small.run("--points nowhere/out").exit_code == 3
  })
}

test "--points never overwrites the duty" with scenarios {
  with_tool(() => {
    expect Inputs { ..small, duty: three_loads }.run("--points ./duty.csv")
      == CommandResult { exit_code: 2, stderr: "hilldiff: --points would overwrite an input\n" }
    expect read_file("duty.csv") == three_loads
  })
}

test "whatever fails, --points is written whole or not at all" with scenarios {
  with_tool(() => check_all_or_nothing("{small.write()} --points out"))
}
