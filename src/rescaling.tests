const plain = "speed = n\nflow = q\nefficiency = eta\nuncertainty = 0.1\n"

test "the IEC 60193 factors of one reading" {
  file = parse("""
    # A Francis model
    g = 9.82  # in Trondheim
    D = 0.349

    speed = n / 60 * D / sqrt(g * H)
    flow = Q / (D^2 * sqrt(g * H))
    efficiency = 100 * T * 2 * pi * n / 60 / (999.8 * g * Q * H)
    uncertainty = 0.001 * efficiency
    """)
  expect file.before.columns() == ["n", "H", "Q", "T"]

  found = file.before.apply(Map.of_pairs([("n", 333.0), ("H", 12.0), ("Q", 0.2), ("T", 625.0)]), 2)
  expect found.speed.is_near(0.178432, 1e-6) and found.flow.is_near(0.151263, 1e-6)
  expect found.efficiency.is_near(92.4947, 1e-4) and found.uncertainty.is_near(0.0925, 1e-4)
  expect found.calibration == 0.0
}

test "a line can be for one campaign" {
  file = parse(plain + "before.calibration = 0.2\nafter.calibration = c\n")
  expect file.before.columns() == ["n", "q", "eta"]
  expect file.after.columns() == ["n", "q", "eta", "c"]

  row: Map<Text, F64> = Map.of_pairs([("n", 1.0), ("q", 2.0), ("eta", 90.0), ("c", 0.3)])
  expect file.before.apply(row, 2).calibration == 0.2
  expect file.after.apply(row, 2).calibration == 0.3
}

test "a formula can read the column that has its own name" {
  file = parse(plain.replace("eta", "100 * efficiency"))
  row: Map<Text, F64> = Map.of_pairs([("n", 1.0), ("q", 2.0), ("efficiency", 0.5)])
  expect file.after.apply(row, 2).efficiency == 50.0
}

test "mistakes in the file say where they are" {
  expect parse(plain + "flow = 1") fails Problem { line: 5, message: "flow is defined twice" }
  expect parse(plain + "after.flow = 1") fails Problem { line: 5, message: "flow is defined twice" }
  expect parse(plain + "calibraton = 1") fails Problem {
    line: 5,
    message: "no later formula uses calibraton",
  }

  expect parse("\nD = 0,349") fails Problem { line: 2, .. }
  expect parse("D = " + "(".repeat(1000)) fails Problem { line: 1, .. }
  expect parse(plain.replace("flow", "before.flow")) fails Problem {
    line: none,
    message: "there's no formula for flow in the after campaign",
  }
}

test "a row without a finite result is refused" {
  file = parse(plain.replace("= q", "= 1 / q"))
  expect file.before.apply(Map.of_pairs([("n", 1.0), ("q", 0.0), ("eta", 90.0)]), 7) fails Problem {
    line: 7,
    message: "the formula for flow has no finite value",
  }
}

test "a name is accepted just if its value has an effect" {
  prefixes: List<Text> = ["", "before.", "after."]
  (defined_for, used_for, is_above) = (each(prefixes), each(prefixes), each(true, false))
  texts = [1, 2].map(value => {
    (definition, usage) = ("{defined_for}k = {value}\n", "{used_for}calibration = k\n")
    plain + if is_above { definition + usage } else { usage + definition }
  })

  share_a_campaign = defined_for == used_for or defined_for == "" or used_for == ""
  if not (is_above and share_a_campaign) {
    expect parse(texts[0]) fails Problem { message: "no later formula uses k", .. }
    return
  }

  row: Map<Text, F64> = Map.of_pairs([("n", 1.0), ("q", 2.0), ("eta", 90.0), ("k", 9.0)])
  results = texts.map(text => {
    file = parse(text)
    (file.before.apply(row, 2), file.after.apply(row, 2))
  })

  expect results[0] != results[1]
}
