fn value_of(text: Str) -> F64? {
  var input = scan.new(text)
  formula = parse(edit input)
  input.expect_end()
  formula.evaluate(Map.of_pairs([("x", 3.0), ("Q [l/s]", 200.0), ("høyde_2", 16.0)]))
}

test "operators bind as they do on paper" {
  expect value_of("1 + 2 * x") == 7.0
  expect value_of("(1 + 2) * x") == 9.0
  expect value_of("10 - x - 2") == 5.0
  expect value_of("12 / x / 2") == 2.0
  expect value_of("-x^2") == -9.0
  expect value_of("2^x^2") == 512.0
  expect value_of("2^-1 * 4") == 2.0
}

test "numbers, names and functions" {
  expect value_of("1.5e2 + .5 + 25E-2") == 150.75
  expect value_of(`"Q [l/s]" / sqrt(høyde_2)`) == 50.0
  expect value_of("min(x, 2) + 10 * max(x, 2) + abs(-100)") == 132.0
  expect value_of("log10(100) + ln(1) + exp(0)") == 3.0
}

test "a step without a finite value spoils the whole formula" {
  expect value_of(each("1 / 0", "sqrt(-x)", "1 / (1 / 0)", "min(1, ln(0))", "10^400")) is none
}

test "mistakes are refused" {
  text = each("", "1 +", "(1", "2 x", "1,5", "1e", "sin(1)", "min(1)", "sqrt(1, 2)", `"x`, "1e999")
  expect value_of(text) fails scan.ParseError { .. }
}

test "a long formula is fine, and an absurdly deep one is refused" {
  expect value_of("1" + "+1".repeat(50_000)) == 50_001.0
  expect value_of("(".repeat(50_000)) fails TooDeep {}
}

table Token | text: Str {
  x         | "x"
  two       | " 2 "
  plus      | "+"
  minus     | "-"
  divide    | "/"
  power     | "^"
  open      | "("
  close     | ")"
  root      | " sqrt("
  least     | " min("
  comma     | ","
}

test "whatever parses can be evaluated" (tokens: List<Token>) {
  var input = scan.new(tokens.map(token => token.text).join(" "))
  formula = parse(edit input) catch _ { return }
  if formula.evaluate(Map.of_pairs([("x", 3.0)])) is some(value) { expect value.is_finite() }
}
