// The formula file, which turns a row of raw readings into the quantities that are compared.
import math
import scan
import ./formula { Formula }
import ./problem { Problem }

pub type Side = before | after

// The formulas for each campaign.
pub data FormulaFile { before: Rescaling, after: Rescaling }

pub type Rescaling { definitions: List<Definition> }

data Definition { line: Int, only_for: Side?, name: Text, formula: Formula }

// The efficiency is in percent. Its two uncertainties are in percentage points, at 95%:
// `uncertainty` varies from one reading to the next, and `calibration` is shared by a campaign.
pub data Quantities { speed: F64, flow: F64, efficiency: F64, uncertainty: F64, calibration: F64 }

const required_results: List<Text> = ["speed", "flow", "efficiency", "uncertainty"]

pub fn parse(text: Str) -> FormulaFile {
  var definitions = List<Definition>()
  for index, line in text.lines() {
    var input = scan.new(line, scan.Comments { line: "#" })
    if input.skip_to_token() is none { continue }

    definition = parse_definition(edit input, index + 1) catch e {
      fail Problem.at(index + 1, match e {
        scan.ParseError(error) => "{error.message}, at column {error.column}"
        TooDeep(_) => "the formula is nested too deeply"
      })
    }

    definitions.push(definition)
  }

  FormulaFile { before: select(definitions, :before), after: select(definitions, :after) }
}

fn parse_definition(edit input: scan.Scanner, line: Int) -> Definition {
  var name = formula.parse_name(edit input), only_for: Side? = none
  if Side.from_name(name) is some(side) and input.eat(".") {
    only_for = side
    name = formula.parse_name(edit input)
  }

  if name.is_empty() { fail input.error("expected a line such as D = 0.349") }
  input.expect_token("=")
  right_side = formula.parse(edit input)
  input.expect_end()
  Definition { line, only_for, name, formula: right_side }
}

// Picks out one campaign's definitions, and checks that each of them takes effect. A misspelled
// `calibration` would otherwise go unnoticed, and leave the uncertainty too small.
fn select(all: [Definition], side: Side) -> Rescaling {
  definitions = all.filter(definition => definition.only_for is none or definition.only_for == side)
  var defined = Set<Text>()
  for definition in definitions {
    name = definition.name
    if defined.has(name) { fail Problem.at(definition.line, "{name} is defined twice") }
    defined.add(name)

    // A name for both campaigns only needs a use in one of them.
    users = if definition.only_for is none { all } else { definitions[..] }
    is_used = required_results.has(name)
      or name == "calibration"
      or users.any(later => later.line > definition.line and later.formula.names().has(name))
    if not is_used {
      fail Problem.at(definition.line, "no later formula uses {name}")
    }
  }

  if required_results.first_where(name => not defined.has(name)) is some(name) {
    fail Problem { message: "there's no formula for {name} in the {side.name} campaign" }
  }

  Rescaling { definitions }
}

// The columns that the formulas read.
pub fn Rescaling.columns(self) -> List<Text> { @undefined_names().filter(name => name != "pi") }

pub fn Rescaling.uses_constant_pi(self) -> Bool { @undefined_names().has("pi") }

// Every name that a formula reads, and no earlier line defines.
fn Rescaling.undefined_names(self) -> List<Text> {
  var known = Set<Text>(), undefined = List<Text>()
  for definition in @definitions {
    for name in definition.formula.names() {
      if not known.has(name) { undefined.push_unique(name) }
    }

    known.add(definition.name)
  }

  undefined
}

// Rescales the row at `line` of a campaign. `values` must have each of `columns()`.
pub fn Rescaling.apply(self, take values: Map<Text, F64>, line: Int) -> Quantities {
  values["pi"] = math.pi
  for definition in @definitions {
    value = definition.formula.evaluate(values)
      else fail Problem.at(line, "the formula for {definition.name} has no finite value")
    values[definition.name] = value
  }

  Quantities {
    speed: required(values, "speed"),
    flow: required(values, "flow"),
    efficiency: required(values, "efficiency"),
    uncertainty: required(values, "uncertainty"),
    calibration: values.get("calibration") else 0.0,
  }
}

fn required(values: Map<Text, F64>, name: Str) -> F64 {
  values.get(name) else panic("`select` checked that it has a formula")
}
