// How numbers are written in the output.
import ./verdict { Change }

// An efficiency, or its uncertainty.
pub fn percent(value: F64) -> Text { value.round_to(3).to_fixed(3) }

pub fn signed(difference: F64) -> Text {
  if difference.round_to(3) > 0.0 { "+{percent(difference)}" } else { percent(difference) }
}

pub fn with_uncertainty(change: Change) -> Text {
  "{signed(change.difference)} ± {percent(change.uncertainty)}"
}

// A speed or a flow, whose scale is up to the formulas, to five significant digits.
pub fn coordinate(value: F64) -> Text {
  if value == 0.0 { return "0" }
  magnitude = value.abs().log10().floor().to_int() else panic("the value is finite")
  if -10 <= magnitude <= 10 { value.to_fixed(max(4 - magnitude, 0)) } else { "{value}" }
}

expect signed(0.25) == "+0.250" and signed(-0.25) == "-0.250" and signed(-0.0001) == "0.000"
expect coordinate(0.178432) == "0.17843" and coordinate(-333.333) == "-333.33"

expect coordinate(123_456.7) == "123457"
  and coordinate(0.0) == "0"
  and coordinate(1e-300) == "1e-300"
