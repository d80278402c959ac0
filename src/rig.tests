// A made-up turbine for the tests, whose true efficiency is known everywhere.
import ./analysis { Analysis }
import ./campaign { Campaign, Reading }
import ./drift

pub fn hill(speed: F64, flow: F64) -> F64 {
  (x, y) = (speed - 0.5, flow - 0.6)
  93.0 - 30.0 * x * x - 25.0 * y * y + 10.0 * x * y
}

pub fn reading(speed: F64, flow: F64, efficiency: F64) -> Reading {
  Reading { line: 0, speed, flow, efficiency, uncertainty: 0.1 }
}

// `size` by `size` readings, evenly spread from `margin` to 1 - `margin` in speed and in flow.
pub fn grid(size: Int, margin: F64, efficiency: fn(F64, F64) -> F64) -> List<Reading> {
  spacing = (1.0 - 2.0 * margin) / F64(size - 1)
  List.filled_by(size * size, i => {
    (speed, flow) = (margin + F64(i % size) * spacing, margin + F64(i / size) * spacing)
    Reading { ..reading(speed, flow, efficiency(speed, flow)), line: i + 2, time: F64(i) }
  })
}

pub fn analyzed(before: List<Reading>, after: List<Reading>, calibration: F64 = 0.0) -> Analysis {
  analysis.analyze(
    drift.correct(Campaign { readings: before, calibration }),
    drift.correct(Campaign { readings: after, calibration }),
  )
}
