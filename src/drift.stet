// Estimates how the rig drifted during one campaign, from its repeated reference points, and
// corrects each reading back to the campaign's start. A repeat is one of several readings that
// have the same `reference` label.
import ./campaign { Campaign, Reading }
import ./plane { Range }
import ./problem { Problem }
import ./scale { Scale }
import ./verdict

// How far a repeat may be from the first reading of its reference point, as a fraction of the
// campaign's largest speed or flow.
const reference_tolerance = 0.02

// For a drift, some reference point's readings have to span this fraction of the campaign's time.
// It's a hair under a tenth, since rounding makes 0.3 - 0.2 less than 0.1.
const shortest_span = 0.1 - 1e-9

// A straight line through the reference readings, in percentage points.
pub data Drift {
  total: F64,        // from the campaign's first reading to its last
  uncertainty: F64,  // of the total
  scatter: F64,      // twice the standard deviation of the repeats about the line
  reading_count: Int,
}

// Repeats that are too close in time give no drift.
pub data Corrected { readings: List<Reading>, calibration: F64, drift: Drift?, has_repeats: Bool }

pub fn correct(measured: Campaign) -> Corrected {
  claim if succeeds { result.readings.size == measured.readings.size }
  claim if succeeds {
    every i in 0..measured.readings.size { result.readings[i].line == measured.readings[i].line }
  }

  // The correction moves no reading to another operating point, and makes none more certain.
  claim if succeeds {
    every i, reading in measured.readings { is_correction_of(result.readings[i], reading) }
  }

  claim if succeeds { identical(result.calibration, measured.calibration) }

  // Without a drift, no efficiency is corrected.
  claim if succeeds and result.drift is none {
    every i, reading in measured.readings {
      identical(result.readings[i].efficiency, reading.efficiency)
    }
  }

  timed = with_relative_times(measured.readings)
  scale = Scale.of(timed)
  references = repeated_references(timed, scale)
  drift = fit(references, timed, scale)
  scatter = scatter_about_means(references)
  Corrected {
    readings: timed.map(reading => if drift is some(line) {
      line.remove_from(reading)
    } else {
      Reading { ..reading, uncertainty: max(reading.uncertainty, scatter) }
    }),
    calibration: measured.calibration,
    drift,
    has_repeats: not references.is_empty(),
  }
}

pub spec fn is_correction_of(corrected: Reading, measured: Reading) -> Bool {
  corrected.id == measured.id
    and identical(corrected.speed, measured.speed)
    and identical(corrected.flow, measured.flow)
    and verdict.allows_for(corrected.uncertainty, measured.uncertainty)
}

// Repeats that scatter more than the stated uncertainty show that it was too small.
fn Drift.remove_from(self, reading: Reading) -> Reading {
  Reading {
    ..reading,
    efficiency: reading.efficiency - @total * reading.time,
    uncertainty: max(reading.uncertainty, @scatter),
    drift_uncertainty: @uncertainty * reading.time,
  }
}

// Makes the times run from 0 to 1. They're halved first, so that no difference can overflow.
fn with_relative_times(readings: [Reading]) -> List<Reading> {
  halves = readings.map(reading => reading.time / 2.0)
  start = halves.min() else return []
  length = (halves.max() else start) - start
  readings.map(reading => Reading {
    ..reading,
    time: if length > 0.0 { (reading.time / 2.0 - start) / length } else { 0.0 },
  })
}

fn could_repeat(first: Reading, reading: Reading, scale: Scale) -> Bool {
  scale.are_within(reference_tolerance, first, reading)
}

// Returns the readings of each reference point that was measured more than once.
fn repeated_references(readings: [Reading], scale: Scale) -> List<List<Reading>> {
  var by_label = Map<Text, List<Reading>>()
  for reading in readings {
    label = reading.reference else continue
    edit repeats = by_label.get_or_insert(label, [])
    if repeats.first() is some(first) and not could_repeat(first, reading, scale) {
      fail Problem.at(
        reading.line,
        "reference \"{label}\" has another speed or flow on line {first.line}",
      )
    }

    repeats.push(reading)
  }

  by_label.values().filter(repeats => repeats.size > 1)
}

// Fits one slope by least squares, while each reference point keeps its own level.
fn fit(references: [List<Reading>], all: [Reading], scale: Scale) -> Drift? {
  if not references.any(readings => time_span(readings) >= shortest_span) { return none }

  repeats = references.flat_map(readings => centered(readings))
  time_spread = repeats.sum(repeat => repeat.time * repeat.time)
  total = repeats.sum(repeat => repeat.time * repeat.efficiency) / time_spread
  squared_misses = repeats.sum(repeat => (repeat.efficiency - total * repeat.time).powi(2))
  scatter = twice_deviation(squared_misses, repeats.size - references.size - 1)
  squared_errors = repeats.sum(repeat => (repeat.time * max(repeat.uncertainty, scatter)).powi(2))
  wander = references.sum(readings => wander_error(readings, all, scale))
  Drift {
    total,
    uncertainty: verdict.combine([squared_errors.sqrt(), wander]) / time_spread,
    scatter,
    reading_count: repeats.size,
  }
}

fn time_span(readings: [Reading]) -> F64 {
  times = Range.of(readings.map(reading => reading.time))
  times.high - times.low
}

// Pools the scatter of each reference point's readings about their own mean.
fn scatter_about_means(references: [List<Reading>]) -> F64 {
  repeats = references.flat_map(readings => centered(readings))
  twice_deviation(repeats.sum(repeat => repeat.efficiency.powi(2)), repeats.size - references.size)
}

fn twice_deviation(squared_misses: F64, freedom: Int) -> F64 {
  if freedom > 0 { 2.0 * (squared_misses / F64(freedom)).sqrt() } else { 0.0 }
}

// Repeats that move up or down the hill as time passes look like drift. This is what that can add
// to their sum of time by efficiency.
fn wander_error(repeats: [Reading], all: [Reading], scale: Scale) -> F64 {
  var speed_trend = 0.0, flow_trend = 0.0
  for repeat in centered(repeats) {
    (speed, flow) = scale.step_between_readings(repeats[0], repeat)
    speed_trend += repeat.time * speed
    flow_trend += repeat.time * flow
  }

  // The slope to the next readings is only a guide to that at the reference, so it's doubled.
  2.0 * steepness_at(repeats[0], all, scale) * speed_trend.hypot(flow_trend)
}

// The steepest slope to the next reading that couldn't be a repeat, in any of eight directions.
// Just the nearest points could all be on one sweep.
fn steepness_at(center: Reading, all: [Reading], scale: Scale) -> F64 {
  var distances = [F64.infinity(); 8], slopes = [0.0; 8]
  for other in all {
    if could_repeat(center, other, scale) { continue }
    (x, y) = scale.step_between_readings(center, other)
    direction = 4 * Int(x > 0.0) + 2 * Int(y > 0.0) + Int(x.abs() > y.abs())
    distance = (x * x + y * y).sqrt()
    if distance < distances[direction] {
      distances[direction] = distance
      slopes[direction] = (other.efficiency - center.efficiency).abs() / distance
    }
  }

  slopes.max() else panic("there are eight")
}

// Subtracts the mean time and the mean efficiency.
fn centered(readings: [Reading]) -> List<Reading> {
  count = F64(readings.size)
  time = readings.sum(reading => reading.time) / count
  efficiency = readings.sum(reading => reading.efficiency) / count
  readings.map(reading => Reading {
    ..reading,
    time: reading.time - time,
    efficiency: reading.efficiency - efficiency,
  })
}
