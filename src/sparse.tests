// First campaigns of only two sweeps, which can't show all of the hill's curvature.
import random { Rng }
import ./analysis { Analysis }
import ./campaign { Campaign }
import ./drift { Corrected }
import ./lab
import ./rig { hill, reading }
import ./trials

// How far the rig misses each place by, as a fraction of the hill's width.
const wobbles: List<F64> = [0.0, 0.0005, 0.002]

type SweepPair = two_speeds | two_openings | leaning | corner | cross | close

// The place that's the fraction `along` from the start of sweep 0 or 1.
fn SweepPair.place(self, sweep: F64, along: F64) -> (F64, F64) {
  match self {
    :two_speeds => (sweep, along)
    :two_openings => (along, 0.3 + 0.7 * sweep - 0.15 * along * (1.0 + sweep))
    :leaning => (0.9 * sweep + 0.1 * along, along)
    :corner => (sweep * along, (1.0 - sweep) * along)
    :cross => if sweep == 0.0 { (along, 0.5) } else { (0.5, along) }
    :close => (0.45 + 0.05 * sweep, along)
  }
}

// The hill is about as wide and as steep as the example's.
fn noisy(places: [(F64, F64)], gain: F64, wobble: F64, edit rng: Rng) -> Corrected {
  readings = places.map(place => {
    (x, y) = (place.0 + wobble * rng.normal(), place.1 + wobble * rng.normal())
    reading(0.145 + 0.07 * x, 0.1 + 0.1 * y, 62.0 + hill(x, y) / 3.0 + gain + 0.05 * rng.normal())
  })

  drift.correct(Campaign { readings })
}

// Each later point is up to the fraction `reach` of the way from one sweep to the other.
fn SweepPair.runs(self, wobble: F64, reach: F64, gain: F64) -> List<Analysis> {
  earlier = List.filled_by(22, i => @place(F64(i % 2), F64(i / 2) / 10.0))
  trials.run(seeds: 100, (edit rng) => {
    later = List.filled_by(40, i => {
      (start, end) = (@place(F64(i % 2), rng.float()), @place(F64(1 - i % 2), rng.float()))
      share = reach * rng.float()
      (start.0 + share * (end.0 - start.0), start.1 + share * (end.1 - start.1))
    })

    analysis.analyze(noisy(earlier, 0.0, wobble, edit rng), noisy(later, gain, wobble, edit rng))
  })
}

test "the hill between two sweeps is seldom taken for a change" {
  results = each(SweepPair.all).runs(each(wobbles), reach: 1.0, gain: 0.0)
  trials.expect_no_change(results, compared_per_run: 31)
}

test "a gain is still found on two sweeps, and between them if they're close" {
  pair = each(SweepPair.all)
  results = pair.runs(each(wobbles), reach: if pair == :close { 1.0 } else { 0.0 }, gain: 1.5)
  trials.expect_gain(results, compared_per_run: 11)
}

const inside: List<(F64, F64)> = lab.grid(lab.steps(85.0, 115.0, 6), lab.steps(170.0, 230.0, 6))

test "the hill inside a U of three sweeps is seldom taken for a change, however close its points are" {
  set_time_limit(120s)
  (speed_count, flow_count) = each((9, 9), (5, 5), (4, 21), (21, 4))
  places = each(lab.Opening.all)
    .sweeps(lab.steps(80.0, 120.0, speed_count), lab.steps(160.0, 240.0, flow_count))
  plan = lab.Plan { hill: lab.skewed_hill, places, wobble: each(0.0, 0.003) }
  trials.expect_no_change(plan.runs_as_first(inside), compared_per_run: 1)
  plan.expect_no_change_on_duty(inside)
}

test "nor is it if the U flares, bends, leans, has a short arm or has a point in a corner" {
  set_time_limit(120s)
  plain = lab.Opening.high_flow.sweeps(lab.speeds, lab.flows)
  places = each(
    plain.map(((n, q)) => (100.0 + (n - 100.0) * (q - 40.0) / 200.0, q)),
    plain.map(((n, q)) => (n + 0.002 * (q - 200.0).powi(2), q)),
    plain.map(((n, q)) => (n + 0.1 * (q - 200.0), q - 0.4 * (n - 100.0))),
    plain.filter(((n, q)) => n < 120.0 or q < 215.0),
    plain + [(86.0, 172.0)],
  )
  plan = lab.Plan { hill: lab.skewed_hill, places, wobble: each(0.0, 0.003) }
  trials.expect_no_change(plan.runs_as_first(inside), compared_per_run: 1)
  plan.expect_no_change_on_duty(inside)
}

test "three sweeps side by side show a gain and the curvature, though they're uneven or wobble" {
  set_time_limit(120s)
  speeds = each([90.0, 100.0, 110.0], [90.0, 95.0, 110.0], [97.0, 100.0, 103.0])
  plan = lab.Plan {
    hill: lab.round_hill,
    places: lab.grid(speeds, lab.flows),
    wobble: each(0.0, 0.003),
  }

  probes = lab.grid(lab.steps(speeds[0] + 1.0, speeds[2] - 1.0, 4), lab.steps(175.0, 225.0, 4))
  results = plan.runs_as_first(probes, gain: 0.5)

  // A point that isn't compared counts as missed too.
  chances = probes.size * results.size
  trials.expect_within_5_percent(chances - results.sum(result => result.tally.better), of: chances)
  expect not results.any(lab.is_called_sparse)
}

// A sweep of `count` points, from one speed and flow to another.
fn sweep(from: (F64, F64), to: (F64, F64), count: Int) -> List<(F64, F64)> {
  lab.steps(0.0, 1.0, count).map(t => (from.0 + t * (to.0 - from.0), from.1 + t * (to.1 - from.1)))
}

test "any two straight sweeps that miss their places by 0.3% are sparse, and seldom show a false change" {
  set_time_limit(120s)
  count = each(5, 9)
  places = each(
    sweep((95.0, 160.0), (95.0, 240.0), count) + sweep((105.0, 160.0), (105.0, 240.0), count),
    sweep((80.0, 194.0), (120.0, 194.0), count) + sweep((80.0, 206.0), (120.0, 206.0), count),
    sweep((80.0, 197.0), (105.0, 190.0), count) + sweep((95.0, 210.0), (120.0, 203.0), count),
    sweep((80.0, 203.0), (95.0, 190.0), count) + sweep((105.0, 210.0), (120.0, 197.0), count),
    sweep((100.0, 160.0), (100.0, 240.0), count) + sweep((80.0, 200.0), (120.0, 200.0), count),
    sweep((100.0, 180.0), (100.0, 220.0), count) + sweep((90.0, 200.0), (110.0, 200.0), count),
    sweep((90.0, 180.0), (110.0, 220.0), count) + sweep((90.0, 220.0), (110.0, 180.0), count),
    sweep((90.0, 180.0), (90.0, 240.0), count) + sweep((90.0, 180.0), (120.0, 180.0), count),
  )
  plan = lab.Plan { hill: lab.round_hill, places, wobble: 0.003 }
  probes = lab.grid(lab.steps(92.0, 108.0, 5), lab.steps(184.0, 216.0, 9))
  results = plan.runs_as_first(probes)
  trials.expect_no_change(results, compared_per_run: 1)
  expect results.all(lab.is_called_sparse)
  plan.expect_no_change_on_duty(probes)
}
