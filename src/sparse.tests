// First campaigns of only two sweeps, which can't show all of the hill's curvature.
import random { Rng }
import ./analysis { Analysis }
import ./campaign { Campaign }
import ./drift { Corrected }
import ./rig { hill, reading }

const seed_count = 100

// How far the rig misses each place by, as a fraction of the hill's width.
const wobbles: List<F64> = [0.0, 0.0005, 0.002]

type Plan = two_speeds | two_openings | leaning | corner | cross | close

// The place that's the fraction `along` from the start of sweep 0 or 1.
fn Plan.place(self, sweep: F64, along: F64) -> (F64, F64) {
  match self {
    :two_speeds => (sweep, along)
    :two_openings => (along, 0.3 + 0.7 * sweep - 0.15 * along * (1.0 + sweep))
    :leaning => (0.9 * sweep + 0.1 * along, along)
    :corner => (sweep * along, (1.0 - sweep) * along)
    :cross => if sweep == 0.0 { (along, 0.5) } else { (0.5, along) }
    :close => (0.45 + 0.05 * sweep, along)
  }
}

// The hill is about as wide and as steep as the example's.
fn noisy(places: [(F64, F64)], gain: F64, wobble: F64, edit rng: Rng) -> Corrected {
  readings = places.map(place => {
    (x, y) = (place.0 + wobble * rng.normal(), place.1 + wobble * rng.normal())
    reading(0.145 + 0.07 * x, 0.1 + 0.1 * y, 62.0 + hill(x, y) / 3.0 + gain + 0.05 * rng.normal())
  })

  drift.correct(Campaign { readings })
}

// Each later point is up to the fraction `reach` of the way from one sweep to the other.
fn Plan.trials(self, wobble: F64, reach: F64, gain: F64) -> List<Analysis> {
  earlier = List.filled_by(22, i => @place(F64(i % 2), F64(i / 2) / 10.0))
  List.filled_by(seed_count, seed => {
    var rng = random.new(seed)
    later = List.filled_by(40, i => {
      (start, end) = (@place(F64(i % 2), rng.float()), @place(F64(1 - i % 2), rng.float()))
      share = reach * rng.float()
      (start.0 + share * (end.0 - start.0), start.1 + share * (end.1 - start.1))
    })

    analysis.analyze(noisy(earlier, 0.0, wobble, edit rng), noisy(later, gain, wobble, edit rng))
  })
}

fn count_compared(results: [Analysis]) -> Int {
  results.sum(result => result.findings.size - result.tally.not_comparable)
}

test "the hill between two sweeps is seldom taken for a change" {
  results = each(Plan.all).trials(each(wobbles), reach: 1.0, gain: 0.0)
  wrong = results.sum(result => result.tally.better + result.tally.worse)
  expect count_compared(results) > 30 * seed_count and 20 * wrong <= count_compared(results)
  expect 20 * results.count(result => not result.regions.is_empty()) <= seed_count
  expect 20 * results.count(result => result.offset?.verdict() is some(:better | :worse))
    <= seed_count
}

test "a gain is still found on two sweeps, and between them if they're close" {
  plan = each(Plan.all)
  results = plan.trials(each(wobbles), reach: if plan == :close { 1.0 } else { 0.0 }, gain: 1.5)
  missed = count_compared(results) - results.sum(result => result.tally.better)
  expect count_compared(results) > 10 * seed_count and 20 * missed <= count_compared(results)
}
