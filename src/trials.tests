// What the trials share. A trial runs a made-up turbine, whose truth is known, with many seeds of
// noise, and counts how often the analysis is wrong.
import random { Rng }
import ./analysis { Analysis }
import ./duty_comparison { Contrast }

// With fewer, chance alone would take a true rate of 3% over the limit of 5%.
pub const seed_count = 200

pub fn run<T: Owned>(trial: fn(edit Rng) -> T, seeds: Size = seed_count) -> List<T> {
  List.filled_by(seeds, seed => {
    var rng = random.new(seed)
    trial(edit rng)
  })
}

// An uncertainty at 95% may be wrong one time in twenty.
pub fn expect_within_5_percent(mistakes: Int, of: Int) { expect 20 * mistakes <= of }

pub fn expect_seldom<T>(results: [T], is_mistake: fn(T) -> Bool) {
  expect_within_5_percent(results.count(is_mistake), of: results.size)
}

pub fn count_compared(results: [Analysis]) -> Int {
  results.sum(result => result.findings.size - result.tally.not_comparable)
}

// A rate among the compared points is met by comparing nothing, so each trial also says how many
// points a run has to compare, on average.
pub fn expect_compared(results: [Analysis], compared_per_run: Int) {
  expect count_compared(results) >= compared_per_run * results.size
}

// The turbine is unchanged, and false verdicts, regions and offsets are each within 5%.
pub fn expect_no_change(results: [Analysis], compared_per_run: Int) {
  expect_few_false_verdicts(results, compared_per_run)
  expect_few_false_regions(results)
  expect_seldom(results, result => result.offset?.verdict() is some(:better | :worse))
}

pub fn expect_few_false_verdicts(results: [Analysis], compared_per_run: Int) {
  expect_compared(results, compared_per_run)
  wrong = results.sum(result => result.tally.better + result.tally.worse)
  expect_within_5_percent(wrong, of: count_compared(results))
}

pub fn expect_few_false_regions(results: [Analysis]) {
  expect_seldom(results, result => not result.regions.is_empty())
}

// These are an unchanged turbine's duty points, or its weighted averages.
pub fn expect_few_false_contrasts(contrasts: [Contrast]) {
  expect_seldom(contrasts, found => found.verdict() != :indistinguishable)
}

// The turbine has gained everywhere, and the compared points that aren't better are within 5%.
pub fn expect_gain(results: [Analysis], compared_per_run: Int) {
  expect_compared(results, compared_per_run)
  compared = count_compared(results)
  expect_within_5_percent(compared - results.sum(result => result.tally.better), of: compared)
}

// The runs that have no offset, or one that's further from the truth than its ±, are within 5%.
pub fn expect_offset(results: [Analysis], truth: F64) {
  expect_seldom(results, result => {
    found = result.offset else return true
    not found.difference.is_near(truth, found.change().uncertainty)
  })
}
