// When a difference in efficiency counts as a change, and how the verdicts are counted.

pub table Verdict   | words: Str {
  better            | "better"
  worse             | "worse"
  indistinguishable | "indistinguishable"
  not_comparable    | "not comparable"
}

// In percentage points. The uncertainty is at 95%.
pub data Change { difference: F64, uncertainty: F64 }

pub type Direction = above | below

// The last digit that's printed. A difference has to clear its uncertainty by this much, so that
// neither a rounding error nor two numbers that print the same can pass for a change.
pub const resolution = 0.001

// Returns none if the difference is within the uncertainty.
pub fn Change.direction(self) -> Direction? {
  claim if result == :above { @difference > @uncertainty }
  claim if result == :below { -@difference > @uncertainty }
  claim if @uncertainty >= 0.0 {
    (result == :above) == (@difference > @uncertainty + 0.001)
      and (result == :below) == (-@difference > @uncertainty + 0.001)
  }

  threshold = @uncertainty + resolution
  if @difference > threshold { :above } else if -@difference > threshold { :below } else { none }
}

// `change` is none for a point that couldn't be compared.
pub fn judge(change: Change?) -> Verdict {
  claim (result == :not_comparable) == (change is none)
  claim (result == :better) == (change is some(found) and found.direction() == :above)
  claim (result == :worse) == (change is some(found) and found.direction() == :below)

  found = change else return :not_comparable
  match found.direction() {
    some(:above) => :better
    some(:below) => :worse
    none => :indistinguishable
  }
}

pub data Tally {
  better: Int = 0,
  worse: Int = 0,
  indistinguishable: Int = 0,
  not_comparable: Int = 0,
}

pub fn tally(verdicts: [Verdict]) -> Tally {
  claim result.better + result.worse + result.indistinguishable + result.not_comparable
    == verdicts.size
  claim every verdict: Verdict {
    result.of(verdict) == verdicts.count(other => other == verdict)
  }

  var counts = Tally {}
  for verdict in verdicts {
    match verdict {
      :better => counts.better += 1
      :worse => counts.worse += 1
      :indistinguishable => counts.indistinguishable += 1
      :not_comparable => counts.not_comparable += 1
    }
  }

  counts
}

pub fn Tally.of(self, verdict: Verdict) -> Int {
  match verdict {
    :better => @better
    :worse => @worse
    :indistinguishable => @indistinguishable
    :not_comparable => @not_comparable
  }
}

// Combines independent uncertainties, as the root of the sum of their squares.
pub fn combine(parts: [F64]) -> F64 {
  claim allows_for(result, 0.0) and every part in parts { allows_for(result, part) }
  spec root = parts.sum(part => part * part).sqrt()
  claim allows_for(result, root) and (result.is_nan() or result == root or parts.has(result))

  // The square of a tiny part rounds to zero.
  var combined = parts.sum(part => part * part).sqrt()
  for part in parts { combined = max(combined, part) }
  combined
}

// A difference that's beyond the `whole` uncertainty is beyond `part` too. None is beyond a NaN.
pub spec fn allows_for(whole: F64, part: F64) -> Bool { whole.is_nan() or whole >= part }
