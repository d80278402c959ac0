fn judged(difference: F64) -> Verdict { judge(Change { difference, uncertainty: 0.3 }) }

test "only a difference beyond the uncertainty is a change" {
  expect judged(0.302) == :better and judged(-0.302) == :worse
  expect judged(each(0.0, 0.3, -0.3, 0.3004, 90.4 - 90.1, F64.nan())) == :indistinguishable
  expect judge(none) == :not_comparable
}

test "verdicts are counted" {
  expect tally([:worse, :better, :worse, :not_comparable])
    == Tally { better: 1, worse: 2, not_comparable: 1 }
}

test "uncertainties combine by their squares" { expect combine([3.0, 4.0, 12.0]) == 13.0 }

test "a part that's too small to square still counts" { expect combine([1e-200, 0.0]) == 1e-200 }
