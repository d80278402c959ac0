import math { pi }
import random

fn sampled(columns: Int, rows: Int, spacing: F64) -> List<Sample> {
  List.filled_by(columns * rows, i => {
    (x, y) = (F64(i % columns) * spacing, F64(i / columns) * spacing)
    Sample { x, y, efficiency: 90.0 + 3.0 * x - y - 40.0 * x * x + 7.0 * x * y - 25.0 * y * y }
  })
}

test "a quadratic's own curvature is found, at any spacing" {
  found = fit(sampled(3, 4, each(0.005, 0.3))) else panic("the samples determine it")
  expect found.xx.is_near(-40.0, 1e-5)
    and found.xy.is_near(7.0, 1e-5)
    and found.yy.is_near(-25.0, 1e-5)
  expect found.rise(1.0, 2.0).is_near(-126.0, 1e-4)
}

test "too few samples, or samples on two lines, give none" {
  expect fit(each(sampled(2, 2, 0.1), sampled(9, 1, 0.1), sampled(9, 2, 0.1), sampled(2, 9, 0.1)))
    is none
}

test "a fit passes through a quadratic's samples, even if they don't determine it" {
  samples = sampled(each(1, 2, 5), each(1, 2, 5), 0.1)
  found = fit_quadratic(samples, rounding_independence)
  expect samples.all(sample => found.at(sample.x, sample.y).is_near(sample.efficiency, 1e-6))
}

test "three sweeps show a curvature and two don't, however they're turned, stretched or shaken" (
  turn: u8,
  stretch: u8,
  seed: Int,
) {
  var rng = random.new(seed)
  (sweeps, wobble) = (each(2, 3), each(0.0, 1e-6, 0.01))
  (sine, cosine) = ((F64(turn) / 80.0).sin(), (F64(turn) / 80.0).cos())
  samples = sampled(sweeps, 5, 0.1).map(sample => {
    (x, y) = (sample.x + 0.1 * wobble * rng.float(), sample.y * (0.1 + F64(stretch) / 50.0))
    Sample { ..sample, x: cosine * x - sine * y, y: sine * x + cosine * y }
  })

  expect (fit(samples) is not none) == (sweeps == 3)
}

test "two zigzag sweeps only determine a curvature if they're further from straight than the wobble" {
  (wobble, is_determined) = each((0.004, true), (0.006, false))
  samples = sampled(2, 12, 0.1).map(sample => {
    Sample { ..sample, x: sample.x + 0.005 * (10.0 * pi * sample.y).cos() }
  })

  expect fit_quadratic(samples).is_determined_despite(samples, (wobble, 0.0)) == is_determined
  turned = samples.map(sample => Sample { ..sample, x: sample.y, y: sample.x })
  expect fit_quadratic(turned).is_determined_despite(turned, (0.0, wobble)) == is_determined
}
