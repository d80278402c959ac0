// How the efficiency hill curves around a point. Flat triangles lie under a rounded hill, so
// without this an unchanged turbine would look better wherever it's tested between old points.

// An efficiency, at a distance in speed and flow from the point in question.
pub data Sample { x: F64, y: F64, efficiency: F64 }

// The coefficients of x², xy and y² in a quadratic surface.
pub data Curvature { xx: F64, xy: F64, yy: F64 }

// A surface that was fitted to samples. Any term that they don't determine is 0.
pub data Quadratic { level: F64, x: F64, y: F64, curvature: Curvature, spread: F64 }

const term_count = 6

// A term with less independence than this only has it from rounding errors.
const rounding_independence = 1e-9

// Three even sweeps have a spread of about 0.3. Two have this much if they wobble by about 2% of
// the distance between them.
const least_spread = 0.004

// It takes a wobble of about a tenth of that distance to give two sweeps this much.
const clear_spread = 0.15

// How far the surface is above its tangent plane, at this distance from where they touch.
pub fn Curvature.rise(self, x: F64, y: F64) -> F64 { @xx * x * x + @xy * x * y + @yy * y * y }

pub fn Quadratic.at(self, x: F64, y: F64) -> F64 {
  @level + @x * x + @y * y + @curvature.rise(x, y)
}

// How far the sample is above the surface.
pub fn Quadratic.miss(self, sample: Sample) -> F64 { sample.efficiency - @at(sample.x, sample.y) }

// Returns none if the samples don't determine a quadratic, as when there are fewer than six, or
// they lie close to two lines.
pub fn fit(samples: [Sample]) -> Curvature? {
  found = fit_quadratic(samples)
  if found.spread >= least_spread { found.curvature } else { none }
}

// Whether the samples that it was fitted to determine it, even if each x and y could be off two
// sweeps by its `wobble`. Three even sweeps do, however close they are.
pub fn Quadratic.is_determined_despite(self, samples: [Sample], wobble: (F64, F64)) -> Bool {
  @spread >= clear_spread or (@spread >= least_spread and are_off_every_conic(samples, wobble))
}

// A conic, such as a pair of lines, is where some quadratic is zero. A sample's distance from it is
// about that quadratic's value over its slope. So they're further than `wobble` from every conic,
// in root mean square, if the squared values less the squared slopes are a positive definite form.
fn are_off_every_conic(samples: [Sample], wobble: (F64, F64)) -> Bool {
  var form = [[0.0; term_count]; term_count]
  for sample in samples {
    (x, y) = (sample.x, sample.y)
    values = [1.0, x, y, x * x, x * y, y * y]
    x_slopes = [0.0, 1.0, 0.0, 2.0 * x, y, 0.0]
    y_slopes = [0.0, 0.0, 1.0, 0.0, x, 2.0 * y]
    for row in 0..term_count {
      for column in 0..term_count {
        form[row][column] += values[row] * values[column]
          - wobble.0 * wobble.0 * x_slopes[row] * x_slopes[column]
          - wobble.1 * wobble.1 * y_slopes[row] * y_slopes[column]
      }
    }
  }

  for pivot in 0..term_count {
    if form[pivot][pivot] <= 0.0 { return false }
    for row in pivot + 1..term_count {
      factor = form[row][pivot] / form[pivot][pivot]
      for column in pivot..term_count { form[row][column] -= factor * form[pivot][column] }
    }
  }

  true
}

// Fits by least squares. A term is undetermined if the terms before it explain all but the fraction
// `least_independence` of it.
pub fn fit_quadratic(
  samples: [Sample],
  least_independence: F64 = rounding_independence,
) -> Quadratic {
  // These are the normal equations, each with its right side last.
  var equations = [[0.0; term_count + 1]; term_count]
  for sample in samples {
    (x, y) = (sample.x, sample.y)
    terms = [1.0, x, y, x * x, x * y, y * y, sample.efficiency]
    for row in 0..term_count {
      for column in 0..=term_count { equations[row][column] += terms[row] * terms[column] }
    }
  }

  // The equations are symmetric and positive, so elimination needs no exchange of rows.
  original = equations
  var determined = List<Size>()
  for pivot in 0..term_count {
    if equations[pivot][pivot] <= least_independence * original[pivot][pivot] { continue }
    determined.push(pivot)
    for row in 0..term_count {
      if row == pivot { continue }
      factor = equations[row][pivot] / equations[pivot][pivot]
      for column in pivot..=term_count {
        equations[row][column] -= factor * equations[pivot][column]
      }
    }
  }

  var solution = [0.0; term_count]
  for term in determined {
    solution[term] = equations[term][term_count] / equations[term][term]
  }

  has_every_term = samples.size >= term_count and determined.size == term_count
  Quadratic {
    level: solution[0],
    x: solution[1],
    y: solution[2],
    curvature: Curvature { xx: solution[3], xy: solution[4], yy: solution[5] },
    spread: if has_every_term { spread(equations) } else { 0.0 },
  }
}

// How far the samples are from all lying on two lines, or any other conic, where it's 0. This is
// the determinant of the eliminated equations, scaled so that turning or stretching doesn't change
// it.
fn spread(equations: [[F64; term_count + 1]; term_count]) -> F64 {
  linear = equations[1][1] * equations[2][2] / equations[0][0]
  equations[3][3] * equations[4][4] * equations[5][5] / linear.powi(3)
}
