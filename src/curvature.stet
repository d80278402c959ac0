// How the efficiency hill curves around a point. Flat triangles lie under a rounded hill, so
// without this an unchanged turbine would look better wherever it's tested between old points.

// An efficiency, at a distance in speed and flow from the point in question.
pub data Sample { x: F64, y: F64, efficiency: F64 }

// The coefficients of x², xy and y² in a quadratic surface.
pub data Curvature { xx: F64, xy: F64, yy: F64 }

// A surface that was fitted to samples. Any term that they don't determine is 0.
pub data Quadratic { level: F64, x: F64, y: F64, curvature: Curvature, is_determined: Bool }

const term_count = 6

// A term with less independence than this only has it from rounding errors.
const rounding_independence = 1e-9

// Three even sweeps have a spread of about 0.3. Two have this much if they wobble by about 2% of
// the distance between them.
const least_spread = 0.004

// How far the surface is above its tangent plane, at this distance from where they touch.
pub fn Curvature.rise(self, x: F64, y: F64) -> F64 { @xx * x * x + @xy * x * y + @yy * y * y }

pub fn Quadratic.at(self, x: F64, y: F64) -> F64 {
  @level + @x * x + @y * y + @curvature.rise(x, y)
}

// How far the sample is above the surface.
pub fn Quadratic.miss(self, sample: Sample) -> F64 { sample.efficiency - @at(sample.x, sample.y) }

// Returns none if the samples don't determine a quadratic, as when there are fewer than six, or
// they lie close to two lines.
pub fn fit(samples: [Sample]) -> Curvature? {
  found = fit_quadratic(samples)
  if found.is_determined { found.curvature } else { none }
}

// Fits by least squares. A term is undetermined if the terms before it explain all but the fraction
// `least_independence` of it.
pub fn fit_quadratic(
  samples: [Sample],
  least_independence: F64 = rounding_independence,
) -> Quadratic {
  // These are the normal equations, each with its right side last.
  var equations = [[0.0; term_count + 1]; term_count]
  for sample in samples {
    (x, y) = (sample.x, sample.y)
    terms = [1.0, x, y, x * x, x * y, y * y, sample.efficiency]
    for row in 0..term_count {
      for column in 0..=term_count { equations[row][column] += terms[row] * terms[column] }
    }
  }

  // The equations are symmetric and positive, so elimination needs no exchange of rows.
  original = equations
  var determined = List<Size>()
  for pivot in 0..term_count {
    if equations[pivot][pivot] <= least_independence * original[pivot][pivot] { continue }
    determined.push(pivot)
    for row in 0..term_count {
      if row == pivot { continue }
      factor = equations[row][pivot] / equations[pivot][pivot]
      for column in pivot..=term_count {
        equations[row][column] -= factor * equations[pivot][column]
      }
    }
  }

  var solution = [0.0; term_count]
  for term in determined {
    solution[term] = equations[term][term_count] / equations[term][term]
  }

  Quadratic {
    level: solution[0],
    x: solution[1],
    y: solution[2],
    curvature: Curvature { xx: solution[3], xy: solution[4], yy: solution[5] },
    is_determined: samples.size >= term_count
      and determined.size == term_count
      and spread(equations) >= least_spread,
  }
}

// How far the samples are from all lying on two lines, or any other conic, where it's 0. This is
// the determinant of the eliminated equations, scaled so that turning or stretching doesn't change
// it.
fn spread(equations: [[F64; term_count + 1]; term_count]) -> F64 {
  linear = equations[1][1] * equations[2][2] / equations[0][0]
  equations[3][3] * equations[4][4] * equations[5][5] / linear.powi(3)
}
