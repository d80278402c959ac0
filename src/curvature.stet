// How the efficiency hill curves around a point. Flat triangles lie under a rounded hill, so
// without this an unchanged turbine would look better wherever it's tested between old points.

// An efficiency, at a distance in speed and flow from the point in question.
pub data Sample { x: F64, y: F64, efficiency: F64 }

// The coefficients of x², xy and y² in a quadratic surface.
pub data Curvature { xx: F64, xy: F64, yy: F64 }

const term_count = 6

// A term is undetermined if the terms before it explain all but this fraction of it.
const least_independence = 1e-9

// How far the surface is above its tangent plane, at this distance from where they touch.
pub fn Curvature.rise(self, x: F64, y: F64) -> F64 { @xx * x * x + @xy * x * y + @yy * y * y }

// Fits a quadratic by least squares. Returns none if the samples don't determine one, as when there
// are fewer than six, or they lie on two lines.
pub fn fit(samples: [Sample]) -> Curvature? {
  if samples.size < term_count { return none }

  // These are the normal equations, each with its right side last.
  var equations = [[0.0; term_count + 1]; term_count]
  for sample in samples {
    (x, y) = (sample.x, sample.y)
    terms = [1.0, x, y, x * x, x * y, y * y, sample.efficiency]
    for row in 0..term_count {
      for column in 0..=term_count { equations[row][column] += terms[row] * terms[column] }
    }
  }

  // The equations are symmetric and positive, so elimination needs no exchange of rows.
  original = equations
  for pivot in 0..term_count {
    if equations[pivot][pivot] <= least_independence * original[pivot][pivot] { return none }
    for row in 0..term_count {
      if row == pivot { continue }
      factor = equations[row][pivot] / equations[pivot][pivot]
      for column in pivot..=term_count {
        equations[row][column] -= factor * equations[pivot][column]
      }
    }
  }

  Curvature {
    xx: equations[3][term_count] / equations[3][3],
    xy: equations[4][term_count] / equations[4][4],
    yy: equations[5][term_count] / equations[5][5],
  }
}
