// The linear algebra that fitting needs.
import vectors { Vec3 }

type Vector = Vec3<F64>

// The sum of the outer products of some vectors, which says how they spread in each direction.
pub type Scatter { rows: [Vector; 3] }

pub fn Scatter.around(center: Vector, vectors: [Vector]) -> Scatter {
  var rows = [Vector.zero(); 3]
  for vector in vectors {
    offset = vector - center
    for axis in 0..3 { rows[axis] += offset * offset.component(axis) }
  }

  Scatter { rows }
}

// Returns the direction of least spread, or none if the vectors are all on one line.
//
// That's the leading eigenvector of the adjugate matrix, which repeated squaring brings out.
pub fn Scatter.thinnest_direction(self) -> Vector? {
  [x, y, z] = @rows
  var rows = [y.cross(z), z.cross(x), x.cross(y)]
  for _ in 0..5 {
    trace = rows[0].x + rows[1].y + rows[2].z
    scaled = [rows[0] / trace, rows[1] / trace, rows[2] / trace]
    for axis, row in scaled {
      rows[axis] = scaled[0] * row.x + scaled[1] * row.y + scaled[2] * row.z
    }
  }

  (try rows.max_by(row => row.length_squared())).normalize()
}

pub fn mean(vectors: [Vector]) -> Vector {
  var sum = Vector.zero()
  for vector in vectors { sum += vector }
  sum / F64(vectors.size)
}

// The normal equations for n unknowns. Only the lower half of the matrix is kept.
pub data LeastSquares<n> { matrix: [[F64; n]; n] = [[0.0; n]; n], right: [F64; n] = [0.0; n] }

// Asks for the dot product of `row` and the solution to be near `value`.
pub fn LeastSquares.add(edit self, row: [F64; n], value: F64) {
  for i in 0..n {
    for j in 0..=i { @matrix[i][j] += row[i] * row[j] }
    @right[i] += row[i] * value
  }
}

// Solves by Gaussian elimination. An unknown that the rows don't determine is left at 0.
pub fn LeastSquares.solve(self) -> [F64; n] {
  var matrix = copy @matrix, right = copy @right, inverse_pivots = [0.0; n]
  for k in 0..n {
    if matrix[k][k] > 1e-13 * @matrix[k][k] { inverse_pivots[k] = 1.0 / matrix[k][k] }
    for i in k + 1..n {
      factor = matrix[i][k] * inverse_pivots[k]
      for j in k + 1..=i { matrix[i][j] -= factor * matrix[j][k] }
      right[i] -= factor * right[k]
    }
  }

  var solution = [0.0; n]
  for k in reverse 0..n {
    for i in k + 1..n { right[k] -= matrix[i][k] * solution[i] }
    solution[k] = right[k] * inverse_pivots[k]
  }

  solution
}
