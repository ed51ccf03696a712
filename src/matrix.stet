// Vectors and symmetric matrices of floats.

pub fn dot(a: [F64], b: [F64]) -> F64 {
  require a.size == b.size

  // Separate totals let the processor add several products at once.
  var totals = [0.0; 8], at = 0
  while at + 8 <= a.size {
    for lane in 0..8 { totals[lane] += a[at + lane] * b[at + lane] }
    at += 8
  }

  for rest in at..a.size { totals[0] += a[rest] * b[rest] }
  totals.sum()
}

pub fn length(vector: [F64]) -> F64 { dot(vector, vector).sqrt() }

pub fn add_multiple(edit total: [F64], factor: F64, vector: [F64]) {
  require total.size == vector.size

  for at in 0..total.size { total[at] += factor * vector[at] }
}

// The unknown vector's dot product with `left` is `right`.
pub data Equation { left: List<F64>, right: F64 }

pub data Orthonormal {
  equations: List<Equation> = [],
  independent: List<Size> = [],  // the positions of the equations that were kept
  mismatch: F64 = 0.0,           // how far the others are from following from them
}

// Gram-Schmidt. An equation is dropped if no more than `tolerance` of its length is left.
pub fn orthonormal(take equations: List<Equation>, tolerance: F64) -> Orthonormal {
  var found = Orthonormal {}
  for row, edit equation in equations {
    original = length(equation.left)

    // The second pass removes the rounding errors of the first.
    for _ in 0..2 {
      for earlier in found.equations {
        overlap = dot(equation.left, earlier.left)
        add_multiple(edit equation.left, -overlap, earlier.left)
        equation.right -= overlap * earlier.right
      }
    }

    remaining = length(equation.left)
    if remaining > tolerance * original {
      found.equations.push(Equation {
        left: equation.left.map(x => x / remaining),
        right: equation.right / remaining,
      })

      found.independent.push(row)
    } else {
      found.mismatch = max(found.mismatch, equation.right.abs())
    }
  }

  found
}

// A square matrix, by rows.
pub type Matrix = List<List<F64>>

pub fn zero(size: Size) -> Matrix { List.filled(size, List.filled(size, 0.0)) }

pub fn identity(size: Size) -> Matrix { shifted(zero(size), 1.0) }

// Adds an amount to each entry of the diagonal.
pub fn shifted(take matrix: Matrix, amount: F64) -> Matrix {
  for at in 0..matrix.size { matrix[at][at] += amount }
  matrix
}

// Returns a times the transpose of b.
pub fn times_transpose(a: Matrix, b: Matrix) -> Matrix {
  a.map(row => b.map(other => dot(row, other)))
}

// The matrix weight * v * transpose(v), where the vector v is 1 at `pivot`.
pub data Layer { pivot: Size, weight: F64, vector: List<F64> }

// Writes a symmetric matrix as a sum of layers, heaviest first, by completing the square. Each
// vector is 0 at the pivots before its own. It stops when no positive weight is left, so there's a
// layer for every row only if the matrix is positive definite.
pub fn layers(take matrix: Matrix) -> List<Layer> {
  var found = List<Layer>(), left = List<Size>.filled_by(matrix.size, at => at)
  while left.find_max_by(at => matrix[at][at]) is some(position) {
    pivot = left.remove(position)
    weight = matrix[pivot][pivot]
    if not (weight > 0.0) { break }
    var vector = List.filled(matrix.size, 0.0)
    vector[pivot] = 1.0
    for at in left { vector[at] = matrix[pivot][at] / weight }
    for at in left { add_multiple(edit matrix[at], -weight * vector[at], vector) }
    found.push(Layer { pivot, weight, vector })
  }

  found
}

// Is every eigenvalue above the floor?
pub fn is_above(matrix: Matrix, floor: F64) -> Bool {
  layers(shifted(matrix, -floor)).size == matrix.size
}
