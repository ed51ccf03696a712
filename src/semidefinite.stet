// Looks for positive semidefinite matrices that meet linear equations, in floating point.
//
// It starts from identity matrices, and moves toward meeting the equations while it keeps as far
// from singular as it can. So it ends near the center of all the solutions, and the matrices are
// nearly singular only in the ways that every solution is singular.
import ./effort { Effort }
import ./matrix { Equation, Matrix }

const max_steps = 150

// Equation `row` has `value` times the entry at i, j on its left side.
pub data Cell { i: Size, j: Size, row: Size, value: F64 }

// One unknown matrix, and its part in the equations.
pub data Block { size: Size, cells: List<Cell> }

pub data Solution { matrices: List<Matrix>, is_definite: Bool }

// The right sides should be at most about 1. Returns none if there seems to be no solution.
pub fn solve(blocks: [Block], right_sides: [F64]) -> Solution? {
  // Each matrix is kept as R * transpose(R), which holds its small eigenvalues accurately.
  var roots = blocks.map(block => matrix.identity(block.size))
  at_identity = flattened(roots)
  start = matrix.orthonormal(equations(blocks, roots, right_sides), 1e-9)
  if start.mismatch > 1e-9 { return none }

  var unmet = 1.0  // the share of the first mismatch that's left
  for _ in 0..max_steps {
    Effort.spend(
      effort.per_orthonormal_product * F64(start.independent.size).powi(2) * F64(at_identity.size)
    )
    all = equations(blocks, roots, right_sides)
    basis = matrix.orthonormal(start.independent.map(row => all[row]), 0.0).equations
    var to_center = copy at_identity, to_solution = List.filled(at_identity.size, 0.0)
    for equation in basis {
      left = matrix.dot(equation.left, at_identity)
      matrix.add_multiple(edit to_center, -left, equation.left)
      matrix.add_multiple(edit to_solution, equation.right - left, equation.left)
    }

    off_center = matrix.length(to_center)
    if unmet < 1e-13 and (unmet > 0.0 or off_center < 0.1) { break }
    var next = copy at_identity
    _ = advance(edit next, to_center, 0.6, blocks)
    if off_center < 2.0 {
      share = advance(edit next, to_solution, 0.2, blocks)
      if share == 0.0 { break }
      unmet *= 1.0 - share
    }

    for at, step in unflattened(next, blocks) { roots[at] = moved(roots[at], step) }
  }

  if unmet > 1e-7 { return none }
  Solution {
    matrices: roots.map(root => matrix.times_transpose(root, root)),
    is_definite: unmet == 0.0,
  }
}

// The equations for Y, where each unknown matrix is R * Y * transpose(R). So Y is the identity now.
fn equations(blocks: [Block], roots: [Matrix], right_sides: [F64]) -> List<Equation> {
  var found = right_sides.map(right => Equation { left: [], right })
  for at, block in blocks {
    steps_per_entry = effort.per_cell_product * F64(block.cells.size) + F64(right_sides.size)
    Effort.spend(steps_per_entry * F64(block.size).powi(2))
    var halves = List.filled(right_sides.size, matrix.zero(block.size))
    for cell in block.cells {
      for k, factor in roots[at][cell.i] {
        matrix.add_multiple(edit halves[cell.row][k], cell.value * factor, roots[at][cell.j])
      }
    }

    for row, half in halves { push_flattened(edit found[row].left, half) }
  }

  found
}

// Takes as much of the step as keeps every eigenvalue above the floor, and returns that share.
fn advance(edit position: List<F64>, step: [F64], floor: F64, blocks: [Block]) -> F64 {
  var share = 1.0
  while share > 1e-9 {
    var next = position
    matrix.add_multiple(edit next, share, step)
    if unflattened(next, blocks).all(each => matrix.is_above(each, floor)) {
      position = next
      return share
    }

    share *= 0.75
  }

  0.0
}

// Returns a root of R * step * transpose(R).
fn moved(root: Matrix, step: Matrix) -> Matrix {
  columns = matrix.layers(step).map(layer => layer.vector.map(x => x * layer.weight.sqrt()))
  matrix.times_transpose(root, columns)
}

fn flattened(matrices: [Matrix]) -> List<F64> {
  var vector = List<F64>()
  for each in matrices { push_flattened(edit vector, each) }
  vector
}

// Adds the lower half of the matrix's symmetric part, scaled so that dot products are kept.
fn push_flattened(edit vector: List<F64>, square: Matrix) {
  for i in 0..square.size {
    for j in 0..i { vector.push((square[i][j] + square[j][i]) * F64(0.5).sqrt()) }
    vector.push(square[i][i])
  }
}

fn unflattened(vector: [F64], blocks: [Block]) -> List<Matrix> {
  var matrices = List<Matrix>(), at = 0
  for block in blocks {
    var square = matrix.zero(block.size)
    for i in 0..block.size {
      for j in 0..=i {
        square[i][j] = if i == j { vector[at] } else { vector[at] * F64(0.5).sqrt() }
        square[j][i] = square[i][j]
        at += 1
      }
    }

    matrices.push(square)
  }

  matrices
}
