// Generates candidate squares from a solution in floating point, for the inequalities that simple
// squares don't prove.
//
// A family's part in a proof is a positive semidefinite matrix over its basis, called its Gram
// matrix. If that's definite, it has room for rounding errors, and its rounded layers make good
// candidates. If it's singular, as when the sides are equal at points that aren't small fractions,
// the family has to be narrowed to the matrix's range first.
import ./candidates { Square }
import ./equations { Equations }
import ./expression { Expression, Point }
import ./family { Family }
import ./fraction { Fraction }
import ./goal { Goal }
import ./matrix { Layer, Matrix }
import ./mix
import ./polynomial { Polynomial, Term }
import ./rounding
import ./semidefinite { Block, Cell, Solution }
import ./simplex

// Coarse rounding is tried first, since it makes shorter proofs.
const denominators: List<Int> = [1, 2, 3, 4, 6, 12, 30, 100, 1000, 100_000, 1_000_000_000]
const max_solutions = 12

pub fn find_proof(goal: Goal, take families: List<Family>) -> Expression? {
  var waiting: List<List<Family>> = [families]
  for _ in 0..max_solutions {
    current = (try waiting.pop()).filter(family => not family.basis.is_empty())
    solution = gram_matrices(goal, current) else continue
    if solution.is_definite and mix_rounded(goal, current, solution) is some(found) { return found }

    waiting.append(narrowings(current, solution).reversed())
  }

  none
}

fn gram_matrices(goal: Goal, families: [Family]) -> Solution? {
  var equations = Equations(goal), blocks = List<Block>()
  wanted = equations.column(goal.problem.target)
  for family in families {
    var cells = List<Cell>()
    multiplier = goal.problem.multiplied_out(family.multiplier)
    for i, first in family.basis {
      multiple = multiplier.mul(first)
      for j, second in family.basis[..=i] {
        for entry in equations.column(multiple.mul(second)) {
          value = (try entry.value.divide_to_float(equations.scale))
            * if i == j { 1.0 } else { 2.0 }
          cells.push(Cell { i, j, row: entry.row, value })
        }
      }
    }

    blocks.push(Block { size: family.basis.size, cells })
  }

  semidefinite.solve(blocks, simplex.proportions(equations.dense(wanted)))
}

// The rounded layers account for most of each matrix. What's left is close to a multiple of the
// identity, so pairs from the basis can make it up.
fn mix_rounded(goal: Goal, families: [Family], solution: Solution) -> Expression? {
  layers = solution.matrices.map(gram => matrix.layers(matrix.shifted(gram, -margin(gram))))
  var squares = families.flat_map(family => candidates.simple(family, :pairs))
  for denominator in denominators {
    for at, family in families {
      bases = layers[at].filter_map(layer => {
        weighted_sum(family, layer.vector, x => rounding.to_multiple(x, denominator))
      })

      squares.append(candidates.squares_in(family, bases))
    }

    if mix.find(goal, squares) is some(found) { return found }
  }

  none
}

// Returns between a quarter and a half of the smallest eigenvalue.
fn margin(gram: Matrix) -> F64 {
  var floor = gram[0][0]
  while floor > 0.0 and not matrix.is_above(gram, floor) { floor /= 2.0 }
  floor / 2.0
}

fn weighted_sum(family: Family, weights: [F64], round: fn(F64) -> Fraction?) -> Polynomial? {
  var fractions = List<Fraction>(), terms = List<Term>()
  for weight in weights { fractions.push(try round(weight)) }
  for at, weight in Point.of(fractions).numerators {
    terms.extend(family.basis[at].scaled(weight).terms)
  }

  Polynomial.of(terms).primitive()
}

// Returns guesses at the range of the matrices, likeliest first. A layer is taken to be rounding
// error if it's far lighter than the one before it.
fn narrowings(families: [Family], solution: Solution) -> List<List<Family>> {
  layers = solution.matrices.map(gram => matrix.layers(gram))
  weights =
    layers.flat_map(each => each.map(layer => layer.weight)).sorted_by(weight => -weight) + [1e-17]
  var guesses = Set<List<Family>>()
  for at in 1..weights.size {
    if weights[at] > weights[at - 1] / 100.0 or weights[at] > weights[0] * 1e-3 { continue }
    for odds in [3000.0, 30.0] {
      if narrowed(families, layers, weights[at - 1], odds) is some(guess) { guesses.add(guess) }
    }
  }

  guesses.keys()
    .filter(guess => guess.sum(each => each.basis.size) < families.sum(each => each.basis.size))
}

fn narrowed(families: [Family], layers: [List<Layer>], lightest: F64, odds: F64) -> List<Family>? {
  var found = List<Family>()
  for at, family in families {
    var basis = List<Polynomial>()
    for vector in echelon(layers[at].filter(layer => layer.weight >= lightest)) {
      basis.push(try weighted_sum(family, vector, x => rounding.recognized(x, odds)))
    }

    found.push(Family { multiplier: family.multiplier, basis })
  }

  found
}

// Clears each pivot from the other vectors. If they span a rational space, they're then rational.
fn echelon(take layers: List<Layer>) -> List<List<F64>> {
  for later in 0..layers.size {
    for earlier in 0..later {
      amount = layers[earlier].vector[layers[later].pivot]
      layers.edit_two(
        earlier,
        later,
        (a, b) => matrix.add_multiple(edit a.vector, -amount, b.vector),
      )
    }
  }

  layers.map(layer => layer.vector)
}
