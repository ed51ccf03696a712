// Looks between and beyond the grid's fractions for a counterexample, by walking downhill in
// floating point and rounding the point that it reaches.
import random { Rng }
import ./estimate { Estimator }
import ./expansion
import ./expression { Point }
import ./fraction { Fraction }
import ./grid { Findings }
import ./problem { Problem }
import ./region { Region }
import ./rounding
import ./surface { Surface }

const max_walks = 60
const steps_per_walk = 3000
const max_terms_estimated = 20_000_000

// The steps of Newton's method that may be taken to meet the conditions, at first and after a move.
const steps_to_start = 200
const steps_to_return = 8

// How far the walks start from 1, as the spread of the logarithms of their coordinates.
const spreads: List<F64> = [1.0, 1.0, 3.0, 10.0, 30.0]

// A walk that ends where the two sides are equal adds the simplest such point to the zeros.
pub fn search(problem: Problem) -> Findings {
  estimator = Estimator(problem.target)
  target = expansion.to_expression(problem.target)
  region = Region.of(problem)
  surface = Surface.of(problem).anchored(problem.variable_count())
  affordable = max_terms_estimated / steps_per_walk / (problem.term_count() + 1)
  var rng = random.new(1), zeros = Set<Point>()
  for walk in 0..min(max_walks, affordable + 1) {
    first = start(problem, region, walk, edit rng) else continue
    lowest = walk_down(estimator, region, first, edit rng)
    if estimator.relative_value(lowest) > estimate.noise { continue }
    var has_zero = false
    counterexample = simplest_near(surface, rescaled(problem, lowest), point => {
      sign = target.evaluate(point).sign()
      if sign == 0 and not has_zero and region.has(point) {
        zeros.add(point)
        has_zero = true
      }

      sign < 0 and region.has(point)
    })

    if counterexample is not none { return Findings { counterexample } }
  }

  Findings { zeros: zeros.keys() }
}

// Looks for any point that meets the conditions.
pub fn example(problem: Problem) -> Point? {
  region = Region.of(problem)
  surface = Surface.of(problem).anchored(problem.variable_count())
  var rng = random.new(1)
  for walk in 0..max_walks {
    first = start(problem, region, walk, edit rng) else continue
    found = simplest_near(surface, first, point => region.has(point))
    if found is not none { return found }
  }

  none
}

// Returns a random point that meets the conditions.
fn start(problem: Problem, region: Region, walk: Int, edit rng: Rng) -> List<F64>? {
  spread = spreads[walk % spreads.size]
  signs = problem.is_nonnegative.map(is_nonnegative => if is_nonnegative or rng.chance(0.5) {
    1.0
  } else {
    -1.0
  })

  var point = signs.map(sign => sign * (spread * rng.normal()).exp())

  // A coordinate that's pushed to 0 would stay there, so it gets another try from the other side.
  for at, x in try region.settled(point, steps_to_start) {
    if x == 0.0 and not problem.is_nonnegative[at] { point[at] = -point[at] }
  }

  region.settled(point, steps_to_start)
}

// Each step multiplies the coordinates by positive numbers, and then returns to the conditions.
// Recent steps that went downhill are carried on, which follows a narrow valley.
fn walk_down(
  estimator: Estimator,
  region: Region,
  take point: List<F64>,
  edit rng: Rng,
) -> List<F64> {
  var value = estimator.relative_value(point), stride = 1.0, drift = List.filled(point.size, 0.0)
  for _ in 0..steps_per_walk {
    carried = rng.normal()
    step = drift.map(along => stride * (rng.normal() + carried * along))
    moved = List.filled_by(point.size, at => point[at] * step[at].exp())
    next = region.settled(moved, steps_to_return) else copy point
    next_value = estimator.relative_value(next)
    if next_value < value {
      for at in 0..drift.size { drift[at] = 0.9 * drift[at] + 0.3 * step[at] / stride }
      (point, value, stride) = (next, next_value, min(stride * 1.5, 1.0))
    } else {
      stride *= 0.9
    }

    if stride < 1e-12 or value < -0.1 { break }
  }

  point
}

// If every term has the same degree, only the ratios of the coordinates matter.
fn rescaled(problem: Problem, point: [F64]) -> List<F64> {
  scale = if problem.is_homogeneous() { largest_size(point) } else { 1.0 }
  point.map(x => x / scale)
}

fn largest_size(point: [F64]) -> F64 {
  var largest = 0.0
  for x in point { largest = max(largest, x.abs()) }
  largest
}

// Rounds more and more finely, until the point is one that's wanted. A walk can't reach 0, so this
// also tries 0 for the coordinates that are far smaller than the largest.
fn simplest_near<E>(
  surface: Surface,
  point: [F64],
  is_wanted: fn(Point) -> Bool fails E,
) -> Point? {
  var share = 1.0
  while share > 1e-14 {
    for negligible in [share * largest_size(point), 0.0] {
      var coordinates = List<Fraction>()
      for x in point {
        coordinates.push(
          if x.abs() < negligible { Fraction(0) } else { try rounding.near(x, share) }
        )
      }

      rounded = Point.of(surface.solved(coordinates) else continue)
      if is_wanted(rounded) { return rounded }
    }

    share /= 2.0
  }

  none
}
