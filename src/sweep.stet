// The small fractions that the grid tries for the variables, and the order that they come in.
import random
import ./expression { Point }
import ./fraction { Fraction }
import ./problem { Problem }
import ./surface { Surface }

// A fraction's *height* is the larger of its numerator and its denominator.
const max_height = 20

pub type Small { top: Int, bottom: Int }

fn Small.height(self) -> Int { max(@top.abs(), @bottom) }

// How values become a point: as they are, or by solving the equations near them.
pub type Placement = as_they_are | onto(Surface)

// Values that are taken as they are have to look promising in floats first, which is far cheaper.
pub fn Placement.point<E>(
  self,
  values: [Small],
  is_promising: fn([F64]) -> Bool fails E,
) -> Point? {
  match self {
    :as_they_are => {
      if not is_promising(values.map(value => F64(value.top) / F64(value.bottom))) { return none }
      Point.of(exact(values))
    }
    :onto(surface) => Point.of(try surface.solved(exact(values)))
  }
}

fn exact(values: [Small]) -> List<Fraction> {
  values.map(value => Fraction(value.top, value.bottom))
}

// The choices are by height, and then by variable. The budget is a number of points.
pub type Sweep { placement: Placement, choices: List<List<List<Small>>>, budget: Int }

pub fn Sweep.plain(problem: Problem, budget: Int) -> Sweep {
  choices = List.filled_by(max_height, at => choices_up_to(at + 1, problem))
  Sweep { placement: :as_they_are, choices, budget }
}

pub fn Sweep.solving(problem: Problem, budget: Int) -> Sweep {
  surface = Surface.of(problem)
  choices = List.filled_by(max_height, at => free_choices_up_to(at + 1, problem, surface))
  Sweep { placement: :onto(surface), choices, budget }
}

fn choices_up_to(height: Int, problem: Problem) -> List<List<Small>> {
  problem.is_nonnegative.map(is_nonnegative => fractions_up_to(height, is_nonnegative))
}

// A variable that's solved for only needs a start on the side of each root.
fn free_choices_up_to(height: Int, problem: Problem, surface: Surface) -> List<List<Small>> {
  var choices = choices_up_to(height, problem)
  for variable, edit list in choices {
    roots = surface.root_count(variable) else continue
    list = fractions_up_to(1, problem.is_nonnegative[variable] or roots == 1)
      .filter(value => value.top != 0)
  }

  choices
}

fn fractions_up_to(height: Int, is_nonnegative: Bool) -> List<Small> {
  var fractions = List<Small>()
  for bottom in 1..=height {
    for top in 0..=height {
      if top.gcd(bottom) != 1 { continue }
      fractions.push(Small { top, bottom })
      if top > 0 and not is_nonnegative { fractions.push(Small { top: -top, bottom }) }
    }
  }

  fractions
}

// Tries values, simplest first, until `pick` returns a point.
pub fn first_picked<E>(
  sweeps: [Sweep],
  variable_count: Size,
  pick: fn(Placement, [Small]) -> Point? fails E,
) -> Point? {
  by_height(sweeps, pick) else all_equal(variable_count, pick) else sampled(sweeps, pick)
}

// Tries every point of each height, for as long as a sweep's budget covers them all.
fn by_height<E>(sweeps: [Sweep], pick: fn(Placement, [Small]) -> Point? fails E) -> Point? {
  for height in 1..=max_height {
    for sweep in sweeps {
      choices = sweep.choices[height - 1]
      if choices.sum(list => F64(list.size).ln()) > F64(sweep.budget).ln() { continue }
      found = of_height(height, choices, values => pick(sweep.placement, values))
      if found is not none { return found }
    }
  }

  none
}

// Tries each combination of choices that wasn't tried at a lower height.
fn of_height<E>(
  height: Int,
  choices: [List<Small>],
  pick: fn([Small]) -> Point? fails E,
) -> Point? {
  var positions = List.filled(choices.size, 0)
  loop {
    values = List.filled_by(choices.size, variable => choices[variable][positions[variable]])
    if values.any(value => value.height() == height) and pick(values) is some(found) {
      return found
    }

    var variable = choices.size - 1
    while variable >= 0 and positions[variable] == choices[variable].size - 1 {
      positions[variable] = 0
      variable -= 1
    }

    if variable < 0 { return none }
    positions[variable] += 1
  }
}

// Contest inequalities are often tightest where all the variables are equal.
fn all_equal<E>(variable_count: Size, pick: fn(Placement, [Small]) -> Point? fails E) -> Point? {
  for value in fractions_up_to(3, true) {
    if pick(:as_they_are, List.filled(variable_count, value)) is some(found) { return found }
  }

  none
}

// Draws points of every height, which are the same on every run.
fn sampled<E>(sweeps: [Sweep], pick: fn(Placement, [Small]) -> Point? fails E) -> Point? {
  var rng = random.new(1)
  for sweep in sweeps {
    for round in 0..sweep.budget / 4 {
      values = sweep.choices[round % max_height].map(list => list[rng.below(list.size)])
      if pick(sweep.placement, values) is some(found) { return found }
    }
  }

  none
}
