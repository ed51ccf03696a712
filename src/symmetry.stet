// Finds the ways to swap variables that leave a problem as it was. A proof can then use each square
// with all of its images, at one weight, which makes far fewer equations and a more regular proof.
import ./candidates { Square }
import ./monomial { Monomial }
import ./polynomial { Polynomial, Term }
import ./problem { Problem }

// With more variables than this, only swaps of two and a rotation of them all are tried.
const max_variables_permuted = 7

// Variable i takes the exponent that variable sources[i] had. The bounds are renamed along with
// them, and are numbered as in a multiplier.
data Renaming { sources: List<Size> }

fn Renaming.of_monomial(self, monomial: Monomial) -> Monomial {
  Monomial.of(@sources.map(source => monomial.exponent(source)))
}

fn Renaming.of_square(self, square: Square) -> Square {
  Square {
    multiplier: @of_monomial(square.multiplier),
    base: @of_polynomial(square.base).primitive(),
  }
}

fn Renaming.of_polynomial(self, polynomial: Polynomial) -> Polynomial {
  Polynomial.of(polynomial.terms.map(term => Term {
    ..term,
    monomial: @of_monomial(term.monomial),
  }))
}

// Returns none unless it takes the bounds to each other.
fn Renaming.with_bounds(self, problem: Problem) -> Renaming? {
  images = problem.bounds().map(bound => @of_polynomial(bound.polynomial))
  var sources = copy @sources
  for bound in problem.bounds() {
    sources.push(problem.variable_count() + try images.find(bound.polynomial))
  }

  Renaming { sources }
}

fn Renaming.preserves(self, problem: Problem) -> Bool {
  @sources.map(source => problem.is_nonnegative[source]) == problem.is_nonnegative
    and problem.target.terms.all(term => {
      problem.target.coefficient(@of_monomial(term.monomial)) == term.coefficient
    })
    and problem.equations().all(equation => {
      image = @of_polynomial(equation.polynomial).primitive()
      problem.equations().any(other => other.polynomial.primitive() == image)
    })
}

// Every symmetry is a sequence of the generators.
pub type Symmetry { generators: List<Renaming> = [] }

pub fn Symmetry.trivial() -> Symmetry { Symmetry {} }

pub fn Symmetry.of(problem: Problem) -> Symmetry {
  // It's enough to keep one renaming for each way that the first variable to move can move.
  var generators = Map<(Size, Size), Renaming>()
  for renaming in renamings(problem.variable_count()) {
    first = renaming.first_move() else continue
    if generators.has(first) or not renaming.preserves(problem) { continue }
    generators[first] = renaming.with_bounds(problem) else continue
  }

  Symmetry { generators: generators.values() }
}

fn Renaming.first_move(self) -> (Size, Size)? {
  for variable, source in @sources {
    if source != variable { return (variable, source) }
  }

  none
}

fn renamings(count: Size) -> List<Renaming> {
  if count <= max_variables_permuted { return all_renamings(count) }
  var found = List<Renaming>()
  for second in 0..count {
    for first in 0..second {
      var sources = List<Size>.filled_by(count, variable => variable)
      sources.swap(first, second)
      found.push(Renaming { sources })
    }
  }

  found.push(Renaming { sources: List.filled_by(count, variable => (variable + 1) % count) })
  found
}

fn all_renamings(count: Size) -> List<Renaming> {
  if count == 0 { return [Renaming { sources: [] }] }
  all_renamings(count - 1).flat_map(shorter => List.filled_by(count, at => {
    var sources = shorter.sources
    sources.insert(at, count - 1)
    Renaming { sources }
  }))
}

// Returns each image of the monomial once, including itself.
pub fn Symmetry.monomial_images(self, monomial: Monomial) -> List<Monomial> {
  @images(monomial, (renaming, image) => renaming.of_monomial(image))
}

pub fn Symmetry.square_images(self, square: Square) -> List<Square> {
  @images(square, (renaming, image) => renaming.of_square(image))
}

fn Symmetry.images<T: Key + Copy + Owned>(self, start: T, rename: fn(Renaming, T) -> T) -> List<T> {
  var seen = Set.of([start]), waiting: List<T> = [start]
  while waiting.pop() is some(image) {
    for generator in @generators {
      next = rename(generator, image)
      if seen.has(next) { continue }
      seen.add(next)
      waiting.push(next)
    }
  }

  seen.keys()
}

// Returns the one that stands for all of the monomial's images.
pub fn Symmetry.representative(self, monomial: Monomial) -> Monomial {
  @monomial_images(monomial).max() else panic("it's an image of itself")
}
