// Moves a point onto the surface where a problem's equations hold, in exact fractions. Few points
// that are picked blindly are on it.
//
// An equation that's linear in a variable gives that variable's value, and takes it out of the
// other equations. Any that are left are solved where their roots happen to be fractions.
import big { Integer }
import random
import ./effort { Effort }
import ./expression { Point }
import ./fraction { Fraction }
import ./monomial { Monomial }
import ./polynomial { Polynomial, Term }
import ./problem { Problem }

const anchor_tries = 2000
const max_anchors = 2

// The polynomial is made 0 by choosing the variable, or by sliding along a line through an anchor.
data Step { polynomial: Polynomial, variable: Size, anchors: List<List<Fraction>> = [] }

fn Step.degree(self) -> Int {
  @polynomial.terms.map(term => Int(term.monomial.exponent(@variable))).max() else 0
}

// Past a quadratic, the variable's value is only tested.
fn Step.is_solvable(self) -> Bool { @degree() <= 2 }

// No step changes a variable of those before it.
pub type Surface { steps: List<Step> }

pub fn Surface.of(problem: Problem) -> Surface {
  var equations = problem.equations().map(gap => gap.polynomial), linear = List<Step>()
  while simplest_linear(equations, problem.variable_count()) is some(step) {
    equations = equations.map(each => eliminated(each, step)).filter(each => not each.is_zero())
    linear.push(step)
  }

  var steps = List<Step>()
  for equation in equations {
    step = steps_for(equation, problem.variable_count())
        .filter(each => steps.all(earlier => not has_variable(earlier.polynomial, each.variable)))
        .min_by(each => each.degree())
      else continue
    steps.push(step)
  }

  Surface { steps: steps + linear.reversed() }
}

fn has_variable(polynomial: Polynomial, variable: Size) -> Bool {
  polynomial.terms.any(term => term.monomial.exponent(variable) > 0)
}

fn steps_for(polynomial: Polynomial, count: Size) -> List<Step> {
  List
    .filled_by(count, variable => Step { polynomial, variable })
    .filter(step => has_variable(polynomial, step.variable))
}

// Prefers to divide by a constant, which can't be 0, and then to disturb the other equations least.
fn simplest_linear(equations: [Polynomial], count: Size) -> Step? {
  equations
    .flat_map(equation => steps_for(equation, count))
    .filter(step => step.degree() == 1)
    .min_by(
      step => (
        powers_of(step.variable, step.polynomial)[1].degree(),
        step.polynomial.degree(),
        equations.sum(polynomial => Step { polynomial, variable: step.variable }.degree()),
      )
    )
}

// Returns what multiplies each power of the variable, lowest first.
fn powers_of(variable: Size, polynomial: Polynomial) -> List<Polynomial> {
  var groups = List<List<Term>>()
  for term in polynomial.terms {
    var exponents = term.monomial.exponents
    exponent = if variable < exponents.size { replace(edit exponents[variable], 0) } else { 0 }
    groups.grow_to(exponent + 1, [])
    groups[exponent].push(Term { ..term, monomial: Monomial.of(exponents) })
  }

  groups.map(terms => Polynomial.of(terms))
}

// Puts in the value that a linear step gives its variable, and clears the denominators.
fn eliminated(polynomial: Polynomial, step: Step) -> Polynomial {
  [rest, slope] = powers_of(step.variable, step.polynomial) else panic("the step is linear")
  top = rest.scaled(Integer.from_int(-1))
  var total = Polynomial.of([]), bottom = Polynomial.constant(fraction.one())
  for factor in reverse powers_of(step.variable, polynomial) {
    Effort.spend(effort.per_term_product * F64(total.terms.size) * F64(top.terms.size))
    total = total.mul(top).add(factor.mul(bottom))
    bottom = bottom.mul(slope)
  }

  total.primitive()
}

// How many values the equations may leave a variable to choose from, or none if it's free.
pub fn Surface.root_count(self, variable: Size) -> Int? {
  @steps
    .first_where(step => step.variable == variable and step.is_solvable())
    .map(step => step.degree())
}

// Returns the nearest point that each step can reach. A step may have divided by 0, and an
// equation may have no step, so the result still has to be checked.
pub fn Surface.solved(self, take values: List<Fraction>) -> List<Fraction>? {
  for step in @steps {
    values = try nearest(step.crossings(values) + step.slides(values), values)
  }

  values
}

// Few points of a curved surface can be reached by changing one variable. But a line through one
// point of a sphere meets it just once more, so at fractions again. Such a point is an *anchor*.
// On a surface of higher degree, it has to be a root of all but one degree on each line.
pub fn Surface.anchored(take self, variable_count: Size) -> Surface {
  for edit step in @steps {
    if step.degree() > 1 { step.anchors = step.find_anchors(variable_count) }
  }

  self
}

fn Step.find_anchors(self, variable_count: Size) -> List<List<Fraction>> {
  var found = Set<List<Fraction>>(), rng = random.new(1)
  for round in 0..anchor_tries {
    height = 1 + round.isqrt() / 2
    bottom = if round % 2 == 0 { 1 } else { 1 + rng.below(height) }
    values = List.filled_by(
      variable_count,
      _ => Fraction(rng.below(2 * height + 1) - height, bottom).reduced(),
    )
    for point in @crossings(values) {
      line = Line { from: point, to: point.map(_ => Fraction(rng.below(1_000_000))) }
      powers = line.restricted(@polynomial).terms.map(term => term.monomial.degree())
      if powers == [@polynomial.degree() - 1, @polynomial.degree()] { found.add(point) }
    }

    if found.size >= max_anchors { break }
  }

  found.keys()
}

// Returns where the lines from the anchors to these values meet the surface. The variables that
// aren't in the equation stay as they are.
fn Step.slides(self, values: [Fraction]) -> List<List<Fraction>> {
  @anchors.flat_map(anchor => {
    from = List.filled_by(values.size, at => if has_variable(@polynomial, at) {
      anchor[at]
    } else {
      values[at]
    })

    Line { from, to: copy values }.crossings(@polynomial)
  })
}

fn Step.crossings(self, values: [Fraction]) -> List<List<Fraction>> {
  var moved = copy values
  if @is_solvable() { moved[@variable] = moved[@variable].add(Fraction(1)) }
  Line { from: values, to: moved }.crossings(@polynomial)
}

fn nearest(points: [List<Fraction>], wanted: [Fraction]) -> List<Fraction>? {
  points.min_by(point => {
    List.filled_by(point.size, at => point[at].add(wanted[at].neg()).rough().abs()).sum()
  })
}

// The points from + t*(to - from).
data Line { from: List<Fraction>, to: List<Fraction> }

// Returns the points where the polynomial is 0, as far as they can be found and are fractions.
fn Line.crossings(self, polynomial: Polynomial) -> List<List<Fraction>> {
  found = roots(@restricted(polynomial))
  Effort.spend(found.sum(t => effort.to_reduce(effort.bits(t.denominator))))
  found.map(t => List.filled_by(@from.size, at => {
    @from[at].add(t.mul(@to[at].add(@from[at].neg()))).reduced()
  }))
}

// Returns a multiple of the polynomial's value along the line, with t as variable 0.
fn Line.restricted(self, polynomial: Polynomial) -> Polynomial {
  ends = Point.of(@from + @to)
  coordinates = List.filled_by(@from.size, at => {
    pace = ends.numerators[@from.size + at].sub(ends.numerators[at])
    Polynomial.constant(ends.numerators[at]).add(Polynomial.single(pace, Monomial.variable(0)))
  })

  degree = polynomial.degree()
  Polynomial.of(polynomial.terms.flat_map(term => {
    Effort.spend(steps_to_expand(term.monomial, coordinates))
    padding = ends.denominator.pow(degree - term.monomial.degree())
    var product = Polynomial.constant(term.coefficient.mul(padding))
    for variable, exponent in term.monomial.exponents {
      if exponent > 0 { product = product.mul(coordinates[variable].pow(exponent)) }
    }

    product.terms
  }))
}

// There's a squaring for each bit of an exponent. But most of the work is the last product, of two
// halves that have gained a term with each power of a coordinate that has two.
fn steps_to_expand(monomial: Monomial, coordinates: [Polynomial]) -> F64 {
  var squarings = 0.0, half_terms = 1.0, half_bits = 0.0
  for variable, exponent in monomial.exponents {
    terms = coordinates[variable].terms
    squarings += F64(exponent + 1).log2()
    if terms.size > 1 { half_terms += F64(exponent / 2) }
    half_bits += F64(exponent) * terms.sum(term => effort.bits(term.coefficient)) / 4.0
  }

  effort.per_term_product * squarings
    + half_terms.powi(2) * (effort.per_term_product + effort.to_multiply(half_bits))
}

// Finds the roots that are fractions, if it's a power of t times a quadratic at most. If every
// number is a root, 0 stands for them all.
fn roots(polynomial: Polynomial) -> List<Fraction> {
  lowest = polynomial.terms.first() else return [Fraction(0)]
  power = lowest.monomial.exponent(0)
  var found: List<Fraction> = if power > 0 { [Fraction(0)] } else { [] }
  c = lowest.coefficient
  if polynomial.degree() == power + 1 {
    found.push(fraction.quotient(c.neg(), polynomial.terms[1].coefficient))
  } else if polynomial.degree() == power + 2 {
    a = polynomial.coefficient(Monomial.of([power + 2]))
    b = polynomial.coefficient(Monomial.of([power + 1]))
    discriminant = b.mul(b).sub(a.mul(c).mul_int(4))
    root = discriminant.magnitude.sqrt().to_integer()
    if root.mul(root) != discriminant { return found }
    for signed in [root, root.neg()] { found.push(fraction.quotient(signed.sub(b), a.mul_int(2))) }
  }

  found
}
