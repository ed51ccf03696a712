// The form of an inequality that the searches work on.
import big { Integer }
import ./expansion
import ./expression { Expression }
import ./fraction { Fraction }
import ./inequality { Condition, Inequality }
import ./monomial { Monomial }
import ./polynomial { Polynomial }

// A condition, as the searches keep it. An equation's gap is 0, and a *bound*'s is at least 0. The
// polynomial has no common factor, and is `written` times a positive scale.
pub data Gap { is_equation: Bool, polynomial: Polynomial, written: Expression, scale: Fraction }

// Returns none if the gap is 0 everywhere, so that the condition says nothing.
fn Gap.of(condition: Condition) -> Gap? {
  written = condition.gap()
  expanded = expansion.multiply_out(written)
  highest = try expanded.polynomial.terms.last()
  polynomial = expanded.polynomial.primitive().scaled(Integer.from_int(highest.coefficient.sign()))
  scale = Fraction {
    numerator: expanded.denominator.mul(polynomial.coefficient(highest.monomial).abs()),
    denominator: highest.coefficient.abs(),
  }

  Gap { is_equation: condition.comparison == :equal, polynomial, written, scale: scale.reduced() }
}

fn Gap.is_like(self, other: Gap) -> Bool {
  @is_equation == other.is_equation and @polynomial == other.polynomial
}

type EquationsFirst = List<Gap>
  where every at in 1..it.size { it[at - 1].is_equation or not it[at].is_equation }

// Is `target` at least 0? It's the inequality's difference times `scale`, which is positive.
pub data Problem {
  target: Polynomial,
  scale: Integer,
  is_nonnegative: List<Bool>,  // for each variable
  gaps: EquationsFirst = [],   // no two are alike
}

pub fn Problem.of(inequality: Inequality) -> Problem {
  expanded = expansion.multiply_out(inequality.difference())
  problem = Problem {
    target: expanded.polynomial,
    scale: expanded.denominator,
    is_nonnegative: List.filled_by(inequality.names.size, at => inequality.nonnegative.has(at)),
  }

  var gaps = List<Gap>()
  for condition in inequality.given {
    gap = Gap.of(condition) else continue
    if not gaps.any(other => other.is_like(gap)) { gaps.push(gap) }
  }

  problem.with_gaps(gaps)
}

// The same question under other conditions. Those of each kind keep their order.
pub fn Problem.with_gaps(self, take gaps: List<Gap>) -> Problem {
  gaps.sort_by(gap => not gap.is_equation)
  Problem { ..self, gaps }
}

pub fn Problem.equations(self) -> [Gap] { @gaps[..@equation_count()] }

pub fn Problem.bounds(self) -> [Gap] { @gaps[@equation_count()..] }

fn Problem.equation_count(self) -> Size { @gaps.partition_point(gap => gap.is_equation) }

pub fn Problem.variable_count(self) -> Size { @is_nonnegative.size }

pub fn Problem.term_count(self) -> Int { @target.terms.size + @gap_term_count() }

pub fn Problem.gap_term_count(self) -> Int { @gaps.sum(gap => gap.polynomial.terms.size) }

pub fn Problem.has_conditions(self) -> Bool { not @gaps.is_empty() }

// If so, the terms of a proof that have the target's degree are a proof by themselves.
pub fn Problem.is_homogeneous(self) -> Bool {
  @target.is_homogeneous() and @gaps.all(gap => gap.polynomial.is_homogeneous())
}

// The monomials that may be in a factor of this degree, in rising order.
pub fn Problem.monomials(self, degree: Int) -> List<Monomial> {
  monomial.all_between(@variable_count(), if @is_homogeneous() { degree } else { 0 }, degree)
}

// A *multiplier* is a product of nonnegative variables and bounds, each at most once. It's kept as
// a monomial, in which the bounds are numbered on from the variables. This returns the two parts.
pub fn Problem.split(self, multiplier: Monomial) -> (Monomial, List<Gap>) {
  var bounds = List<Gap>()
  for at, bound in @bounds() {
    if multiplier.exponent(@variable_count() + at) > 0 { bounds.push(bound) }
  }

  (Monomial.of(multiplier.exponents.first_items(@variable_count())), bounds)
}

pub fn Problem.multiplied_out(self, multiplier: Monomial) -> Polynomial {
  (variables, bounds) = @split(multiplier)
  var product = Polynomial.single(fraction.one(), variables)
  for bound in bounds { product = product.mul(bound.polynomial) }
  product
}
