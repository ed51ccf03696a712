// Sums of multiples of the equations' gaps, which are 0 wherever the conditions hold.
//
// They're used to replace a polynomial's lowest terms with higher ones, as a person turns 1 into
// a + b + c. That tends to make it homogeneous, and keeps it symmetric.
import big { Integer }
import ./fraction
import ./monomial { Monomial }
import ./polynomial { Polynomial }
import ./problem { Problem }

// `total` is the sum of each factor times the gap of the equation at its position.
pub data Multiple { total: Polynomial, factors: List<Polynomial> = [] }

// Returns each equation's gap times each monomial, up to this degree in all.
pub fn multiples(problem: Problem, degree: Int) -> List<Multiple> {
  var found = List<Multiple>()
  for at, equation in problem.equations() {
    for each in problem.monomials(degree - equation.polynomial.degree()) {
      var factors = List.filled(problem.equations().size, Polynomial.of([]))
      factors[at] = Polynomial.single(fraction.one(), each)
      found.push(Multiple { total: factors[at].mul(equation.polynomial), factors })
    }
  }

  found
}

// All the weighted sums of some multiples. Each row is kept under its lowest monomial.
pub type Ideal { rows: Map<Monomial, Multiple> }

pub fn Ideal.of(multiples: [Multiple]) -> Ideal {
  var ideal = Ideal { rows: Map() }
  for multiple in multiples {
    row = ideal.reduced(Scaled { scale: Integer.from_int(0), multiple }).multiple
    if row.total.terms.first() is some(lowest) { ideal.rows[lowest.monomial] = row }
  }

  ideal
}

// The monomials that no remainder has.
pub fn Ideal.replaced(self) -> List<Monomial> { @rows.keys() }

// The dividend times `scale`, which is positive, is the remainder plus each factor times its gap.
pub data Division { scale: Integer, remainder: Polynomial, factors: List<Polynomial> }

pub fn Ideal.divide(self, dividend: Polynomial) -> Division {
  Scaled { scale, multiple } =
    @reduced(Scaled { scale: fraction.one(), multiple: Multiple { total: dividend } })
  Division {
    scale,
    remainder: multiple.total,
    factors: multiple.factors.map(factor => factor.scaled(Integer.from_int(-1))),
  }
}

// A multiple whose total also includes `scale` times a dividend.
data Scaled { scale: Integer, multiple: Multiple }

fn Ideal.reduced(self, take rest: Scaled) -> Scaled {
  while rest.multiple.total.terms.first_where(term => @rows.has(term.monomial)) is some(term) {
    row = @rows.get(term.monomial) else panic("it was just found")
    lowest = row.total.terms[0].coefficient
    common = fraction.gcd(lowest, term.coefficient).mul_int(lowest.sign())
    keep = fraction.divide_exactly(lowest, common)
    remove = fraction.divide_exactly(term.coefficient, common).neg()
    var factors = rest.multiple.factors.map(factor => factor.scaled(keep))
    factors.grow_to(row.factors.size, Polynomial.of([]))
    for at, factor in row.factors { factors[at] = factors[at].add(factor.scaled(remove)) }
    total = rest.multiple.total.scaled(keep).add(row.total.scaled(remove))
    rest = Scaled { scale: rest.scale.mul(keep), multiple: Multiple { total, factors } }
  }

  rest
}
