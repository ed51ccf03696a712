// Polynomials with whole coefficients of any size.
import big { Integer }
import ./fraction { Fraction }
import ./monomial { Monomial, Values }

pub data Term { coefficient: Integer, monomial: Monomial }

pub spec fn Term.value_at(self, values: Values) -> Int {
  @coefficient.value() * @monomial.value_at(values)
}

pub spec fn total_at(terms: [Term], values: Values) -> Int {
  terms.sum(term => term.value_at(values))
}

// The terms are in rising order, with no monomial twice and no zero coefficient, so that `==`
// compares values.
pub type Polynomial { pub readonly terms: List<Term> = [] }

pub spec fn Polynomial.value_at(self, values: Values) -> Int { total_at(@terms, values) }

// Collects like terms.
pub fn Polynomial.of(take terms: List<Term>) -> Polynomial {
  claim every values: Values { result.value_at(values) == total_at(old terms, values) }

  terms.sort_with((a, b) => a.monomial < b.monomial)
  var collected = List<Term>()
  for at, term in terms {
    invariant every values: Values { total_at(collected, values) == total_at(terms[..at], values) }

    push_or_combine(edit collected, term)
  }

  Polynomial { terms: collected }
}

fn push_or_combine(edit terms: List<Term>, term: Term) {
  claim every values: Values {
    total_at(terms, values) == total_at(old terms, values) + term.value_at(values)
  }

  var coefficient = term.coefficient
  if terms.last() is some(last) and last.monomial == term.monomial {
    coefficient = coefficient.add(last.coefficient)
    _ = terms.pop()
  }

  if not coefficient.is_zero() { terms.push(Term { coefficient, monomial: term.monomial }) }
}

pub fn Polynomial.single(coefficient: Integer, monomial: Monomial) -> Polynomial {
  claim every values: Values {
    result.value_at(values) == coefficient.value() * monomial.value_at(values)
  }

  Polynomial.of([Term { coefficient, monomial }])
}

pub fn Polynomial.constant(number: Integer) -> Polynomial {
  claim every values: Values { result.value_at(values) == number.value() }

  Polynomial.single(number, Monomial.one())
}

pub fn Polynomial.variable(variable: Size) -> Polynomial {
  claim every values: Values { result.value_at(values) == values.of_variable(variable) }

  Polynomial.single(fraction.one(), Monomial.variable(variable))
}

pub fn Polynomial.is_zero(self) -> Bool {
  claim if result {
    every values: Values { @value_at(values) == 0 }
  }

  @terms.is_empty()
}

pub fn Polynomial.add(self, other: Polynomial) -> Polynomial {
  claim every values: Values {
    result.value_at(values) == @value_at(values) + other.value_at(values)
  }

  Polynomial.of(@terms + other.terms)
}

pub fn Polynomial.scaled(self, factor: Integer) -> Polynomial {
  claim every values: Values {
    result.value_at(values) == factor.value() * @value_at(values)
  }

  var terms = List<Term>()
  for at, term in @terms {
    invariant every values: Values {
      total_at(terms, values) == factor.value() * total_at(@terms[..at], values)
    }

    terms.push(Term { coefficient: factor.mul(term.coefficient), monomial: term.monomial })
  }

  Polynomial.of(terms)
}

pub fn Polynomial.mul(self, other: Polynomial) -> Polynomial {
  claim if succeeds {
    every values: Values {
      result.value_at(values) == @value_at(values) * other.value_at(values)
    }
  }

  var products = List<Term>()
  for at, term in @terms {
    invariant every values: Values {
      total_at(products, values) == total_at(@terms[..at], values) * other.value_at(values)
    }

    products.append(multiples(term, other.terms))
  }

  Polynomial.of(products)
}

fn multiples(factor: Term, terms: [Term]) -> List<Term> {
  claim if succeeds {
    every values: Values {
      total_at(result, values) == factor.value_at(values) * total_at(terms, values)
    }
  }

  var products = List<Term>()
  for at, term in terms {
    invariant every values: Values {
      total_at(products, values) == factor.value_at(values) * total_at(terms[..at], values)
    }

    products.push(factor.mul(term))
  }

  products
}

fn Term.mul(self, other: Term) -> Term {
  claim if succeeds {
    every values: Values {
      result.value_at(values) == @value_at(values) * other.value_at(values)
    }
  }

  Term { coefficient: @coefficient.mul(other.coefficient), monomial: @monomial.mul(other.monomial) }
}

pub fn Polynomial.pow(self, exponent: Size) -> Polynomial {
  claim if succeeds {
    every values: Values {
      result.value_at(values) == big.power(@value_at(values), exponent)
    }
  }

  if exponent == 0 { return Polynomial.constant(fraction.one()) }
  root = @pow(exponent / 2)
  square = root.mul(root)
  prove every values: Values {
    square.value_at(values) == big.power(@value_at(values), exponent / 2 * 2)
  } by {
    big.exponents_add(@value_at(values), exponent / 2, exponent / 2)
  }

  if exponent % 2 == 0 { square } else { @mul(square) }
}

pub fn Polynomial.coefficient(self, monomial: Monomial) -> Integer {
  at = @terms.partition_point(term => term.monomial < monomial)
  if @terms.get(at) is some(term) and term.monomial == monomial { return term.coefficient }
  Integer.from_int(0)
}

// The degree of the zero polynomial is taken to be 0.
pub fn Polynomial.degree(self) -> Int {
  var highest = 0
  for term in @terms { highest = max(highest, term.monomial.degree()) }
  highest
}

// Do all of its terms have the same degree?
pub fn Polynomial.is_homogeneous(self) -> Bool {
  @terms.all(term => term.monomial.degree() == @terms[0].monomial.degree())
}

// Returns the multiple that has no common factor, and whose highest term is positive.
pub fn Polynomial.primitive(self) -> Polynomial {
  highest = @terms.last() else return self
  var common = highest.coefficient.abs()
  for term in @terms { common = fraction.gcd(common, term.coefficient) }
  if highest.coefficient.negative { common = common.neg() }
  Polynomial {
    terms: @terms.map(term => {
      Term {
        coefficient: fraction.divide_exactly(term.coefficient, common),
        monomial: term.monomial,
      }
    }),
  }
}

// Returns the primitive multiple of a * first + b * second.
pub fn combine(a: Fraction, first: Polynomial, b: Fraction, second: Polynomial) -> Polynomial {
  first.scaled(a.numerator.mul(b.denominator))
    .add(second.scaled(b.numerator.mul(a.denominator)))
    .primitive()
}
