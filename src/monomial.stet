// Products of powers of variables, such as a^2*c.
import big
import ./expression { Exponent }

pub type DegreeTooLarge {}

// The exponents are by variable, and have no zeros at the end, so that `==` compares values. The
// order is that of a dictionary, in which a^2 > a*b > a > b > 1.
pub type Monomial { pub readonly exponents: List<Exponent> = [] }

pub Monomial is Ordered

// A whole number for each variable. Variables past the end of the list are 0.
pub spec data Values { numbers: List<Int> }

pub spec fn Values.of_variable(self, variable: Int) -> Int {
  if 0 <= variable < @numbers.size { @numbers[variable] } else { 0 }
}

pub spec fn Monomial.value_at(self, values: Values) -> Int {
  @value_of_first(@exponents.size, values)
}

// The product of the powers of the first `count` variables.
pub spec fn Monomial.value_of_first(self, count: Int, values: Values) -> Int {
  if count <= 0 { return 1 }
  exponent = if count <= @exponents.size { @exponents[count - 1] } else { 0 }
  @value_of_first(count - 1, values) * big.power(values.of_variable(count - 1), exponent)
}

pub fn Monomial.one() -> Monomial {
  claim every values: Values { result.value_at(values) == 1 }

  Monomial {}
}

pub fn Monomial.variable(variable: Size) -> Monomial {
  claim every values: Values { result.value_at(values) == values.of_variable(variable) }

  var exponents = List<Exponent>.filled(variable, 0)
  exponents.push(1)
  monomial = Monomial { exponents }
  prove every values: Values { monomial.value_of_first(variable, values) == 1 } by {
    zeros_give_one(monomial, variable, values)
  }

  monomial
}

pub fn Monomial.of(take exponents: List<Exponent>) -> Monomial {
  while exponents.last() == 0 { _ = exponents.pop() }
  Monomial { exponents }
}

// Returns every monomial in `count` variables with a degree from `low` to `high`, in rising order.
pub fn all_between(count: Size, low: Int, high: Int) -> List<Monomial> {
  var found: List<List<Exponent>> = [[]]
  for variable in 0..count {
    var longer = List<List<Exponent>>()
    for start in found {
      least = if variable == count - 1 { max(low - start.sum(), 0) } else { 0 }
      for exponent in least..=high - start.sum() { longer.push(start + [exponent]) }
    }

    found = longer
  }

  found.filter(each => low <= each.sum() <= high).map(each => Monomial.of(each))
}

pub fn Monomial.exponent(self, variable: Size) -> Exponent {
  if variable < @exponents.size { @exponents[variable] } else { 0 }
}

pub fn Monomial.degree(self) -> Int { @exponents.sum() }

// Returns the multiplier and the root that make this multiplier * root^2, with the largest root.
pub fn Monomial.split_square(self) -> (Monomial, Monomial) {
  (Monomial.of(@exponents.map(each => each % 2)), Monomial.of(@exponents.map(each => each / 2)))
}

pub fn Monomial.mul(self, other: Monomial) -> Monomial {
  claim if succeeds {
    every values: Values {
      result.value_at(values) == @value_at(values) * other.value_at(values)
    }
  }

  count = max(@exponents.size, other.exponents.size)
  var exponents = List<Exponent>()
  for variable in 0..count {
    sum = Exponent.of(@exponent(variable) + other.exponent(variable)) else fail DegreeTooLarge {}
    exponents.push(sum)
  }

  product = Monomial { exponents }
  prove every values: Values {
    product.value_at(values) == @value_at(values) * other.value_at(values)
  } by {
    values_multiply(self, other, product, count, values)
    missing_exponents_are_zero(self, count, values)
    missing_exponents_are_zero(other, count, values)  // Either factor may be the shorter.
  }

  product
}

proof fn zeros_give_one(monomial: Monomial, count: Int, values: Values) {
  require count <= monomial.exponents.size, every i in 0..count { monomial.exponents[i] == 0 }
  claim monomial.value_of_first(count, values) == 1
}

proof fn missing_exponents_are_zero(monomial: Monomial, count: Int, values: Values) {
  require count >= monomial.exponents.size
  claim monomial.value_of_first(count, values) == monomial.value_at(values)
}

proof fn values_multiply(a: Monomial, b: Monomial, product: Monomial, count: Int, values: Values) {
  require 0 <= count <= product.exponents.size
  require every i in 0..count { product.exponents[i] == a.exponent(i) + b.exponent(i) }
  claim product.value_of_first(count, values)
    == a.value_of_first(count, values) * b.value_of_first(count, values)

  if count > 0 {
    values_multiply(a, b, product, count - 1, values)
    big.exponents_add(values.of_variable(count - 1), a.exponent(count - 1), b.exponent(count - 1))
  }
}
