// What the tests share: small expressions and points in three variables to generate, a short way to
// ask a question, and a way to show families of squares.
import ./expansion
import ./expression { Expression, Names, Point }
import ./family { Family }
import ./fraction { Fraction }
import ./inequality { Inequality }
import ./notation
import ./parser

pub const names: List<Text> = ["a", "b", "c"]

pub type Variable = Int where 0 <= it <= 2
pub type Small = Int where -5 <= it <= 5
pub type SmallPositive = Int where 1 <= it <= 4
pub type SmallExponent = Int where 0 <= it <= 3
pub data SmallFraction { top: Small, bottom: SmallPositive }

pub fn SmallFraction.fraction(self) -> Fraction { Fraction(@top, @bottom) }

pub type Shape =
  | number(SmallFraction)
  | variable(Variable)
  | negated(Shape)
  | sum(Shape, Shape)
  | product(Shape, Shape)
  | power(Shape, SmallExponent)

pub fn Shape.expression(self) -> Expression {
  match self {
    :number(number) => :number(number.fraction())
    :variable(variable) => :variable(variable)
    :negated(inner) => :negated(inner.expression())
    :sum(first, second) => :sum(first.expression(), second.expression())
    :product(first, second) => :product(first.expression(), second.expression())
    :power(base, exponent) => :power(base.expression(), exponent)
  }
}

pub data Place { coordinates: [SmallFraction; 3] }

pub fn Place.point(self) -> Point { Point.of(@coordinates.map(each => each.fraction())) }

// `nonnegative` has the letter of each variable that's at least 0, and `given` has a ; between
// chains of conditions.
pub fn asked(text: Str, nonnegative: Str = "", given: Str = "") -> Inequality {
  chains = given.split(';').filter(chain => not chain.is_empty()).map(chain => copy chain)
  var inequality = parser.parse(text, chains)
  for variable, name in copy inequality.names {
    if nonnegative.contains(name) { inequality.nonnegative.push(variable) }
  }

  inequality
}

// Each family is its multiplier and then its basis, as in "1: b, a; a*b: 1".
pub fn shown_families(families: [Family], variable_names: Names) -> Text {
  shown = families.map(family => {
    multiplier = expression.product_of(expansion.powers_in(family.multiplier))
    basis =
      family.basis.map(member => notation.write(expansion.to_expression(member), variable_names))
    "{notation.write(multiplier, variable_names)}: {basis.join(", ")}"
  })

  shown.join("; ")
}
