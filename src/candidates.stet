// Generates squares with few terms and small coefficients, as a person would try them.
import ./family { Family }
import ./fraction { Fraction }
import ./monomial { Monomial }
import ./polynomial { Polynomial }

// A round that would have more candidates than this in one family leaves that family's pairs out.
const max_pairs = 20_000

// The term multiplier * base^2.
pub data Square { multiplier: Monomial, base: Polynomial }

pub fn squares_in(family: Family, bases: [Polynomial]) -> List<Square> {
  bases.map(base => Square { multiplier: family.multiplier, base })
}

// Each round has the candidates of those before it. It adds pairs of short bases, in these ratios.
pub table Round | ratios: List<(Int, Int)> {
  single        | []
  pairs         | [(1, 1)]
  uneven_pairs  | [(1, 1), (1, 2), (2, 1)]
}

pub fn simple(family: Family, round: Round) -> List<Square> {
  short = short_bases(family.basis)
  squares_in(family, short + pairs(short, round.ratios))
}

// Returns the basis, and what's no longer once two of its members have canceled a term. So a - c
// and b - c also give a - b.
fn short_bases(basis: [Polynomial]) -> List<Polynomial> {
  var found = Set.of(basis)
  for at, first in basis {
    for second in basis[..at] {
      for term in first.terms {
        shared = second.coefficient(term.monomial)
        if shared.is_zero() { continue }
        (a, b) = (Fraction.whole(shared), Fraction.whole(term.coefficient.neg()))
        base = polynomial.combine(a, first, b, second)
        if base.terms.size <= max(first.terms.size, second.terms.size) { found.add(base) }
      }
    }
  }

  found.keys()
}

// Returns the sum and the difference of each two bases, in each ratio.
pub fn pairs(bases: [Polynomial], ratios: [(Int, Int)]) -> List<Polynomial> {
  if bases.size * (bases.size - 1) * ratios.size > max_pairs { return [] }
  var found = Set<Polynomial>()
  for at, first in bases {
    for second in bases[..at] {
      for (a, b) in ratios {
        found.add(polynomial.combine(Fraction(a), first, Fraction(-b), second))
        found.add(polynomial.combine(Fraction(a), first, Fraction(b), second))
      }
    }
  }

  found.keys()
}
