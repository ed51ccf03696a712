// The equations that a proof's weights have to meet. There's one for each monomial and its images,
// which says that their coefficients add up to the same as the target's. If the problem has
// equations of its own, these first replace some monomials, which then need no equation.
import big { Integer }
import ./effort { Effort }
import ./fraction
import ./goal { Goal }
import ./ideal { Ideal, Multiple }
import ./monomial { Monomial }
import ./polynomial { Polynomial, Term }
import ./simplex { Column, Entry }
import ./symmetry { Symmetry }

// Every column is multiplied by `scale`, which keeps the replacements whole.
pub type Equations {
  symmetry: Symmetry,
  rows: Map<Monomial, Size> = Map(),
  replacements: Map<Monomial, Column> = Map(),
  pub readonly scale: Integer,
  pub readonly count: Size = 0,
}

pub fn Equations.new(goal: Goal) -> Equations {
  symmetry = goal.symmetry
  var representatives = Map<Monomial, Monomial>()
  zeros = Ideal.of(goal.multiples.map(multiple => {
    for term in multiple.total.terms {
      if representatives.has(term.monomial) { continue }
      chosen = symmetry.representative(term.monomial)
      for image in symmetry.monomial_images(chosen) { representatives[image] = chosen }
    }

    terms = multiple.total.terms.map(term => {
      Term { ..term, monomial: representatives.get(term.monomial) else panic("it was just added") }
    })

    Multiple { total: Polynomial.of(terms) }
  }))

  divisions =
    zeros.replaced().map(each => (each, zeros.divide(Polynomial.single(fraction.one(), each))))
  var scale = fraction.one()
  for (_, division) in divisions { scale = fraction.lcm(scale, division.scale) }
  var equations = Equations { symmetry, scale }
  for (replaced, division) in divisions {
    column = division.remainder.scaled(fraction.divide_exactly(scale, division.scale)).terms
      .map(term => {
        Entry { row: equations.row(term.monomial), value: term.coefficient }
      })

    for image in symmetry.monomial_images(replaced) { equations.replacements[image] = column }
  }

  equations
}

// Returns what the polynomial adds to each equation. A new monomial gets a new equation.
pub fn Equations.column(edit self, polynomial: Polynomial) -> Column {
  var totals = Map<Size, Integer>()
  for term in polynomial.terms {
    if @replacements.get(term.monomial) is some(replacement) {
      for entry in replacement {
        add_to(edit totals, entry.row, entry.value.mul(term.coefficient))
      }
    } else {
      add_to(edit totals, @row(term.monomial), @scale.mul(term.coefficient))
    }
  }

  Effort.spend(effort.per_column_term * F64(polynomial.terms.size + totals.size))
  entries = totals.map((row, value) => Entry { row, value })
  entries.filter(entry => not entry.value.is_zero()).sorted_by(entry => entry.row)
}

fn add_to(edit totals: Map<Size, Integer>, row: Size, amount: Integer) {
  edit total = totals.get_or_insert(row, Integer.from_int(0))
  total = total.add(amount)
}

fn Equations.row(edit self, monomial: Monomial) -> Size {
  if @rows.get(monomial) is some(row) { return row }
  for image in @symmetry.monomial_images(monomial) { @rows[image] = @count }
  @count += 1
  @count - 1
}

// Returns a value for every equation so far.
pub fn Equations.dense(self, column: Column) -> List<Integer> {
  var values = List.filled(@count, Integer.from_int(0))
  for entry in column { values[entry.row] = entry.value }
  values
}
