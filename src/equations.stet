// The equations that a proof's weights have to meet. There's one for each monomial and its images,
// which says that their coefficients add up to the same as the target's.
import big { Integer }
import ./monomial { Monomial }
import ./polynomial { Polynomial }
import ./simplex { Column, Entry }
import ./symmetry { Symmetry }

pub type Equations { symmetry: Symmetry, rows: Map<Monomial, Size>, pub readonly count: Size }

pub fn Equations.new(take symmetry: Symmetry) -> Equations {
  Equations { symmetry, rows: Map(), count: 0 }
}

// Returns what the polynomial adds to each equation. A new monomial gets a new equation.
pub fn Equations.column(edit self, polynomial: Polynomial) -> Column {
  var totals = Map<Size, Integer>()
  for term in polynomial.terms {
    edit total = totals.get_or_insert(@row(term.monomial), Integer.from_int(0))
    total = total.add(term.coefficient)
  }

  entries = totals.map((row, value) => Entry { row, value })
  entries.filter(entry => not entry.value.is_zero()).sorted_by(entry => entry.row)
}

fn Equations.row(edit self, monomial: Monomial) -> Size {
  if @rows.get(monomial) is some(row) { return row }
  for image in @symmetry.monomial_images(monomial) { @rows[image] = @count }
  @count += 1
  @count - 1
}

// Returns a value for every equation so far.
pub fn Equations.dense(self, column: Column) -> List<Integer> {
  var values = List.filled(@count, Integer.from_int(0))
  for entry in column { values[entry.row] = entry.value }
  values
}
