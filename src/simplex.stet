// Finds positive weights that mix some columns into a target, by the first phase of the simplex
// method. Floating point only guides its choices, so the weights are exact.
import big { Integer }
import ./effort { Effort }
import ./fraction { Fraction }

pub data Entry { row: Size, value: Integer }

// The entries of a column that aren't zero.
pub type Column = List<Entry>

pub data Weight { column: Size, amount: Fraction }

// Returns none only if there are no such weights. Columns that aren't needed are left out.
pub fn solve(columns: [Column], target: [Integer]) -> List<Weight>? {
  directions = columns.map(column => unit_length(column))
  entry_count = columns.sum(column => column.size)
  var tableau = Tableau(target)
  while tableau.rows.any(row => row.column is none and not row.value.is_zero()) {
    Effort.spend(effort.per_priced_entry * F64(entry_count))
    entering = try most_useful(columns, directions, tableau.prices())
    tableau.enter(entering, columns[entering])
  }

  var weights = List<Weight>()
  for row in tableau.rows {
    if row.column is some(column) and not row.value.is_zero() {
      amount = Fraction { numerator: row.value, denominator: copy tableau.determinant }
      weights.push(Weight { column, amount: amount.reduced() })
    }
  }

  weights.sorted_by(weight => weight.column)
}

// A member of the basis, with its weight and its row of the basis's inverse. If it has no column,
// it's a stand-in for a part of the target that hasn't been matched yet.
data Row { column: Size?, value: Integer, inverse: List<Integer> }

// Every number in the rows is multiplied by the basis's determinant, which keeps it whole.
type Tableau { rows: List<Row>, determinant: Integer }

fn Tableau.new(target: [Integer]) -> Tableau {
  rows = List.filled_by(target.size, at => {
    var inverse = List.filled(target.size, Integer.from_int(0))
    inverse[at] = Integer.from_int(if target[at].negative { -1 } else { 1 })
    Row { column: none, value: target[at].abs(), inverse }
  })

  Tableau { rows, determinant: fraction.one() }
}

// A column reduces what's unmatched if its product with these prices is positive.
fn Tableau.prices(self) -> List<Integer> {
  var prices = List.filled(@rows.size, Integer.from_int(0))
  for row in @rows {
    if row.column is not none { continue }
    for at, number in row.inverse {
      if not number.is_zero() { prices[at] = prices[at].add(number) }
    }
  }

  prices
}

fn dot(numbers: [Integer], column: Column) -> Integer {
  var total = Integer.from_int(0)
  for entry in column {
    if not numbers[entry.row].is_zero() { total = total.add(numbers[entry.row].mul(entry.value)) }
  }

  total
}

// Of columns that are about as useful, this takes the first, so put the simplest first.
fn most_useful(columns: [Column], directions: [List<Rough>], prices: [Integer]) -> Size? {
  rough_prices = proportions(prices)
  var best: Size? = none, best_gain = 1e-12
  for at, direction in directions {
    var gain = 0.0
    for entry in direction { gain += rough_prices[entry.row] * entry.value }
    if gain > best_gain * 1.000001 { (best, best_gain) = (at, gain) }
  }

  if best is some(at) and dot(prices, columns[at]).sign() > 0 { return at }
  columns.find_where(column => dot(prices, column).sign() > 0)
}

// Divides numbers by the largest of them, so that they fit in floats.
pub fn proportions(numbers: [Integer]) -> List<F64> {
  var largest = fraction.one()
  for number in numbers {
    if number.magnitude.compare(largest.magnitude) > 0 { largest = number.abs() }
  }

  numbers.map(number => number.divide_to_float(largest) else panic("it's from -1 to 1"))
}

// It has its own row, so that the search for a column needn't read the far larger exact entries.
data Rough { row: Size, value: F64 }

fn unit_length(column: Column) -> List<Rough> {
  values = proportions(column.map(entry => entry.value))
  length = values.sum(value => value * value).sqrt()
  List.filled_by(column.size, at => Rough { row: column[at].row, value: values[at] / length })
}

fn Tableau.enter(edit self, entering: Size, column: Column) {
  rates = @rows.map(row => dot(row.inverse, column))
  leaving = @first_to_run_out(rates)
  pivot = @rows[leaving]
  steps_per_number =
    effort.multiplications_per_update * effort.to_multiply(effort.bits(@determinant))
  for at, rate in rates {
    if at == leaving or (rate.is_zero() and rates[leaving] == @determinant) { continue }
    step = Elimination { keep: rates[leaving], remove: rate, divisor: @determinant }
    edit row = @rows[at]
    step.apply(edit row.value, pivot.value)
    for k, number in pivot.inverse { step.apply(edit row.inverse[k], number) }
    Effort.spend(F64(row.inverse.count(number => not number.is_zero())) * steps_per_number)
  }

  @rows[leaving].column = entering
  @determinant = rates[leaving]
}

// One row's part in Bareiss's elimination, in which every division is exact.
data Elimination { keep: read Integer, remove: read Integer, divisor: read Integer }

fn Elimination.apply(self, edit number: Integer, in_pivot_row: Integer) {
  removes_nothing = @remove.is_zero() or in_pivot_row.is_zero()
  if number.is_zero() and removes_nothing { return }
  var scaled = number.mul(@keep)
  if not removes_nothing { scaled = scaled.sub(in_pivot_row.mul(@remove)) }
  number = fraction.divide_exactly(scaled, @divisor)
}

fn Tableau.first_to_run_out(self, rates: [Integer]) -> Size {
  var first: Size? = none
  for at, rate in rates {
    if rate.sign() <= 0 { continue }
    if first is some(other) and runs_out_before(@rows[other], rates[other], @rows[at], rate) {
      continue
    }

    first = at
  }

  first else panic("a useful column uses up a stand-in")
}

// Ties are common. Breaking them by the rows of the inverse means that no basis ever comes back.
fn runs_out_before(a: Row, a_rate: Integer, b: Row, b_rate: Integer) -> Bool {
  var order = a.value.mul(b_rate).compare(b.value.mul(a_rate)), at = 0
  while order == 0 {
    order = a.inverse[at].mul(b_rate).compare(b.inverse[at].mul(a_rate))
    at += 1
  }

  order < 0
}
