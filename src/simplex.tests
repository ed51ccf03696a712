import ./samples { Small, SmallExponent }

fn sparse(values: [Int]) -> Column {
  List
    .filled_by(values.size, row => Entry { row, value: Integer.from_int(values[row]) })
    .filter(entry => not entry.value.is_zero())
}

fn solved(columns: [[Int; 2]], target: [Int; 2]) -> Text {
  weights = solve(columns.map(column => sparse(column)), target.map(n => Integer.from_int(n)))
    else return "none"
  weights.map(weight => "{weight.amount} of {weight.column}").join(", ")
}

test solved {
  [[2, 0], [1, -3]], [1, -1] => "1/3 of 0, 1/3 of 1"
  [[1, 0], [1, 1]], [1, 2]   => "none"
  [[1, 0], [0, 0]], [0, 0]   => ""
  [[1, 1], [2, 2]], [3, 3]   => "3 of 0"
}

test "a margin that floats can't see decides the answer" {
  huge = 1_000_000_000_000_000_000
  expect solved([[huge, huge - 1], [0, 1]], [1, 1]) == "1/{huge} of 0, 1/{huge} of 1"
  expect solved([[huge, huge + 1], [0, 1]], [1, 1]) == "none"
}

test "a target that was mixed from the columns is matched exactly" (
  parts: List<([Small; 4], SmallExponent)>,
) {
  columns = parts.map(((values, _)) => sparse(values.map(value => Int(value))))
  target = List.filled_by(4, row => parts.sum(((values, amount)) => values[row] * amount))
  weights = solve(columns, target.map(n => Integer.from_int(n))) else panic("no weights were found")
  expect weights.all(weight => weight.amount.sign() > 0)
  for row, wanted in target {
    var total = Fraction(0)
    for weight in weights {
      total = total.add(weight.amount.mul(Fraction(parts[weight.column].0[row])))
    }

    expect total.compare(Fraction(wanted)) == 0
  }
}
