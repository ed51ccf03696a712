// Finds the matrix for 1, x and x^2 that gives the quartic with these coefficients, lowest first.
fn quartic(coefficients: [F64; 5]) -> Text {
  var cells = List<Cell>()
  for i in 0..3 {
    for j in 0..3 { cells.push(Cell { i, j, row: i + j, value: 1.0 }) }
  }

  solution = solve([Block { size: 3, cells }], coefficients) else return "none"
  rows = solution.matrices[0].map(row => row.map(x => "{(x * 10.0).round() + 0.0}").join(" "))
  "{if solution.is_definite { "definite" } else { "singular" }}, in tenths: {rows.join(", ")}"
}

test quartic {
  [1.0, 0.0, 0.0, 0.0, 1.0]  => "definite, in tenths: 10 0 -6, 0 12 0, -6 0 10"
  [1.0, 0.0, -2.0, 0.0, 1.0] => "singular, in tenths: 10 0 -10, 0 0 0, -10 0 10"
  [1.0, 0.0, -2.1, 0.0, 1.0] => "none"
}

test "equations that contradict each other have no solution" {
  cells = List.filled_by(2, row => Cell { i: 0, j: 0, row, value: 1.0 })
  expect solve([Block { size: 1, cells }], [1.0, 0.5]) is none
  expect solve([Block { size: 1, cells }], [0.5, 0.5]) is not none
}
