test "a dot product covers every entry" (size: u8) {
  counting = List.filled_by(size, at => F64(at + 1))
  expect dot(counting, List.filled(size, 2.0)) == F64(Int(size) * (Int(size) + 1))
}

test "2x^2 + 4xy + 4y^2 is 4(x/2 + y)^2 + x^2" {
  expect layers([[2.0, 2.0], [2.0, 4.0]]) == [
    Layer { pivot: 1, weight: 4.0, vector: [0.5, 1.0] },
    Layer { pivot: 0, weight: 1.0, vector: [1.0, 0.0] },
  ]
}

test "the smallest eigenvalue of this matrix is 1" {
  matrix: Matrix = [[2.0, 1.0], [1.0, 2.0]]
  expect is_above(matrix, 0.99) and not is_above(matrix, 1.01)
}
