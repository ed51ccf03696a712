const names: List<Text> = ["A", "a", "l", "x1", "x10"]

test "each name is matched whole, with its case, in any order and any number of times" {
  expect read([], names) == []
  expect read(["x10, a", "a"], names) == [1, 4]
  expect read(["x1"], names) == [3]
  expect read([each("all", "a, all")], names) == [0, 1, 2, 3, 4]
}

test "anything else is refused, even beside all" {
  name = each("x", "al", "All", "a l", "")
  expect read(["all", "a,{name}"], names) fails UnknownName { name }
}
