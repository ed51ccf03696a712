fn shown(number: Fraction?) -> Text { number.map(each => "{each}") else "none" }

test "a nearby fraction is as simple as the tolerance allows" {
  expect shown(near(3.14159265, 0.5)) == "3"
  expect shown(near(-3.14159265, 0.01)) == "-22/7"
  expect shown(near(3.14159265, 1e-6)) == "355/113"
  expect shown(near(1.23456e30, 0.01)) == "123{"0".repeat(28)}"
  expect shown(near(-4.1e-21, 0.5)) == "-1/2{"0".repeat(20)}"
}

test "a fraction is recognized through noise, and an irrational number isn't" {
  expect shown(recognized(2.0 / 7.0 + 1e-7, 3000.0)) == "2/7"
  expect shown(recognized(-1e-7, 3000.0)) == "0"
  expect shown(recognized(F64(2).sqrt(), 30.0)) == "none"
}

test "rounding to a multiple" { expect shown(to_multiple(-0.7, 4)) == "-3/4" }

test "a float that's out of range has no fraction" {
  x = each(F64.infinity(), F64.infinity() - F64.infinity())
  expect near(x, 0.1) is none and to_multiple(x, 2) is none and to_multiple(1e300, 2) is none
}
