fn ratio(top: Int, bottom: Int) -> Fraction {
  Fraction(top).times(Fraction(bottom).inverse() else panic("the test divides by zero"))
}

test "fractions are printed in lowest terms" {
  expect "{ratio(6, -4)}" == "-3/2"
  expect "{ratio(1, 6).plus(ratio(1, 3))}" == "1/2"
  expect "{ratio(2, 3).times(ratio(3, 2))}" == "1"
  expect "{ratio(1, 3).plus(ratio(-1, 3)).times_sign(:minus)}" == "0"
}

test "numbers may outgrow a machine word" {
  large = Fraction.from_digits("18446744073709551616") else panic("those are digits")
  expect "{large.times(large).plus(ratio(1, 3))}" == "1020847100762815390390123822295304634369/3"
}

test "equal values compare equal" (top: i16, bottom: i16, common: i16) {
  if bottom == 0 or common == 0 { return }
  expect ratio(Int(top) * common, Int(bottom) * common) == ratio(top, bottom)
}

expect Fraction(0).inverse() is none
