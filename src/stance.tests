test "a cut may use all of the paper, or less" {
  expect cut(10, 1, 1).height == 10
  expect cut(1, 1, 1).arms == 1
}

test "a cut that's over the allowance is refused, however large" {
  expect cut(4, 4, 5) fails :too_much_paper
  expect cut(Int.max_value(), Int.max_value(), 3) fails :too_much_paper
}

test "a missing or negative part can't pay for another" {
  expect cut(6, 6, 0) fails :missing_part
  expect cut(-8, 10, 10) fails :missing_part
}

test "an even cut's body has the expected sizes and angles" {
  even = cut(4, 4, 4)
  expect (even.shoulder_height(), even.half_base(), even.reach()) == (50 * mm, 7 * mm, 40 * mm)
  expect (even.resting_lean(), even.tipping_angle()) == (5200, 18 * degree)
}

test "every wrestler can stand by himself" (stance: Stance) {
  expect stance.resting_lean() < stance.tipping_angle()
}
