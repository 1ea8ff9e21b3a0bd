import ./taps { Spot, Strength }

test "any stance can be typed" (stance: Stance) {
  gap = each(" ", ", ", "\t ")
  expect parse_stance("{stance.height}{gap}{stance.feet}{gap}{stance.arms}") == stance
}

test "a stance is exactly three whole numbers" {
  line = each("", "4 4", "1 1 1 1", "4 4 x", "4 x 4 4", "3.5 4 4", "99999999999999999999 1 1")
  expect parse_stance(line) fails Mistake {
    advice: "Type three whole numbers that add up to 12 or less, such as 4 4 4.",
  }
}

test "a bad cut says what's wrong with it" {
  expect parse_stance("5 4 4") fails Mistake {
    advice: "That takes more paper than your 12 squares.",
  }

  expect parse_stance("0 6 6") fails Mistake {
    advice: "Height, feet and arms each need at least 1 square.",
  }
}

test "every tap can be typed" {
  (letter, spot) = each(("a", Spot.a), ("b", :b), ("c", :c), ("d", :d), ("e", :e))
  (ending, strength) = each(
    ("1", Strength.soft),
    ("2", :firm),
    ("3", :hard),
    (" soft", :soft),
    (" firm", :firm),
    (" hard", :hard),
  )
  expect parse_tap("{letter}{ending}") == Tap { spot, strength }
}

test "a strength is a number or a word" {
  expect parse_tap(each("d3", "d 3", "d hard")) == Tap { spot: :d, strength: :hard }
}

test "a line that isn't one spot and one strength isn't a tap" {
  expect parse_tap(each("", "b", "2", "b0", "b4", "f1", "b22", "b2 c1", "é1")) fails Mistake { .. }
}
