fn numbers(day: Day) -> List<(Int, Int)> {
  pairings(day).map(pairing => (Int(pairing.lower), Int(pairing.higher)))
}

expect wrestlers[1..].map(wrestler => rival(wrestler).name).join(" ")
  == "ox crane pagoda mantis tortoise crab"

expect numbers(1) == [(2, 7), (3, 6), (4, 5)]
expect numbers(7) == [(1, 7), (2, 6), (3, 5)]
expect List.filled_by(7, gone => resting(gone + 1)) == [1, 5, 2, 6, 3, 7, 4]

test "from day 2, the player's bout comes first, against each rival in turn" {
  day = each(2..8)
  expect numbers(day)[0] == (1, day)
}

test "each day, everyone but the one who rests has one bout" {
  day = each(1..8)
  for wrestler in wrestlers {
    bouts = pairings(day).count(pairing => pairing.has(wrestler))
    expect bouts == if wrestler == resting(day) { 0 } else { 1 }
  }
}

test "every two wrestlers meet once" {
  all = List.filled_by(7, gone => numbers(gone + 1)).flat_map(day => copy day)
  expect all.size == 21 and Set.of(all).size == 21
}
