import ./taps { Taps, all_taps }

test "each of the six rivals is entered about as often" {
  var rng = random.new(1), entered = List<Rival>()
  for _ in 0..6000 { entered.push(pick_rival(edit rng)) }

  expect Set.of(entered.map(rival => rival.stance())).size == 6
  for rival in Rival.all { expect 900 < entered.count(other => other == rival) < 1100 }
}

test "taps are drawn about as often as their tickets say" {
  bout = Bout(cut(4, 4, 4), Rival.crane.stance())
  var rng = random.new(1), drawn = List<Tap>()
  for _ in 0..100 { drawn.push(pick_tap(bout, :east, none, edit rng).tap) }

  hat = computer.plan(bout, :east).hat
  expect Set.of(drawn).size > 1
  for tap in all_taps {
    percent = hat.count(other => other == tap) / 10
    expect (drawn.count(other => other == tap) - percent).abs() <= 12
  }
}

test "the computer beats a player who taps at random in most bouts" {
  set_time_limit(120s)
  var rng = random.new(1), wins = 0
  for _ in 0..30 {
    var bout = Bout(cut(4, 4, 4), pick_rival(edit rng).stance())
    while not bout.is_over() {
      east = pick_tap(bout, :east, none, edit rng).tap
      bout = bout.after(Taps { west: all_taps[rng.below(all_taps.size)], east })
    }

    if bout.verdict() == :won_by(:east) { wins += 1 }
  }

  expect wins >= 20
}

test "two rivals fight to the end, each drawing from its usual hat" (west: Rival, east: Rival) {
  seed = 6 * Int(west) + Int(east)
  var model_rng = random.new(seed), bout = Bout(west.stance(), east.stance())
  while not bout.is_over() {
    from_west = computer.plan(bout, :west).hat[model_rng.below(1000)]
    from_east = computer.plan(bout, :east).hat[model_rng.below(1000)]
    bout = bout.after(Taps { west: from_west, east: from_east })
  }

  var rng = random.new(seed)
  expect fight(west, east, edit rng) == bout
}
