import ./computer
import ./helpers { bout_skipping_endings, calm_bout, pair, plain_suggested_tap, tap }
import ./stance { Stance, cut }
import ./taps { all_taps }

fn opening() -> Bout { Bout(cut(5, 4, 3), cut(3, 6, 3)) }

test "hints are numbered from 1 to 3, and then there are none left" {
  hat = computer.plan(opening(), :east).hat
  expect [0, 1, 2, 3].map(used => coach(opening(), :west, hat, used)) == [
    Coaching.given(Hint { number: 1, suggestion: tap("D2"), risk: 0 }),
    :given(Hint { number: 2, suggestion: tap("D2"), risk: 0 }),
    :given(Hint { number: 3, suggestion: tap("D2"), risk: 0 }),
    :none_left,
  ]
}

test "there's no hint when every ticket is on one tap" (only: Tap, used: HintsUsed) {
  expect coach(opening(), :west, List.filled(1000, only), used)
    == if used == 3 { :none_left } else { :would_give_away }
}

test "one ticket on another tap is doubt enough for a hint" {
  var hat = List.filled(1000, tap("C3"))
  hat[each(0, 500, 999)] = tap("C2")
  expect coach(opening(), :west, hat, 0) is :given(_)
}

test "a draw isn't a loss, whether both fall or the judges tie" {
  last = calm_bout(exchanges: 14)
  (bout, taps) =
    each((Bout(cut(4, 4, 4), cut(4, 4, 4)), pair("C3", "C3")), (last, pair("A1", "E1")))
  expect bout.after(taps).verdict() == :drawn
  expect not loses_at_once(bout, :west, taps.west, taps.east)
}

test "the suggested tap is the plain version's" (
  west: Stance,
  east: Stance,
  script: List<Taps>,
  side: Side,
) {
  bout = bout_skipping_endings(west, east, script)
  hat = computer.plan(bout, side.other()).hat
  expect suggested_tap(bout, side, hat) == plain_suggested_tap(bout, side, hat)
}

// In the last exchange, many taps win against a hat that holds just one.
test "among equals, the suggested tap is the nearest to its own end, and then the softest" {
  bout = calm_bout(exchanges: 14)
  side = each(Side.all)
  hat = List.filled(1000, each(all_taps))
  expect suggested_tap(bout, side, hat) == plain_suggested_tap(bout, side, hat)
}
