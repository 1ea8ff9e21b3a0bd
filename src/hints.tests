import ./helpers { calm_bout, pair, tap }
import ./stance { cut }

fn opening() -> Bout { Bout(cut(5, 4, 3), cut(3, 6, 3)) }

test "hints are numbered from 1 to 3, and then there are none left" {
  hat = computer.plan(opening(), :east)
  expect [0, 1, 2, 3].map(used => coach(opening(), :west, hat, used)) == [
    Coaching.given(Hint { number: 1, suggestion: tap("D2"), risk: 0 }),
    :given(Hint { number: 2, suggestion: tap("D2"), risk: 0 }),
    :given(Hint { number: 3, suggestion: tap("D2"), risk: 0 }),
    :none_left,
  ]
}

test "there's no hint when every ticket is on one tap" (only: Tap, used: HintsUsed) {
  expect coach(opening(), :west, List.filled(1000, only), used)
    == if used == 3 { :none_left } else { :would_give_away }
}

test "one ticket on another tap is doubt enough for a hint" {
  var hat = List.filled(1000, tap("C3"))
  hat[each(0, 500, 999)] = tap("C2")
  expect coach(opening(), :west, hat, 0) is :given(_)
}

test "a draw isn't a loss, whether both fall or the judges tie" {
  last = calm_bout(exchanges: 14)
  (bout, taps) =
    each((Bout(cut(4, 4, 4), cut(4, 4, 4)), pair("C3", "C3")), (last, pair("A1", "E1")))
  expect bout.after(taps).verdict() == :drawn
  expect not loses_at_once(bout, :west, taps.west, taps.east)
}
