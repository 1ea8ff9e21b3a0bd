import ./helpers { bout_ended_by_repeating, pair }
import ./stance { cut }

test "a bout never starts already over" (west: Stance, east: Stance) {
  expect not Bout(west, east).is_over()
}

test "twins who mirror each other's taps draw" (stance: Stance, taps: Taps) {
  expect bout_ended_by_repeating(stance, stance, Taps { ..taps, east: taps.west.mirrored() })
      .verdict()
    == :drawn
}

test "the judges give a stalled bout to whoever has advanced further" {
  bout = bout_ended_by_repeating(cut(4, 4, 4), cut(4, 4, 4), pair("A2", "E1"))
  expect bout.exchanges == 15 and not bout.is_down(:east)
  expect bout.ring.position(:west).abs() < bout.ring.position(:east)
  expect bout.verdict() == :won_by(:west)
}

test "the judges give the east side a bout that it leads, and call a tie a draw" {
  even = cut(4, 4, 4)
  expect bout_ended_by_repeating(even, even, pair("A1", "E2")).verdict() == :won_by(:east)

  tied = bout_ended_by_repeating(even, even, pair("A1", "E1"))
  expect tied.exchanges == 15 and not tied.is_down(:west) and tied.verdict() == :drawn
}

test "a fall ends the bout at once" {
  bout = bout_ended_by_repeating(cut(4, 4, 4), cut(10, 1, 1), pair("C3", "C3"))
  expect bout.exchanges == 1 and bout.ring.fall(:east) == :on_back
  expect bout.verdict() == :won_by(:west)
}

test "two falls on the same bounce are a draw" {
  bout = bout_ended_by_repeating(cut(4, 4, 4), cut(4, 4, 4), pair("C3", "C3"))
  expect bout.is_down(:west) and bout.is_down(:east) and bout.verdict() == :drawn
}
