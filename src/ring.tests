import ./helpers { pair, played }
import ./stance { cut }
import ./taps { all_taps }

fn even_ring() -> Ring { Ring(cut(4, 4, 4), cut(4, 4, 4)) }

test "either player's tap moves both wrestlers" {
  calm = even_ring().after(pair("A1", "E1"))
  jolted = even_ring().after(each(pair("A2", "E1"), pair("A1", "A1")))
  side = each(Side.all)
  expect jolted.position(side) > calm.position(side)
  expect jolted.west.lean > calm.west.lean and jolted.east.lean < calm.east.lean
}

test "a wrestler who is thrown forward can end up leaning on his opponent" {
  ring = even_ring().after(pair("A3", "B3"))
  expect ring.west.needs_support() and not ring.has_fall()
}

test "the same jolts fell narrow feet, and nothing moves after the fall" (taps: Taps) {
  fallen = Ring(cut(4, 1, 1), cut(4, 4, 1)).after(pair("A3", "B3"))
  expect fallen.fall(:west) == :on_face
  expect fallen.after(taps) == fallen
}

test "swapped wrestlers end in mirrored places" (
  first: Stance,
  second: Stance,
  script: List<Taps>,
) {
  var ring = Ring(first, second), swapped = Ring(second, first)
  for taps in script {
    ring = ring.after(taps)
    swapped = swapped.after(taps.mirrored())
    expect swapped == ring.mirrored()
    expect ring.position(:west) + first.half_base() <= ring.position(:east) - second.half_base()
  }
}

// The proof keeps their feet apart. Their bodies are straight, so it's enough to look once more, at
// the height of the shorter one's shoulder.
fn are_bodies_apart(ring: Ring) -> Bool {
  height = min(ring.west.stance.shoulder_height(), ring.east.stance.shoulder_height())
  ring.west.body_at(height) < -ring.east.body_at(height)
}

test "nobody leans through his opponent" (west: Stance, east: Stance, script: List<Taps>) {
  ring = played(west, east, script).ring
  for west_tap in all_taps {
    for east_tap in all_taps {
      expect are_bodies_apart(ring.after(Taps { west: west_tap, east: east_tap }))
    }
  }
}

// Random taps seldom get this close. A search over every pair of stances found these.
test "wrestlers who are driven toe to toe stop there" {
  var ring = Ring(cut(1, 5, 1), cut(9, 2, 1))
  for taps in [
    pair("B3", "D3"),
    pair("B3", "D1"),
    pair("B3", "E1"),
    pair("B1", "B2"),
    pair("A3", "B1"),
    pair("C3", "C3"),
  ] {
    ring = ring.after(taps)
  }

  expect ring.position(:east) - ring.position(:west) == (8 + 5) * mm
  expect are_bodies_apart(ring)
}
