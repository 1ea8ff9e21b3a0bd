import ./helpers { bout_after, bout_skipping_endings, pair, ring_after }
import ./stance { cut }
import ./taps { all_taps }

fn even_ring() -> Ring { Ring(cut(4, 4, 4), cut(4, 4, 4)) }

test "either player's tap moves both wrestlers" {
  calm = even_ring().after(pair("A1", "E1"))
  jolted = even_ring().after(each(pair("A2", "E1"), pair("A1", "A1")))
  side = each(Side.all)
  expect jolted.position(side) > calm.position(side)
  expect jolted.west.lean > calm.west.lean and jolted.east.lean < calm.east.lean
}

test "a wrestler who is thrown forward can end up leaning on his opponent" {
  ring = even_ring().after(pair("A3", "B3"))
  expect ring.west.needs_support() and not ring.has_fall()
}

test "hard taps from behind fell narrow feet, and nothing moves after the fall" (taps: Taps) {
  fallen = Ring(cut(4, 1, 1), cut(4, 4, 1)).after(pair("A3", "B3"))
  expect fallen.fall(:west) == :on_face
  expect fallen.after(taps) == fallen
}

test "swapped wrestlers end in mirrored places" (
  first: Stance,
  second: Stance,
  script: List<Taps>,
) {
  mirrored_script = script.map(taps => taps.mirrored())
  for done in 1..=script.size {
    ring = ring_after(first, second, script[..done])
    expect ring_after(second, first, mirrored_script[..done]) == ring.mirrored()
    expect ring.position(:west) + first.half_base() <= ring.position(:east) - second.half_base()
  }
}

// The proof keeps their feet apart. Their bodies are straight, so it's enough to look once more, at
// the height of the shorter one's shoulder.
fn are_bodies_apart(ring: Ring) -> Bool {
  height = min(ring.west.stance.shoulder_height(), ring.east.stance.shoulder_height())
  ring.west.body_at(height) < -ring.east.body_at(height)
}

test "nobody leans through his opponent" (west: Stance, east: Stance, script: List<Taps>) {
  ring = bout_skipping_endings(west, east, script).ring
  for west_tap in all_taps {
    for east_tap in all_taps {
      expect are_bodies_apart(ring.after(Taps { west: west_tap, east: east_tap }))
    }
  }
}

// Random taps seldom get this close. A search over every pair of stances found these.
test "wrestlers who are driven toe to toe stop there" {
  ring = bout_after(cut(1, 5, 1), cut(9, 2, 1), "B3/D3 B3/D1 B3/E1 B1/B2 A3/B1 C3/C3").ring
  expect ring.position(:east) - ring.position(:west) == (8 + 5) * mm
  expect are_bodies_apart(ring)
}
