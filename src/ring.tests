import ./helpers { pair }
import ./stance { cut }

fn even_ring() -> Ring { Ring(cut(4, 4, 4), cut(4, 4, 4)) }

test "either player's tap moves both wrestlers" {
  calm = even_ring().after(pair("A1", "E1"))
  jolted = even_ring().after(each(pair("A2", "E1"), pair("A1", "A1")))
  side = each(Side.all)
  expect jolted.position(side) > calm.position(side)
  expect jolted.west.lean > calm.west.lean and jolted.east.lean < calm.east.lean
}

test "a wrestler who is thrown forward can end up leaning on his opponent" {
  ring = even_ring().after(pair("A3", "B3"))
  expect ring.west.needs_support() and not ring.has_fall()
}

test "the same jolts fell narrow feet, and nothing moves after the fall" (taps: Taps) {
  fallen = Ring(cut(4, 1, 1), cut(4, 4, 1)).after(pair("A3", "B3"))
  expect fallen.fall(:west) == :on_face
  expect fallen.after(taps) == fallen
}

test "swapped wrestlers end in mirrored places" (
  first: Stance,
  second: Stance,
  script: List<Taps>,
) {
  var ring = Ring(first, second), swapped = Ring(second, first)
  for taps in script {
    ring = ring.after(taps)
    swapped = swapped.after(taps.mirrored())
    expect swapped == ring.mirrored()
    expect ring.position(:west) + first.half_base() <= ring.position(:east) - second.half_base()
  }
}
