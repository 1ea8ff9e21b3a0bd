import ./helpers { calm_bout }
import ./stance { cut }

test "the scoring weighs ground against lean" {
  // Both are 30 mm back. Their leans are 28% and 6% of their limits.
  opening = Bout(cut(4, 4, 4), cut(5, 6, 1))
  expect footing(opening, :west) == -30_000 - 28 * 226
  expect worth(opening, :west) == 6 * 182 - 28 * 226

  // After six exchanges, ground counts double.
  later = calm_bout(exchanges: 6)
  expect later.exchanges == 6
  expect later.ring.west.ground == -25_518 and 100 * later.ring.west.lean / 18_000 == 36
  expect footing(later, :west) == 2 * -25_518 - 36 * 242
}
