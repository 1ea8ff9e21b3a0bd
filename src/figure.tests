import ./helpers { pair, tap }
import ./stance { cut }
import ./taps { all_taps }

fn even(ground: Int, lean: Int = 4) -> Figure {
  Figure { stance: cut(4, 4, 4), ground: ground * mm, lean: lean * degree }
}

test "a jolt shoves away from the tap, and fades with distance" {
  expect even(5).jolt(tap("B2")) == Jolt { lift: 1000, shove: 1000 }
  expect even(-10).jolt(tap("E3")) == Jolt { lift: 1000, shove: -1000 }
  expect even(-40).jolt(tap("B3")) == Jolt { lift: 3000, shove: 0 }
}

test "every tap is felt all over the ring" {
  expect even(each(-72, 0, 72)).jolt(each(all_taps)).lift > 0
}

test "two jolts add up, or cancel" {
  expect even(5).shaken(pair("B1", "B1")) == Figure { ..even(5), ground: 6000, lean: 5868 }
  resting = Figure { ..even(0), lean: 5200 }
  expect resting.shaken(pair("B3", "D3")).lean == resting.lean
}

test "height hops and tilts further, and wide feet drag" {
  taps = pair("B2", "A1")
  plain = Figure(cut(3, 3, 3)).shaken(taps)
  tall = Figure(cut(6, 3, 3)).shaken(taps)
  expect tall.ground > plain.ground and tall.lean > plain.lean
  expect Figure(cut(3, 6, 3)).shaken(taps).ground < plain.ground
}

test "longer arms win a shoving match, and so does height" {
  plain = Figure { stance: cut(3, 3, 3), ground: -12 * mm, lean: 0 }
  strong = Figure { ..plain, stance: each(cut(3, 3, 6), cut(6, 3, 3)) }
  expect plain.pushed_by(strong).ground < strong.pushed_by(plain).ground < -12 * mm
}

test "a push and its recoil are as worked out by hand" {
  short = Figure { stance: cut(2, 4, 6), ground: -10 * mm, lean: 0 }
  tall = Figure { stance: cut(7, 3, 2), ground: -10 * mm, lean: 0 }

  // Their arms bend by 30 mm and 10 mm.
  expect short.push_on(tall) == 30_000 * 8 / 10 * 12 / 14
  expect tall.push_on(short) == 10_000 * 8 / 6 * 17 / 14

  // He takes the tall one's 16,190, and a tenth of his own 20,571.
  expect short.pushed_by(tall) == Figure { ..short, ground: -10_000 - 4196, lean: -1277 }
}

test "nobody is pushed from out of reach" { expect even(-30).pushed_by(even(-30)) == even(-30) }

test "a wrestler falls only once he's past a limit" {
  distant = even(-60)
  expect even(-30, 18).fall(distant) is none
  expect even(-30, 19).fall(distant) == :on_face
  expect even(-30, -18).fall(distant) is none
  expect even(-30, -19).fall(distant) == :on_back
  expect even(-65).fall(distant) is none
  expect even(-66).fall(distant) == :out_of_ring
}

test "an opponent holds up a forward lean, up to a point, and never a backward one" {
  close = even(0)
  expect even(-15, 35).fall(close) is none
  expect even(-15, 36).fall(close) == :on_face
  expect even(-15, -20).touches(close) and even(-15, -20).fall(close) == :on_back
}

test "either one's arms are enough to touch, once they reach the other's chest" {
  long = Figure { stance: cut(3, 3, 6), ground: -25 * mm, lean: 0 }
  short = Figure { stance: cut(3, 3, 1), ground: -25 * mm, lean: 0 }
  expect not long.touches(short) and not short.touches(long)

  nearer = each(Figure { ..short, ground: short.ground + 1 }, Figure { ..short, lean: degree })
  expect long.touches(nearer) and nearer.touches(long)
}

test "only overlapping toes are moved apart, by half of the overlap each" {
  expect even(-7).clear_of(even(-7)) == even(-7)
  expect even(0).clear_of(even(-10)) == even(-2) and even(-10).clear_of(even(0)) == even(-12)
}
