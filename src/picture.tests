import random
import ./bout { Bout }
import ./helpers {
  bout_after, bout_ended_by_repeating, joins_the_wrestlers, pair, reflected, ring_after,
}
import ./report
import ./rivals { Rival }
import ./stance { Stance, cut }
import ./taps { Taps, all_taps }

test "a mirrored ring is drawn mirrored" (west: Stance, east: Stance, script: List<Taps>) {
  ring = ring_after(west, east, script)
  expect wrestlers(ring.mirrored(), :east) == wrestlers(ring, :west).map(line => reflected(line))
}

test "a wrestler who leans in is drawn sloping, with his arms out" {
  expect draw(Ring(cut(5, 4, 3), cut(3, 6, 3)).after(pair("B2", "E1")), :west) == [
    "                                    @",
    "                                   /-------------- O",
    "                                  /  --------------|",
    "                                 /                 |",
    "                                /                  |",
    "                            ___/___             ___|____",
    "     +----===========================================================----+",
    "     | A               B               C               D               E |",
  ]
}

test "a fallen wrestler lies the way he fell" {
  lines = wrestlers(Ring(cut(4, 1, 1), cut(4, 4, 1)).after(pair("A3", "B3")), :west)
  expect lines[lines.size - 1].contains("|~~~~~~~~~@")
}

test "a wrestler who topples backward lies behind his feet" {
  lines = wrestlers(Ring(cut(10, 1, 1), cut(4, 4, 4)).after(pair("C3", "C3")), :west)
  expect lines[lines.size - 1].contains("@~~~~~~~~~~~~~~~|")
}

test "a wrestler who steps out is drawn standing" {
  ring = bout_ended_by_repeating(cut(2, 5, 5), cut(2, 9, 1), pair("A2", "A1")).ring
  lines = wrestlers(ring, :west)
  expect ring.fall(:east) == :out_of_ring
  expect lines[0].contains("O") and not lines.any(line => line.contains("~"))
}

// The heads are all that tells the two wrestlers apart.
fn shows_both_heads(ring: Ring, you: Side) -> Bool {
  picture = wrestlers(ring, you).join("")
  picture.count("@") == 1 and picture.count("O") == 1
}

// Plays a bout at random for as long as it can go on, and visits all that each exchange could have
// led to.
fn for_each_outcome(west: Stance, east: Stance, seed: u32, visit: fn(Ring)) {
  var rng = random.new(seed), bout = Bout(west, east)
  loop {
    // Who makes which tap makes no difference, so half of the pairs cover them all.
    var going_on = List<Bout>()
    for index, west_tap in all_taps {
      for east_tap in all_taps[index..] {
        next = bout.after(Taps { west: west_tap, east: east_tap })
        visit(next.ring)
        if not next.is_over() { going_on.push(next) }
      }
    }

    bout = rng.choice(going_on) else return
  }
}

test "both heads are drawn, however a bout goes" (yours: Stance, rival: Rival, seed: u32) {
  for_each_outcome(yours, rival.stance(), seed, ring => { expect shows_both_heads(ring, :west) })
}

test "a tall wrestler who topples at the edge keeps his head" {
  ring = bout_after(cut(9, 1, 2), cut(5, 2, 5), "D1/E3 D3/A1 E3/D3").ring
  expect ring.fall(:west) == :on_back and shows_both_heads(ring, :west)
}

test "a wrestler who falls at his opponent's feet keeps his head" {
  ring = bout_after(cut(5, 5, 1), cut(5, 5, 2), "A3/D2 A1/D3 C1/D3").ring
  expect ring.fall(:east) == :on_face and shows_both_heads(ring, :west)
}

// Reads the picture and the words as the player on the west side sees them.
fn expect_stepping_out_as_told(ring: Ring) {
  words = report.state(ring, :west)
  [feet, top, _] = draw(ring, :west).last_items(3) else panic("there's no box")
  first = top.find('=') else panic("there's no ring")
  last = top.find_last('=') else panic("there's no ring")
  expect (feet.find('_') is some(heel) and heel < first)
    == words.has("Your wrestler steps out of the ring!")
  expect (feet.find_last('_') is some(heel) and heel > last)
    == words.has("The computer's wrestler steps out of the ring!")
}

test "a heel is drawn past the ring just when he's said to step out" (
  west: Stance,
  east: Stance,
  seed: u32,
) {
  for_each_outcome(west, east, seed, ring => expect_stepping_out_as_told(ring))
}

// Random taps seldom get here. A search found these, where the fallen one's head is on the ring's
// last cell, or past it.
test "one who falls across his opponent's feet doesn't hide that they're out" {
  bout = each(
    bout_after(cut(9, 1, 2), cut(5, 5, 2), "B2/D1 B3/C2 A1/A1 C2/D1 A3/D1 C2/D1 C3/C3"),
    bout_after(cut(10, 1, 1), cut(6, 5, 1), "B3/C1 B2/C1 C2/E1 B3/D1 C2/D1 A2/B3"),
    bout_after(cut(10, 1, 1), cut(8, 3, 1), "B3/C1 B1/C2 A3/C1 A2/D1 A1/B2 C1/D1 C2/C3"),
  )
  expect bout.ring.fall(:west) == :on_face and bout.ring.fall(:east) == :out_of_ring
  for ring in [bout.ring, bout.ring.mirrored()] {
    expect_stepping_out_as_told(ring)
    expect shows_both_heads(ring, :west)
  }
}

test "one who's said to lean on a standing opponent is joined to him, from either side" (
  west: Stance,
  east: Stance,
  seed: u32,
) {
  for_each_outcome(west, east, seed, ring => {
    words = report.state(ring, :west).join(" ")
    rows = wrestlers(ring, :west)
    if words.contains("leaning on his opponent") and not rows.any(row => row.contains("~")) {
      expect rows.any(row => joins_the_wrestlers(row)) and shows_both_heads(ring, :west)
      expect wrestlers(ring.mirrored(), :east) == rows.map(row => reflected(row))
    }
  })
}
