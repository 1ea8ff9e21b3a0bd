// Both wrestlers on the box, and what a pair of taps does to them.
import ./figure { Fall, Figure }
import ./stance { Stance }
import ./taps { Side, Taps }

// The box bounces this many times after a pair of taps.
const bounces = 8

pub type Ring { pub readonly west: Figure, pub readonly east: Figure }
  // The wrestlers never slide through each other.
  claim @west.toe() <= -@east.toe()
  claim @west.is_within(5_000_000) and @east.is_within(5_000_000)

pub fn Ring.new(west: Stance, east: Stance) -> Ring {
  Ring { west: Figure(west), east: Figure(east) }
}

pub fn Ring.figure(self, side: Side) -> Figure {
  claim result == if side == :west { @west } else { @east }

  match side {
    :west => @west
    :east => @east
  }
}

// Where a wrestler stands, measured eastward from the center as the spots are.
pub fn Ring.position(self, side: Side) -> Int { side.facing * @figure(side).ground }

pub fn Ring.fall(self, side: Side) -> Fall? { @figure(side).fall(@figure(side.other())) }

fn Ring.has_fall(self) -> Bool { @fall(:west) is not none or @fall(:east) is not none }

pub fn Ring.mirrored(self) -> Ring {
  claim every side: Side {
    result.position(side.other()) == -@position(side)
      and result.figure(side.other()).lean == @figure(side).lean
      and result.fall(side.other()) == @fall(side)
  }

  Ring { west: @east, east: @west }
}

// Each stage reads both figures as the last stage left them, so neither side moves first.
fn Ring.bounced(self, taps: Taps) -> Ring {
  proved require not @has_fall()
  claim never panics

  shaken_west = @west.shaken(taps)
  shaken_east = @east.shaken(taps.mirrored())
  west = shaken_west.pushed_by(shaken_east)
  east = shaken_east.pushed_by(shaken_west)
  Ring { west: west.clear_of(east), east: east.clear_of(west) }
}

spec fn Ring.settled(self, taps: Taps, bounces_left: Size) -> Ring {
  if bounces_left == 0 or @has_fall() { return self }
  @bounced(taps).settled(taps, bounces_left - 1)
}

// The first fall stops the action, so it doesn't matter if the other would have fallen after it.
pub fn Ring.after(self, taps: Taps) -> Ring {
  claim never panics
  claim result == @settled(taps, bounces)
  claim result.west.stance == @west.stance and result.east.stance == @east.stance

  var ring = self
  for done in 0..bounces {
    invariant ring.settled(taps, bounces - done) == @settled(taps, bounces)
    invariant ring.west.stance == @west.stance and ring.east.stance == @east.stance

    if ring.has_fall() { break }
    ring = ring.bounced(taps)
  }

  ring
}

proof fn bounce_mirrors(ring: Ring, taps: Taps) {
  require not ring.has_fall()
  claim ring.mirrored().bounced(taps.mirrored()) == ring.bounced(taps).mirrored()

  prove taps.mirrored().mirrored() == taps
}

proof fn settling_mirrors(ring: Ring, taps: Taps, bounces_left: Size) {
  claim ring.mirrored().settled(taps.mirrored(), bounces_left)
    == ring.settled(taps, bounces_left).mirrored()

  if bounces_left > 0 and not ring.has_fall() {
    bounce_mirrors(ring, taps)
    settling_mirrors(ring.bounced(taps), taps, bounces_left - 1)
  }
}

pub proof fn shaking_mirrors(ring: Ring, taps: Taps) {
  claim ring.mirrored().after(taps.mirrored()) == ring.after(taps).mirrored()

  settling_mirrors(ring, taps, bounces)
}
