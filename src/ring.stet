// Both wrestlers on the box, and what a pair of taps does to them.
import ./figure { Fall, Figure }
import ./stance { Stance }
import ./taps { Side, Taps }
import ./units { degree, mm }

// The box bounces this many times after a pair of taps.
const bounces = 8

pub type Ring { pub readonly west: Figure, pub readonly east: Figure }
  claim @west.is_within(5_000_000) and @east.is_within(5_000_000)
  // The wrestlers never slide through each other.
  claim @west.ground + @west.stance.half_base() <= -@east.ground - @east.stance.half_base()

pub fn Ring.new(west: Stance, east: Stance) -> Ring {
  Ring { west: Figure(west), east: Figure(east) }
}

pub fn Ring.figure(self, side: Side) -> Figure {
  claim result == if side == :west { @west } else { @east }

  match side {
    :west => @west
    :east => @east
  }
}

// Where a wrestler stands, measured eastward from the center as the spots are.
pub fn Ring.position(self, side: Side) -> Int { side.facing * @figure(side).ground }

// The rules for a fall, in the box's own terms and with the numbers that the player is told.
spec fn Ring.lean_limit(self, side: Side) -> Int { (14 + @figure(side).stance.feet) * degree }

spec fn Ring.is_too_far_forward(self, side: Side) -> Bool {
  @figure(side).lean > @lean_limit(side) + if @west.touches(@east) { 17 * degree } else { 0 }
}

spec fn Ring.is_too_far_back(self, side: Side) -> Bool { @figure(side).lean < -@lean_limit(side) }

spec fn Ring.is_heel_out(self, side: Side) -> Bool {
  match side {
    :west => @position(:west) - @west.stance.half_base() < -72 * mm
    :east => @position(:east) + @east.stance.half_base() > 72 * mm
  }
}

pub fn Ring.fall(self, side: Side) -> Fall? {
  claim (result == :on_face) == @is_too_far_forward(side)
  claim (result == :on_back) == @is_too_far_back(side)
  claim (result is not none)
    == (@is_too_far_forward(side) or @is_too_far_back(side) or @is_heel_out(side))

  @figure(side).fall(@figure(side.other()))
}

// Whether he stays up only by leaning on his opponent.
pub fn Ring.is_leaning(self, side: Side) -> Bool {
  @fall(side) is none and @figure(side).needs_support()
}

// Whether somebody is down.
pub fn Ring.has_fall(self) -> Bool {
  claim result == any side: Side { @fall(side) is not none }

  @fall(:west) is not none or @fall(:east) is not none
}

pub fn Ring.mirrored(self) -> Ring {
  claim every side: Side {
    result.position(side.other()) == -@position(side)
      and result.figure(side.other()).lean == @figure(side).lean
      and result.fall(side.other()) == @fall(side)
  }

  Ring { west: @east, east: @west }
}

// Each stage reads both figures as the last stage left them, so neither side moves first.
fn Ring.bounced(self, taps: Taps) -> Ring {
  proved require not @has_fall()
  claim never panics

  shaken_west = @west.shaken(taps)
  shaken_east = @east.shaken(taps.mirrored())
  west = shaken_west.pushed_by(shaken_east)
  east = shaken_east.pushed_by(shaken_west)
  Ring { west: west.clear_of(east), east: east.clear_of(west) }
}

spec fn Ring.settled(self, taps: Taps, bounces_left: Size) -> Ring {
  if bounces_left == 0 or @has_fall() { return self }
  @bounced(taps).settled(taps, bounces_left - 1)
}

// The first fall stops the action, so it doesn't matter if the other would have fallen after it.
pub fn Ring.after(self, taps: Taps) -> Ring {
  claim never panics
  claim result == @settled(taps, bounces)
  claim result.west.stance == @west.stance and result.east.stance == @east.stance

  var ring = self
  for done in 0..bounces {
    invariant ring.settled(taps, bounces - done) == @settled(taps, bounces)

    if ring.has_fall() { break }
    ring = ring.bounced(taps)
  }

  ring
}

proof fn bounce_mirrors(ring: Ring, taps: Taps) {
  require not ring.has_fall()
  claim ring.mirrored().bounced(taps.mirrored()) == ring.bounced(taps).mirrored()

  prove taps.mirrored().mirrored() == taps
}

proof fn settling_mirrors(ring: Ring, taps: Taps, bounces_left: Size) {
  claim ring.mirrored().settled(taps.mirrored(), bounces_left)
    == ring.settled(taps, bounces_left).mirrored()

  if bounces_left > 0 and not ring.has_fall() {
    bounce_mirrors(ring, taps)
    settling_mirrors(ring.bounced(taps), taps, bounces_left - 1)
  }
}

pub proof fn shaking_mirrors(ring: Ring, taps: Taps) {
  claim ring.mirrored().after(taps.mirrored()) == ring.after(taps).mirrored()

  settling_mirrors(ring, taps, bounces)
}
