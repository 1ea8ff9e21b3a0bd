// A bout: exchanges of taps until somebody is down, or the judges decide.
import ./ring { Ring, shaking_mirrors }
import ./stance { Stance }
import ./taps { Side, Taps }
import ./units { mm }

pub const max_exchanges = 15

type Exchanges = Int where 0 <= it <= max_exchanges

pub type Bout { pub readonly ring: Ring, pub readonly exchanges: Exchanges }

pub type Verdict = won_by(Side) | drawn

pub fn Bout.new(west: Stance, east: Stance) -> Bout {
  claim result.stance(:west) == west and result.stance(:east) == east
  claim result.ring.position(:west) == -30 * mm and result.ring.position(:east) == 30 * mm
  claim result.exchanges == 0 and not result.is_over()

  Bout { ring: Ring(west, east), exchanges: 0 }
}

pub spec fn Bout.stance(self, side: Side) -> Stance { @ring.figure(side).stance }

fn Bout.is_down(self, side: Side) -> Bool { @ring.fall(side) is not none }

// How far a wrestler's feet are from where they started, toward the opponent's end.
pub spec fn Bout.advance(self, side: Side) -> Int {
  match side {
    :west => @ring.position(:west) + 30 * mm
    :east => 30 * mm - @ring.position(:east)
  }
}

// Returns none while the bout goes on.
pub fn Bout.verdict(self) -> Verdict? {
  spec both_stand = @ring.fall(:west) is none and @ring.fall(:east) is none

  // A wrestler who is down never wins, and one who is left standing alone always does.
  claim if result is some(:won_by(side)) { @ring.fall(side) is none }
  claim every side: Side {
    if @ring.fall(side.other()) is not none and @ring.fall(side) is none { result == :won_by(side) }
  }

  claim (result is none) == (@exchanges < 15 and both_stand)

  // Two falls are a draw. With none, the judges favor whoever has advanced further, if either has.
  claim if @ring.fall(:west) is not none and @ring.fall(:east) is not none { result == :drawn }
  claim if @exchanges == 15 and both_stand {
    (result == :won_by(:west)) == (@advance(:west) > @advance(:east))
      and (result == :won_by(:east)) == (@advance(:east) > @advance(:west))
      and (result == :drawn) == (@advance(:west) == @advance(:east))
  }

  match (@is_down(:west), @is_down(:east)) {
    (true, true) => :drawn
    (true, false) => :won_by(:east)
    (false, true) => :won_by(:west)
    (false, false) => if @exchanges == max_exchanges { @judges_decision() } else { none }
  }
}

// What the judges measure: how much further this side has advanced than the other.
pub fn Bout.lead(self, side: Side) -> Int {
  claim result == @advance(side) - @advance(side.other())

  @ring.figure(side).ground - @ring.figure(side.other()).ground
}

// The judges favor whoever has advanced further.
fn Bout.judges_decision(self) -> Verdict {
  lead = @lead(:west)
  if lead > 0 { :won_by(:west) } else if lead < 0 { :won_by(:east) } else { :drawn }
}

pub fn Bout.is_over(self) -> Bool {
  claim result == (@exchanges == 15 or any side: Side { @ring.fall(side) is not none })

  @verdict() is not none
}

pub fn Bout.after(self, taps: Taps) -> Bout {
  require not @is_over()
  claim never panics
  claim terminates
  claim result.exchanges == @exchanges + 1
  claim result.ring == @ring.after(taps)
  claim every side: Side { result.stance(side) == @stance(side) }

  Bout { ring: @ring.after(taps), exchanges: @exchanges + 1 }
}

pub fn Bout.mirrored(self) -> Bout { Bout { ..self, ring: @ring.mirrored() } }

// Swapping the two sides mirrors the start, each exchange and the verdict.
pub proof fn start_mirrors(west: Stance, east: Stance) {
  claim Bout(east, west) == Bout(west, east).mirrored()
}

pub proof fn exchange_mirrors(bout: Bout, taps: Taps) {
  require not bout.is_over()
  claim bout.mirrored().after(taps.mirrored()) == bout.after(taps).mirrored()

  shaking_mirrors(bout.ring, taps)
}

pub proof fn verdict_mirrors(bout: Bout) {
  claim match bout.verdict() {
    some(:won_by(side)) => bout.mirrored().verdict() == :won_by(side.other())
    else => bout.mirrored().verdict() == bout.verdict()
  }
}
