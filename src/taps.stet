// The two sides of the box, and the taps that a player can make on it.
import ./units { mm }

// A wrestler faces east (1) or west (-1).
pub table Side | facing: Int {
  west         | 1
  east         | -1
}

pub fn Side.other(self) -> Side {
  claim result != self

  match self {
    :west => :east
    :east => :west
  }
}

// A spot's position is measured eastward from the center of the box.
pub table Spot | position: Int {
  a            | -80 * mm
  b            | -40 * mm
  c            | 0
  d            | 40 * mm
  e            | 80 * mm
}

pub fn Spot.mirrored(self) -> Spot {
  claim result.position == -@position

  match self {
    :a => :e
    :b => :d
    :c => :c
    :d => :b
    :e => :a
  }
}

pub table Strength | force: Int {
  soft             | 1
  firm             | 2
  hard             | 3
}

pub data Tap { spot: Spot, strength: Strength }

pub const all_taps: List<Tap> =
  Spot.all.flat_map(spot => Strength.all.map(strength => Tap { spot, strength }))

pub fn Tap.mirrored(self) -> Tap { Tap { ..self, spot: @spot.mirrored() } }

// What a player types for this tap, such as B3.
pub fn Tap.label(self) -> Text { "{@spot.name.upper_ascii()}{@strength.force}" }

// The taps that the two players make in one exchange.
pub data Taps { west: Tap, east: Tap }

pub fn Taps.of(side: Side, own: Tap, reply: Tap) -> Taps {
  claim (result.west, result.east) == if side == :west { (own, reply) } else { (reply, own) }

  match side {
    :west => Taps { west: own, east: reply }
    :east => Taps { west: reply, east: own }
  }
}

pub fn Taps.mirrored(self) -> Taps {
  claim result.west.spot.position == -@east.spot.position and result.west.strength == @east.strength
  claim result.east.spot.position == -@west.spot.position and result.east.strength == @west.strength

  Taps { west: @east.mirrored(), east: @west.mirrored() }
}

expect all_taps.map(tap => tap.label()).join(" ") == "A1 A2 A3 B1 B2 B3 C1 C2 C3 D1 D2 D3 E1 E2 E3"
