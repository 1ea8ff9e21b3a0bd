// One wrestler on the box, and the forces on him. Everything here is from his own point of view, as
// if he had started on the west side, so both wrestlers obey the same code.
//
// The rates were tuned together, so that no stance wins outright and the best play is usually a
// mix.
import ./stance { Stance }
import ./taps { Tap, Taps }
import ./units { degree, mm, radian }

pub const ring_radius = 72 * mm
const starting_ground = -30 * mm

// A jolt has half its force at this distance from the tap.
const half_force_distance = 45 * mm

// A tap that's nearer than this is partly underfoot, so it lifts more than it shoves.
const underfoot_distance = 15 * mm

// An opponent to lean on lets a wrestler go this far past his tipping angle.
const propped_angle = 17 * degree

pub data Figure {
  stance: Stance,
  ground: Int,  // how far the middle of his feet is past the center, toward the opponent's end
  lean: Int,    // forward from upright
}

pub type Fall = on_face | on_back | out_of_ring

pub fn Figure.new(stance: Stance) -> Figure {
  Figure { stance, ground: starting_ground, lean: stance.resting_lean() }
}

// Whether his ground and lean are no larger than `limit`, which keeps the arithmetic from
// overflowing.
pub spec fn Figure.is_within(self, limit: Int) -> Bool {
  -limit <= @ground <= limit and -limit <= @lean <= limit
}

pub fn Figure.toe(self) -> Int { @ground + @stance.half_base() }

// The distance from his heel to the edge of the ring.
pub fn Figure.room_behind(self) -> Int { ring_radius + @ground - @stance.half_base() }

// Where his body is at this height above the box, in the small-angle approximation.
pub fn Figure.body_at(self, height: Int) -> Int { @ground + height * @lean / radian }

fn Figure.chest(self) -> Int { @body_at(@stance.shoulder_height()) }

// How far his arms are bent by the opponent's chest, or 0 if they don't reach it.
fn Figure.arm_bend(self, opponent: Figure) -> Int {
  max(@chest() + @stance.reach() + opponent.chest(), 0)
}

pub fn Figure.touches(self, opponent: Figure) -> Bool {
  @arm_bend(opponent) > 0 or opponent.arm_bend(self) > 0
}

// Whether he would fall on his face without the opponent.
pub fn Figure.needs_support(self) -> Bool { @lean > @stance.tipping_angle() }

pub fn Figure.fall(self, opponent: Figure) -> Fall? {
  support = if @touches(opponent) { propped_angle } else { 0 }
  if @lean > @stance.tipping_angle() + support { return :on_face }
  if @lean < -@stance.tipping_angle() { return :on_back }
  if @room_behind() < 0 { return :out_of_ring }
  none
}

// What he feels of a tap, in thousandths of a soft tap's force. The shove is forward.
type Jolt { lift: Int, shove: Int }

fn Figure.jolt(self, tap: Tap) -> Jolt {
  proved require @is_within(100_000)
  claim never panics
  claim 0 <= result.lift <= 3000 and -3000 <= result.shove <= 3000

  ahead = @ground - tap.spot.position
  lift = 1000 * tap.strength.force * half_force_distance / (half_force_distance + ahead.abs())
  slant = ahead.clamp(-underfoot_distance, underfoot_distance)
  Jolt { lift, shove: lift * slant / underfoot_distance }
}

// These two scale an amount that suits a part of four squares to a part of `squares`. The greater
// the damping, the less the size of the part matters.
fn rising_with(amount: Int, squares: Int, damping: Int) -> Int {
  amount * (damping + squares) / (damping + 4)
}

fn falling_with(amount: Int, squares: Int, damping: Int) -> Int {
  amount * (damping + 4) / (damping + squares)
}

fn percent(amount: Int, rate: Int) -> Int { amount * rate / 100 }

// Wide feet drag, whichever way he slides.
fn Figure.moved(self, slide: Int, tilt: Int) -> Figure {
  Figure {
    ..self,
    ground: @ground + falling_with(slide, @stance.feet, damping: 12),
    lean: @lean + tilt,
  }
}

// One bounce of the box. Shoves slide and tilt him, lifts hop him forward, and the paper springs
// back toward its resting lean. A tall wrestler hops further, and tilts further too.
pub fn Figure.shaken(self, taps: Taps) -> Figure {
  proved require @is_within(100_000)
  claim never panics
  claim result.is_within(200_000)

  own = @jolt(taps.west)
  opponents = @jolt(taps.east)
  shove = own.shove + opponents.shove
  hop = rising_with(percent(own.lift + opponents.lift, 17), @stance.height, damping: 2)
  tilt = rising_with(percent(shove, 170), @stance.height, damping: 28)
  spring = percent(@lean - @stance.resting_lean(), 14)
  @moved(slide: percent(shove, 83) + hop, tilt: tilt - spring)
}

// Bent arms push like springs. Long ones are floppier, and a tall wrestler puts more weight behind
// them.
fn Figure.push_on(self, opponent: Figure) -> Int {
  spring = falling_with(@arm_bend(opponent), @stance.arms, damping: 4)
  rising_with(spring, @stance.height, damping: 10)
}

// He's slid and tilted back by the opponent's push, and by the recoil of his own.
pub fn Figure.pushed_by(self, opponent: Figure) -> Figure {
  proved require @is_within(200_000) and opponent.is_within(200_000)
  claim never panics
  claim result.is_within(2_000_000)

  push = opponent.push_on(self) + percent(@push_on(opponent), 10)
  @moved(slide: -percent(push, 23), tilt: -percent(push, 7))
}

// If their toes overlap, he gives up his half of the overlap.
pub fn Figure.clear_of(self, opponent: Figure) -> Figure {
  overlap = max(@toe() + opponent.toe(), 0)
  Figure { ..self, ground: @ground - overlap.ceil_div(2) }
}
