// How good a position is for one side, and so how the taps compare. The computer's hat, the tap
// that a study favors and the player's hints all go by this.
import ./bout { Bout, exchange_mirrors }
import ./figure { ring_radius }
import ./strategy { ticket_count }
import ./taps { Side, Tap, Taps, all_taps }

const win = 1_000_000

// Ground counts for more as the judges' decision nears, or the computer would let itself be nudged
// back to keep its poise. Each degree of lean costs more than the one before.
fn footing(bout: Bout, side: Side) -> Int {
  claim if not bout.is_over() { -win / 2 < result < win / 2 }

  figure = bout.ring.figure(side)
  percent_tipped = 100 * figure.lean.abs() / figure.stance.tipping_angle()
  prove if not bout.is_over() {
    0 <= percent_tipped <= 220 and figure.ground.abs() <= ring_radius
  }

  figure.ground * (6 + bout.exchanges) / 6 - percent_tipped * (170 + 2 * percent_tipped)
}

// How good a bout looks to one side.
pub fn worth(bout: Bout, side: Side) -> Int {
  // Nothing else is as good as a win, or as bad as a loss.
  claim -win <= result <= win
  claim (result == win) == (bout.verdict() == :won_by(side))
  claim (result == -win) == (bout.verdict() == :won_by(side.other()))

  match bout.verdict() {
    some(:won_by(winner)) => if winner == side { win } else { -win }
    some(:drawn) => 0
    none => footing(bout, side) - footing(bout, side.other())
  }
}

// What one side gains the other loses, so the table is a zero-sum game.
pub proof fn worth_is_zero_sum(bout: Bout) { claim worth(bout, :west) == -worth(bout, :east) }

proof fn worth_mirrors(bout: Bout, side: Side) {
  claim worth(bout.mirrored(), side.other()) == worth(bout, side)
}

// Whether `side` has at least as much ground in `better` as in `worse`, and leans no more.
spec fn stands_as_well(better: Bout, worse: Bout, side: Side) -> Bool {
  ahead = better.ring.figure(side)
  behind = worse.ring.figure(side)
  ahead.stance == behind.stance
    and ahead.ground >= behind.ground
    and ahead.lean.abs() <= behind.lean.abs()
}

proof fn footing_is_ordered(better: Bout, worse: Bout, side: Side) {
  require not better.is_over(), not worse.is_over(), better.exchanges == worse.exchanges
  require stands_as_well(better, worse, side)
  claim footing(better, side) >= footing(worse, side)
  claim if better.ring.figure(side).ground > worse.ring.figure(side).ground {
    footing(better, side) > footing(worse, side)
  }

  ahead = better.ring.figure(side)
  behind = worse.ring.figure(side)
  less = 100 * ahead.lean.abs() / ahead.stance.tipping_angle()
  more = 100 * behind.lean.abs() / ahead.stance.tipping_angle()
  prove less * (170 + 2 * less) <= more * (170 + 2 * more)
  prove ahead.ground * (6 + better.exchanges) - behind.ground * (6 + better.exchanges)
    >= 6 * (ahead.ground - behind.ground)
}

// While a bout goes on, the computer never prefers to have less ground or more lean, or for its
// opponent to have more ground or less lean. All else being equal, any ground gained is better.
pub proof fn worth_favors_ground_and_balance(better: Bout, worse: Bout, side: Side) {
  require not better.is_over(), not worse.is_over(), better.exchanges == worse.exchanges
  require stands_as_well(better, worse, side), stands_as_well(worse, better, side.other())
  claim worth(better, side) >= worth(worse, side)
  claim if better.ring.figure(side).ground > worse.ring.figure(side).ground {
    worth(better, side) > worth(worse, side)
  }

  footing_is_ordered(better, worse, side)
  footing_is_ordered(worse, better, side.other())
}

pub spec fn leads_to_win(bout: Bout, side: Side, own: Tap, reply: Tap, winner: Side) -> Bool {
  opaque
  bout.after(Taps.of(side, own, reply)).verdict() == :won_by(winner)
}

pub fn payoff(bout: Bout, side: Side, own: Tap, reply: Tap) -> Int {
  require not bout.is_over()
  claim never panics

  // What's proved of `worth` has to hold of the table that the taps are compared by.
  claim result == worth(bout.after(Taps.of(side, own, reply)), side)
  claim -win <= result <= win
  claim (result == win) == leads_to_win(bout, side, own, reply, winner: side)
  claim (result == -win) == leads_to_win(bout, side, own, reply, winner: side.other())

  worth(bout.after(Taps.of(side, own, reply)), side)
}

pub proof fn payoff_mirrors(bout: Bout, side: Side, own: Tap, reply: Tap) {
  require not bout.is_over()
  claim payoff(bout.mirrored(), side.other(), own.mirrored(), reply.mirrored())
    == payoff(bout, side, own, reply)

  taps = Taps.of(side, own, reply)
  exchange_mirrors(bout, taps)
  worth_mirrors(bout.after(taps), side)
}

// Every tap, starting from this side's own end, so that ties are broken alike on both sides.
pub fn choices(side: Side) -> List<Tap> {
  claim result.size == 15 and every tap: Tap { result.has(tap) }

  // Each side's choices are the mirror image of the other's, one for one.
  claim every at in 0..15 {
    result[at] == if side == :west { all_taps[at] } else { all_taps[at].mirrored() }
  }

  all_taps.map(tap => if side == :west { tap } else { tap.mirrored() })
}

// Whether `tap` is never better than `other`, and is worse against some reply.
pub spec fn is_outclassed(bout: Bout, side: Side, tap: Tap, other: Tap) -> Bool {
  (every reply: Tap {
    payoff(bout, side, tap, reply) <= payoff(bout, side, other, reply)
  })
    and (any reply: Tap {
      payoff(bout, side, tap, reply) < payoff(bout, side, other, reply)
    })
}

pub spec fn exact_total(bout: Bout, side: Side, own: Tap, replies: [Tap]) -> Int {
  replies.sum(reply => payoff(bout, side, own, reply))
}

pub fn total_payoff(bout: Bout, side: Side, own: Tap, replies: [Tap]) -> Int {
  require not bout.is_over(), replies.size <= ticket_count
  claim never panics
  claim result == exact_total(bout, side, own, replies)

  replies.sum(reply => payoff(bout, side, own, reply))
}

pub proof fn total_mirrors(bout: Bout, side: Side, own: Tap, replies: [Tap], swapped: [Tap]) {
  require not bout.is_over(), swapped.size == replies.size
  require every at in 0..replies.size { swapped[at] == replies[at].mirrored() }
  claim exact_total(bout.mirrored(), side.other(), own.mirrored(), swapped)
    == exact_total(bout, side, own, replies)

  if replies.size > 0 {
    last = replies.size - 1
    payoff_mirrors(bout, side, own, replies[last])
    total_mirrors(bout, side, own, replies[..last], swapped[..last])
  }
}

pub proof fn outclassed_totals_less(bout: Bout, side: Side, tap: Tap, other: Tap, replies: [Tap]) {
  require not bout.is_over(), is_outclassed(bout, side, tap, other)
  claim exact_total(bout, side, tap, replies) <= exact_total(bout, side, other, replies)
  claim if any reply in replies {
    payoff(bout, side, tap, reply) < payoff(bout, side, other, reply)
  } {
    exact_total(bout, side, tap, replies) < exact_total(bout, side, other, replies)
  }

  if replies.size > 0 {
    outclassed_totals_less(bout, side, tap, other, replies[..replies.size - 1])
  }
}
