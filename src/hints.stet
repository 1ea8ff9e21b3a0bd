// Coaches the player. It works from the bout and the computer's hat, and is never given the tap
// that the computer has drawn.
import ./bout { Bout }
import ./scoring { choices, exact_total, total_mirrors, total_payoff }
import ./strategy { ticket_count }
import ./taps { Side, Tap, Taps }

pub const hints_per_bout = 3

pub type HintsUsed = Int where 0 <= it <= hints_per_bout

// `number` counts the bout's hints from 1. `risk` is how many of the computer's tickets would make
// the suggested tap lose the bout in this exchange.
pub data Hint { number: HintsUsed, suggestion: Tap, risk: Size }

pub type Coaching = given(Hint) | none_left | would_give_away

// Whether `tap` is nearer to this side's own end than `other`, or is as near and softer.
spec fn comes_before(tap: Tap, other: Tap, side: Side) -> Bool {
  (side.facing * tap.spot.position, tap.strength.force)
    < (side.facing * other.spot.position, other.strength.force)
}

// The tap with the highest total against every ticket in the opponent's hat. Among equals it takes
// the nearest to its own end, and then the softest.
fn suggested_tap(bout: Bout, side: Side, hat: [Tap]) -> Tap {
  require not bout.is_over(), hat.size == ticket_count
  claim never panics
  claim every other: Tap {
    exact_total(bout, side, other, hat) <= exact_total(bout, side, result, hat)
  }

  claim every other: Tap {
    if comes_before(other, result, side) {
      exact_total(bout, side, other, hat) < exact_total(bout, side, result, hat)
    }
  }

  choices(side).max_by(own => total_payoff(bout, side, own, hat)) else panic("there are no taps")
}

// On the other side of the box, the suggestion is the mirror image, if the hat is mirrored too.
pub proof fn suggested_tap_mirrors(bout: Bout, side: Side, hat: [Tap], swapped: [Tap]) {
  require not bout.is_over(), hat.size == ticket_count, swapped.size == ticket_count
  require every at in 0..ticket_count { swapped[at] == hat[at].mirrored() }
  claim suggested_tap(bout.mirrored(), side.other(), swapped)
    == suggested_tap(bout, side, hat).mirrored()

  across = suggested_tap(bout.mirrored(), side.other(), swapped)
  total_mirrors(bout, side, suggested_tap(bout, side, hat), hat, swapped)
  total_mirrors(bout, side, across.mirrored(), hat, swapped)
}

fn loses_at_once(bout: Bout, you: Side, yours: Tap, its: Tap) -> Bool {
  require not bout.is_over()

  bout.after(Taps.of(you, yours, its)).verdict() == :won_by(you.other())
}

// `used` is how many hints were given in this bout's earlier exchanges. So asking again in one
// exchange gets the same answer.
pub fn coach(bout: Bout, you: Side, hat: [Tap], used: HintsUsed) -> Coaching uses nothing {
  require not bout.is_over(), hat.size == ticket_count

  // Whichever ticket was drawn, a hint leaves room for it to have been another tap.
  claim if result is :given(_) {
    every drawn in hat {
      any other in hat { other != drawn }
    }
  }

  // There are three hints, and only a hat with one tap in it keeps you from having them.
  claim (result is :none_left) == (used == 3)
  claim if result is :would_give_away {
    every ticket in hat { ticket == hat[0] }
  }

  claim if result is :given(hint) {
    hint.number == used + 1 and hint.suggestion == suggested_tap(bout, you, hat)
  }

  // The risk counts every ticket that beats the suggestion. If it's 0, no draw can make you lose.
  claim if result is :given(hint) {
    hint.risk == hat.count(ticket => loses_at_once(bout, you, hint.suggestion, ticket))
  }

  claim if result is :given(hint) {
    (hint.risk == 0) == every drawn in hat {
      bout.after(Taps.of(you, hint.suggestion, drawn)).verdict() != :won_by(you.other())
    }
  }

  if used == hints_per_bout { return :none_left }

  // If every ticket is on one tap, the likeliest tap is sure to be the one that was drawn.
  if hat.all(ticket => ticket == hat[0]) { return :would_give_away }

  suggestion = suggested_tap(bout, you, hat)
  risk = hat.count(ticket => loses_at_once(bout, you, suggestion, ticket))
  :given(Hint { number: used + 1, suggestion, risk })
}
