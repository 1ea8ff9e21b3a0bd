// Coaches the player. It works from the bout and the computer's hat, and is never given the tap
// that the computer has drawn.
import ./bout { Bout }
import ./computer
import ./strategy { ticket_count }
import ./taps { Side, Tap, Taps }

pub const hints_per_bout = 3

pub type HintsUsed = Int where 0 <= it <= hints_per_bout

// `number` counts the bout's hints from 1. `risk` is how many of the computer's tickets would make
// the suggested tap lose the bout in this exchange.
pub data Hint { number: HintsUsed, suggestion: Tap, risk: Size }

pub type Coaching = given(Hint) | none_left | would_give_away

fn loses_at_once(bout: Bout, you: Side, yours: Tap, its: Tap) -> Bool {
  require not bout.is_over()

  bout.after(Taps.of(you, yours, its)).verdict() == :won_by(you.other())
}

// `used` is how many hints were given in this bout's earlier exchanges. So asking again in one
// exchange gets the same answer.
pub fn coach(bout: Bout, you: Side, hat: [Tap], used: HintsUsed) -> Coaching uses nothing {
  require not bout.is_over(), hat.size == ticket_count

  // Whichever ticket was drawn, a hint leaves room for it to have been another tap.
  claim if result is :given(_) {
    every drawn in hat {
      any other in hat { other != drawn }
    }
  }

  // There are three hints, and only a hat with one tap in it keeps you from having them.
  claim (result is :none_left) == (used == 3)
  claim if result is :would_give_away {
    every ticket in hat { ticket == hat[0] }
  }

  claim if result is :given(hint) {
    hint.number == used + 1 and hint.suggestion == computer.suggested_tap(bout, you, hat)
  }

  // The risk counts every ticket that beats the suggestion. If it's 0, no draw can make you lose.
  claim if result is :given(hint) {
    hint.risk == hat.count(ticket => loses_at_once(bout, you, hint.suggestion, ticket))
  }

  claim if result is :given(hint) {
    (hint.risk == 0) == every drawn in hat {
      bout.after(Taps.of(you, hint.suggestion, drawn)).verdict() != :won_by(you.other())
    }
  }

  if used == hints_per_bout { return :none_left }

  // If every ticket is on one tap, the likeliest tap is sure to be the one that was drawn.
  if hat.all(ticket => ticket == hat[0]) { return :would_give_away }

  suggestion = computer.suggested_tap(bout, you, hat)
  risk = hat.count(ticket => loses_at_once(bout, you, suggestion, ticket))
  :given(Hint { number: used + 1, suggestion, risk })
}
