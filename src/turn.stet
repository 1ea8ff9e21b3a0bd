// Your turn in an exchange: any hints that you ask for, and then your tap.
import ./answers
import ./bout { Bout }
import ./hints { HintsUsed, coach }
import ./prompts { ask_move }
import ./report
import ./strategy { ticket_count }
import ./taps { Side, Tap }

// `hat` is all of the computer's tickets, for a hint. It doesn't tell which of them was drawn.
pub fn take_turn(bout: Bout, you: Side, hat: [Tap], edit hints_used: HintsUsed) -> Tap {
  require not bout.is_over(), hat.size == ticket_count
  claim if succeeds { last answers.parse_tap returned typed and result == typed }

  // However often you ask, it's the same request, and what you're told is the coach's answer.
  claim before coach(seen, side, tickets, used) {
    seen == bout and side == you and tickets == hat and used == old hints_used
  }

  claim before report.hint(told, tickets) {
    last coach returned coaching and told == coaching and tickets == hat
  }

  claim after report.hint returned line { Console.print(line) called }

  // An exchange uses one hint if any was given, and otherwise none.
  claim hints_used == old hints_used + if coach returned :given(_) { 1 } else { 0 }

  used_earlier = hints_used
  loop {
    match ask_move(bout.exchanges + 1) {
      :tap(yours) => return yours
      :hint => {
        coaching = coach(bout, you, hat, used_earlier)
        if coaching is :given(hint) { hints_used = hint.number }
        Console.print(report.hint(coaching, hat))
      }
    }
  }
}
