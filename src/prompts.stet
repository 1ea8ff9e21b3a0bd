// Asks the player questions. No other module reads standard input.
import io
import system
import ./answers { Entry }
import ./bout { Bout, max_exchanges }
import ./hints { HintsUsed, coach, hints_per_bout }
import ./report
import ./schedule { Day }
import ./stance { Stance, allowance }
import ./strategy { ticket_count }
import ./taps { Side, Tap }

// The player typed "quit", or the input ended.
pub data Quit {}

const help = """
  Make the other wrestler fall over, or push his heel out of the ring.
    The first one down loses, even if the other is leaning on him.
    If both go down at once, it's a draw.
    If both are standing after {max_exchanges} exchanges, the judges pick the one whose feet
    have advanced further. Lean doesn't count, and an exact tie is a draw.
  Cut: share your paper among height, feet and arms, as in 4 4 4.
    Height hops forward faster and pushes harder, but tilts more.
    Wide feet are harder to tip or push back, but slower to advance.
    Long arms push first, but they're floppier and pull you forward.
  Tap: choose a spot, A to E, and a strength, 1 (soft) to 3 (hard), as in B2.
    A tap slides and tilts BOTH wrestlers away from it, and fades with distance.
    The two taps add up, so a charge can become a fall if the computer joins in.
    You can lean forward past your limit, but only while he holds you up.
  Hint: type hint instead of a tap, for the computer's likeliest tap and one
    to try against its odds. You get {hints_per_bout} in each bout, and they cost no turn.
  Tournament: type tournament instead of a cut, and fight all six rivals with
    one wrestler. A win is 2 points and a draw 1. The most points take the title.
    Rivals study your last five taps and favor the best answer, more each day.
  You can also type help or quit.
  """

pub fn print_help() { Console.print(help) }

// Returns the answer, trimmed and in lower case.
fn ask(question: Str) -> Text {
  loop {
    Console.print(question)
    line = io.read_stdin_line(system.no_limit) else fail Quit {}
    answer = line.utf8_lossy().trim().lower_ascii()
    match answer {
      "quit" => fail Quit {}
      "help" | "?" => print_help()
      else => return answer
    }
  }
}

const cut_question = "Cut a wrestler from {allowance} squares of paper. Height, feet and arms?"

pub fn ask_entry() -> Entry {
  claim if succeeds { last answers.parse_entry returned typed and result == typed }

  loop {
    answer = ask(cut_question)
    return answers.parse_entry(answer) catch mistake {
      Console.print(mistake.advice)
      continue
    }
  }
}

pub fn ask_stance() -> Stance {
  claim if succeeds { last answers.parse_stance returned typed and result == typed }

  loop {
    answer = ask(cut_question)
    return answers.parse_stance(answer) catch mistake {
      Console.print(mistake.advice)
      continue
    }
  }
}

// `hat` is all of the computer's tickets, for a hint. It doesn't tell which of them was drawn.
pub fn ask_tap(bout: Bout, you: Side, hat: [Tap], edit hints_used: HintsUsed) -> Tap {
  require not bout.is_over(), hat.size == ticket_count
  claim if succeeds { last answers.parse_tap returned typed and result == typed }

  // However often you ask, it's the same request, and what you're told is the coach's answer.
  claim before coach(seen, side, tickets, used) {
    seen == bout and side == you and tickets == hat and used == old hints_used
  }

  claim before report.hint(told, tickets) {
    last coach returned coaching and told == coaching and tickets == hat
  }

  claim after report.hint returned line { Console.print(line) called }

  // An exchange uses one hint if any was given, and otherwise none.
  claim hints_used == old hints_used + if coach returned :given(_) { 1 } else { 0 }

  used_earlier = hints_used
  loop {
    answer =
      ask("Exchange {bout.exchanges + 1} of {max_exchanges}. The computer has chosen. Your tap?")
    if answer == "hint" {
      coaching = coach(bout, you, hat, used_earlier)
      if coaching is :given(hint) { hints_used = hint.number }
      Console.print(report.hint(coaching, hat))
      continue
    }

    return answers.parse_tap(answer) catch mistake {
      Console.print(mistake.advice)
      continue
    }
  }
}

pub fn pause_before(day: Day) { _ = ask("Ready for day {day}?") }
