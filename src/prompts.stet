// Asks the player questions. No other module reads standard input.
import io
import system
import ./answers { Entry, Mistake, Move }
import ./bout { max_exchanges }
import ./hints { hints_per_bout }
import ./schedule { Day }
import ./stance { Stance, allowance }

// The player typed "quit", or the input ended.
pub data Quit {}

const help = """
  Make the other wrestler fall over, or push his heel out of the ring.
    The first one down loses, even if the other is leaning on him.
    If both go down at once, it's a draw.
    If both are standing after {max_exchanges} exchanges, the judges pick the one whose feet
    have advanced further. Lean doesn't count, and an exact tie is a draw.
  Cut: share your paper among height, feet and arms, as in 4 4 4.
    Height hops forward faster and pushes harder, but tilts more.
    Wide feet are harder to tip or push back, but slower to advance.
    Long arms push first, but they're floppier and pull you forward.
  Tap: choose a spot, A to E, and a strength, 1 (soft) to 3 (hard), as in B2.
    A tap slides and tilts BOTH wrestlers away from it, and fades with distance.
    The two taps add up, so a charge can become a fall if the computer joins in.
    You can lean forward past your limit, but only while he holds you up.
  Hint: type hint instead of a tap, for the computer's likeliest tap and one
    to try against its odds. You get {hints_per_bout} in each bout, and they cost no turn.
  Tournament: type tournament instead of a cut, and fight all six rivals with
    one wrestler. A win is 2 points and a draw 1. The most points take the title.
    Rivals study your last five taps and favor the best answer, more each day.
  You can also type help or quit.
  """

pub fn print_help() { Console.print(help) }

// Returns the answer, trimmed and in lower case.
fn ask(question: Str) -> Text {
  loop {
    Console.print(question)
    line = io.read_stdin_line(system.no_limit) else fail Quit {}
    answer = line.utf8_lossy().trim().lower_ascii()
    match answer {
      "quit" => fail Quit {}
      "help" | "?" => print_help()
      else => return answer
    }
  }
}

// Asks until `parse` accepts an answer, and prints the advice for each one that it doesn't.
fn ask_until_understood<T: Owned>(question: Str, parse: fn(Str) -> T fails Mistake) -> T {
  loop {
    answer = ask(question)
    return parse(answer) catch mistake {
      Console.print(mistake.advice)
      continue
    }
  }
}

const cut_question = "Cut a wrestler from {allowance} squares of paper. Height, feet and arms?"

pub fn ask_entry() -> Entry {
  claim if succeeds { last answers.parse_entry returned typed and result == typed }

  ask_until_understood(cut_question, answers.parse_entry)
}

pub fn ask_stance() -> Stance {
  claim if succeeds { last answers.parse_stance returned typed and result == typed }

  ask_until_understood(cut_question, answers.parse_stance)
}

pub fn ask_move(exchange: Int) -> Move {
  claim if succeeds { last answers.parse_move returned typed and result == typed }

  question = "Exchange {exchange} of {max_exchanges}. The computer has chosen. Your tap?"
  ask_until_understood(question, answers.parse_move)
}

pub fn pause_before(day: Day) { _ = ask("Ready for day {day}?") }
