// Plays the real program, inside `main.with_game`, and reads what it printed.
import server/scenarios { run_command }
import ./helpers { reflected }
import ./taps { all_taps }

pub const cut_prompt = "Cut a wrestler from 12 squares of paper. Height, feet and arms?"

pub fn tap_prompt(exchange: Int) -> Text {
  "Exchange {exchange} of 15. The computer has chosen. Your tap?"
}

pub const cut_advice = "Type three whole numbers that add up to 12 or less, such as 4 4 4."
pub const tap_advice = "Type a spot from A to E and a strength from 1 to 3, such as B2."
pub const time_is_up = "Time is up, and the judges measure who has advanced further:"

pub const gives_away =
  "No hint this time, as it would give away the computer's tap. You haven't used one."

// Plays a game, and returns all that it prints. The answers are separated as in "4 4 4; hint; B2",
// and each is typed on a line of its own.
pub fn transcript(arguments: Str, answers: Str) -> Text {
  input: Text = if answers.is_empty() { "" } else { answers.replace("; ", "\n") + "\n" }
  outcome = run_command(arguments, input: input)
  expect outcome.exit_code == 0 and outcome.stderr == ""
  outcome.stdout
}

// Enough of one tap to finish a tournament. It answers the pauses too, and what's left over is
// refused as cuts.
pub fn whole_tournament(yours: Str, only_tap: Str) -> Text {
  "tournament; {yours}" + "; {only_tap}".repeat(6 * 16)
}

pub fn lines_with(text: Str, words: [Str]) -> List<Text> {
  text.lines().filter(line => words.any(word => line.contains(word))).map(line => "{line}")
}

pub fn after_help(output: Str) -> Str {
  output.cut_text("help or quit.\n").1 else panic("there was no help")
}

pub fn day_of(output: Str, day: Int) -> Str {
  (_, some(rest)) = output.cut_text("Day {day} of 7. ") else panic("there was no such day")
  rest.cut_text("Ready for day").0
}

pub fn hints_in(output: Str) -> List<Text> { lines_with(output, ["Hint ", "No hint"]) }

fn mirrored_word(word: Str) -> Text {
  for each_tap in all_taps {
    if word.strip_prefix(each_tap.label()) is some(rest) {
      return each_tap.mirrored().label() + rest
    }
  }

  if word.starts_with("west") { word.replace("west", "east") } else { word.replace("east", "west") }
}

// A line of a transcript, as it should look with the sides swapped.
pub fn mirrored_line(line: Str) -> Text {
  is_picture = line == line.upper_ascii()
  if is_picture {
    reflected(line)
  } else {
    line.split(' ').map(word => mirrored_word(word)).join(" ")
  }
}
