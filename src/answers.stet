// Reads what the player types. Each function takes a line that's trimmed and in lower case.
import ./stance { Stance, allowance, cut }
import ./taps { Tap, all_taps }

pub data Mistake { advice: Text }

pub fn parse_stance(line: Str) -> Stance {
  [some(height), some(feet), some(arms)] = line.replace(",", " ").words().map(word => word.to_int())
    else fail Mistake {
      advice: "Type three whole numbers that add up to {allowance} or less, such as 4 4 4.",
    }

  cut(height, feet, arms) catch problem {
    advice: Text = match problem {
      :missing_part => "Height, feet and arms each need at least 1 square."
      :too_much_paper => "That takes more paper than your {allowance} squares."
    }

    fail Mistake { advice }
  }
}

// What the player can start at the cut question.
pub type Entry = single_bout(Stance) | tournament

pub fn parse_entry(line: Str) -> Entry {
  claim if succeeds and result is :single_bout(yours) {
    last parse_stance returned typed and yours == typed
  }

  claim (succeeds and result is :tournament) == (line == "tournament")

  if line == "tournament" { :tournament } else { :single_bout(parse_stance(line)) }
}

pub fn parse_tap(line: Str) -> Tap {
  typed = line.words().list().join("")
  for tap in all_taps {
    if typed == tap.label().lower_ascii() or typed == "{tap.spot.name}{tap.strength.name}" {
      return tap
    }
  }

  fail Mistake { advice: "Type a spot from A to E and a strength from 1 to 3, such as B2." }
}

// What the player can do at the tap question.
pub type Move = tap(Tap) | hint

pub fn parse_move(line: Str) -> Move {
  claim if succeeds and result is :tap(yours) { last parse_tap returned typed and yours == typed }
  claim (succeeds and result is :hint) == (line == "hint")

  if line == "hint" { :hint } else { :tap(parse_tap(line)) }
}
