// The help, quitting and mistakes, in whole games.
import server/scenarios { run_command }
import ./main { with_game }
import ./transcripts {
  after_help, cut_advice, cut_prompt, day_of, lines_with, tap_advice, tap_prompt, transcript,
}

test "help is printed at the start, and whenever it's asked for" with scenarios {
  word = each("help", "?", " HELP ")
  with_game(() => {
    output = transcript("", "{word}; 4 4 4; {word}")
    expect output.count("Make the other wrestler fall over") == 3 and not output.contains("Type ")
  })
}

test "each help says how a bout is won, between its first line and the cut" with scenarios {
  opening = [
    "Make the other wrestler fall over, or push his heel out of the ring.",
    "  The first one down loses, even if the other is leaning on him.",
    "  If both go down at once, it's a draw.",
    "  If both are standing after 15 exchanges, the judges pick the one whose feet",
    "  have advanced further. Lean doesn't count, and an exact tie is a draw.",
    "Cut:",
  ]

  with_game(() => {
    expect transcript("", "help; 4 4 4; help").count(opening.join("\n")) == 3
  })
}

test "the help explains tournaments, their points and the studying" with scenarios {
  with_game(() => {
    output = transcript("", "")
    expect output.contains("type tournament") and output.contains("A win is 2 points and a draw 1.")
    expect output.contains("Rivals study your last five taps")
  })
}

test "the help tells of hints" with scenarios {
  with_game(() => {
    output = transcript("", "")
    expect output.contains("type hint instead of a tap") and output.contains("3 in each bout")
  })
}

test "quit, or the end of the input, ends the game at any question" with scenarios {
  answers = each("", "quit; 4 4 4; b2", "4 4 4", "4 4 4; Quit; b2")
  with_game(() => {
    output = transcript("", answers)
    expect output.ends_with("?\nGoodbye.\n") and not output.contains("You tap")
  })
}

test "at a pause, quit leaves and any other line goes on" with scenarios {
  (typed, goes_on) = each(("; quit; ", false), ("", false), ("; no", true), ("; tournament", true))
  with_game(() => {
    output = transcript("--seed 1", "tournament; 4 4 4{typed}")
    expect output.contains("Day 2 of 7") == goes_on and output.ends_with("?\nGoodbye.\n")
    expect output.count("Ready for day 2?") == 1
  })
}

test "in a tournament, typing tournament is a mistake and quitting crowns nobody" with scenarios {
  ending = each("; quit; b2", "")
  with_game(() => {
    typed = "TOURNAMENT; tournament; 9 9 9; 4 4 4; help; ; tournament{ending}"
    output = transcript("--seed 1", typed)
    expect lines_with(after_help(output), ["?", "Type ", "That takes", "Make the", "Goodbye"]) == [
      cut_prompt,
      cut_prompt,
      cut_advice,
      cut_prompt,
      "That takes more paper than your 12 squares.",
      cut_prompt,
      "Ready for day 2?",
      "Make the other wrestler fall over, or push his heel out of the ring.",
      "Ready for day 2?",
      "Exchange 1 of 15. The computer has chosen. Your tap?",
      tap_advice,
      "Exchange 1 of 15. The computer has chosen. Your tap?",
      "Goodbye.",
    ]
    expect lines_with(output, ["champion", "title is shared"]).is_empty()
  })
}

test "a stray q goes on at a pause, and is a mistyped tap" with scenarios {
  with_game(() => {
    output = transcript("--seed 1", "tournament; 4 4 4; q; Q; ?; QUIT; B2")
    expect lines_with(day_of(output, 2), ["?", "Type ", "Make the", "You tap", "Goodbye"]) == [
      tap_prompt(1),
      tap_advice,
      tap_prompt(1),
      "Make the other wrestler fall over, or push his heel out of the ring.",
      tap_prompt(1),
      "Goodbye.",
    ]
  })
}

test "a stray q is a mistyped cut" with scenarios {
  with_game(() => {
    output = transcript("--seed 1", each("q", "tournament; q"))
    expect output.ends_with("{cut_prompt}\n{cut_advice}\n{cut_prompt}\nGoodbye.\n")
  })
}

test "mistakes and help cost no turn, and don't change the computer's tap" with scenarios {
  with_game(() => {
    clean = transcript("--seed 1", "4 4 4; b2; a1")
    messy = transcript("--seed 1", "9 9 9; ; 4,4,4\r; z9; help;  B firm ; A1")
    expect lines_with(messy, ["You tap", "You: "]) == lines_with(clean, ["You tap", "You: "])
    expect messy.contains("more paper than") and messy.contains("Type a spot")
  })
}

test "in a single bout, typing tournament is a mistyped tap" with scenarios {
  with_game(() => {
    output = transcript("--seed 1", "4 4 4; tournament")
    expect output.contains("Type a spot") and not output.contains("A tournament begins")
  })
}

test "only the word hint, at the tap question, asks for a hint" with scenarios {
  with_game(() => {
    output = transcript("--seed 1", "hint; tournament; hint; 4 4 4; hint; hints")
    expect lines_with(after_help(output), ["?", "Type ", "Hint", "No hint"]) == [
      cut_prompt,
      cut_advice,
      cut_prompt,
      cut_prompt,
      cut_advice,
      cut_prompt,
      "Ready for day 2?",
      tap_prompt(1),
      tap_advice,
      tap_prompt(1),
    ]
  })
}

test "a line that only starts with quit or help is a mistake" with scenarios {
  with_game(() => {
    output = transcript("--seed 1", "quit now; 4 4 4; quit now; help me")
    expect lines_with(after_help(output), ["?", "Type ", "Make the", "Goodbye"]) == [
      cut_prompt,
      cut_advice,
      cut_prompt,
      tap_prompt(1),
      tap_advice,
      tap_prompt(1),
      tap_advice,
      tap_prompt(1),
      "Goodbye.",
    ]
  })
}

test "help and quit work at a pause, on lines that end in CR LF" with scenarios {
  with_game(() => {
    output = transcript("--seed 1", "tournament\r; 4 4 4\r; ?\r;   Quit  \r")
    expect lines_with(after_help(output), ["Day ", "Ready", "Make the", "Type ", "Goodbye"]) == [
      "Day 1 of 7. You rest.",
      "Ready for day 2?",
      "Make the other wrestler fall over, or push his heel out of the ring.",
      "Ready for day 2?",
      "Goodbye.",
    ]
  })
}

test "the last answer is read even if its line has no ending" with scenarios {
  answers = each("4 4 4", "4 4 4; B2", "4 4 4; hint", "tournament; q", "tournament; 4 4 4; go")
  with_game(() => {
    outcome = run_command("--seed 1", input: answers.replace("; ", "\n"))
    expect outcome.exit_code == 0 and outcome.stderr == ""
    expect outcome.stdout == transcript("--seed 1", answers)
  })
}
