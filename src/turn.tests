// Asking for hints, in whole games.
import server/scenarios
import ./helpers { tap_list }
import ./main { with_game }
import ./model { Session }
import ./stance { Stance, cut }
import ./taps { Side, Tap }
import ./transcripts {
  day_of, gives_away, hints_in, lines_with, tap_prompt, time_is_up, transcript, whole_tournament,
}

// Leaves out each answer to `hint`, and the question that's asked again after it.
fn without_hints(output: Str) -> Text {
  var rest: Text = output
  for hint in hints_in(output) {
    (before, some(after)) = rest.cut_text("{hint}\n") else panic("the hint is gone")
    question = before.lines().last() else panic("nothing was asked")
    rest = before + (after.strip_prefix("{question}\n") else panic("it wasn't asked again"))
  }

  rest
}

test "a hint is one line, and asking again repeats it" with scenarios {
  with_game(() => {
    output = transcript("--seed 1", "5 4 3; hint; HINT; B2")
    expect output.contains(
      [
        tap_prompt(1),
        "Hint 1 of 3: expect C3 (52.8%), and try D2.",
        tap_prompt(1),
        "Hint 1 of 3: expect C3 (52.8%), and try D2.",
        tap_prompt(1),
        "You tap B2. The computer taps C3.",
        "Its odds were C3 52.8%, E1 43.0%, B3 2.1%, E2 1.1%, A1 0.5%, D3 0.3%, E3 0.1%, B2 0.1%.",
      ].join("\n")
    )
    expect without_hints(output) == transcript("--seed 1", "5 4 3; B2")
  })
}

test "a bout has three hints" with scenarios {
  with_game(() => {
    output = transcript("--seed 1", "5 4 3; hint; HINT; B2; hint; A1; hint; hint; A1; hint")
    expect hints_in(output)[2..] == [
      "Hint 2 of 3: expect E2 (61.3%), and try C1.",
      "Hint 3 of 3: expect C3 (56.7%), and try A2. Risk of losing at once: 3.0%.",
      "Hint 3 of 3: expect C3 (56.7%), and try A2. Risk of losing at once: 3.0%.",
      "No hints left in this bout.",
    ]
    expect output.ends_with("No hints left in this bout.\n{tap_prompt(4)}\nGoodbye.\n")
  })
}

test "typing hint again after help or a mistake uses no second hint" with scenarios {
  with_game(() => {
    expect hints_in(transcript("--seed 1", "5 4 3; hint; z9; help;  Hint ; B2; hint")) == [
      "Hint 1 of 3: expect C3 (52.8%), and try D2.",
      "Hint 1 of 3: expect C3 (52.8%), and try D2.",
      "Hint 2 of 3: expect E2 (61.3%), and try C1.",
    ]
  })
}

test "hints are mirrored from the east" with scenarios {
  with_game(() => {
    expect hints_in(transcript("--seed 1 --side east", "5 4 3; hint; D2; hint")) == [
      "Hint 1 of 3: expect C3 (52.8%), and try B2.",
      "Hint 2 of 3: expect A2 (61.3%), and try C1.",
    ]
  })
}

test "a hint can be ignored, and another kept for the last exchange" with scenarios {
  typed = "2 5 5; hint; A1; B1; A1; B2; D1; B2; D1; A2; A1; B2; A1; B2; B2; A1; hint; B2"
  with_game(() => {
    output = transcript("--seed 1", typed)
    expect hints_in(output) == [
      "Hint 1 of 3: expect E2 (43.1%), and try C3.",
      "Hint 2 of 3: expect E1 (18.2%), and try A2.",
    ]
    expect lines_with(output, ["You tap"])[0] == "You tap A1. The computer taps C2."
    expect output.contains("further: you, by 18.563 mm. You win!\n")
    expect without_hints(output) == transcript("--seed 1", typed.replace("hint; ", ""))
  })
}

test "a hint that would show the computer's tap is refused, and none is used" with scenarios {
  nine_taps = "A1; A1; C1; C2; A2; B2; A1; C2; A2"
  with_game(() => {
    output = transcript("--seed 33", "5 4 3; {nine_taps}; hint; hint; B2; hint; C1; hint; B1")
    expect lines_with(output, ["Its odds"])[9..] == [
      "Its odds were D3 100.0%.",
      "Its odds were D3 99.9%, B3 0.1%.",
      "Its odds were D3 100.0%.",
    ]
    expect hints_in(output).map(line => copy line.cut_text(", and try").0)
      == [gives_away, gives_away, "Hint 1 of 3: expect D3 (99.9%)", gives_away]
  })
}

test "a hint at 99.9% is given, with no warning if its tap can't lose" with scenarios {
  with_game(() => {
    expect hints_in(transcript("--seed 400029", "2 4 5; C3; hint"))
      == ["Hint 1 of 3: expect E1 (99.9%), and try A1."]
  })
}

test "a hint warns when its tap can lose at once, from either side" with scenarios {
  (side, label) = each(("west", "B3"), ("east", "D3"))
  warning = "Hint 1 of 3: expect {label} (47.4%), and try {label}. Risk of losing at once: 47.4%."
  with_game(() => {
    output = transcript("--seed 2 --side {side}", "4 2 4; hint; hint; {label}")
    expect hints_in(output) == [warning, warning] and output.contains("The computer wins.")
  })
}

test "a hint is given and counted when nothing can save you" with scenarios {
  with_game(() => {
    expect hints_in(transcript("--seed 400026", "3 2 4; D2; A2; hint"))
      == ["Hint 1 of 3: expect D2 (50.0%), and try A1. Risk of losing at once: 100.0%."]
  })
}

test "the judges' decision counts toward a hint's risk" with scenarios {
  with_game(() => {
    output = transcript("--seed 1", "2 6 4; " + "A1; ".repeat(14) + "hint; A1")
    expect hints_in(output)
      == ["Hint 1 of 3: expect E1 (7.2%), and try A1. Risk of losing at once: 100.0%."]
    expect output.contains("{time_is_up} the computer, by")
  })
}

test "a hint counts the studying in, and changes nothing in a tournament" with scenarios {
  set_time_limit(120s)
  with_game(() => {
    plain = transcript("--seed 1", whole_tournament("1 5 6", "A2"))

    // Each pause and each exchange takes one line.
    var typed = whole_tournament("1 5 6", "A2").split_text("; ").map(answer => copy answer)
    for day in [5, 4] {
      earlier = plain.cut_text("Day {day} of 7").0
      typed.insert(2 + earlier.count("Ready for day") + earlier.count("You tap"), "hint")
    }

    output = transcript("--seed 1", typed.join("; "))
    expect day_of(output, 4)
      .contains("Hint 1 of 3: expect C1 (64.0%), and try C3.\n{tap_prompt(1)}")
    expect lines_with(day_of(output, 5), ["Hint", "It had"])[..2] == [
      "Hint 1 of 3: expect C2 (42.1%), and try C3.",
      "It had studied A2 A2 A2 A2 A2, and put 200 tickets on B3.",
    ]
    expect without_hints(output) == plain
  })
}

test "each bout of a tournament has its own three hints" with scenarios {
  set_time_limit(120s)
  (you, script) = each((Side.west, "A1 B1 A2"), (:east, "E1 D1 E2"))
  var session = Session(seed: 3, you, asks: [1, 0, 2])
  session.tournament(cut(2, 5, 5), tap_list(script))
  with_game(() => {
    output = session.compare()
    for day in 2..=7 {
      expect hints_in(day_of(output, day))[0].starts_with("Hint 1 of 3")
    }

    expect output.contains("No hints left") and output.contains(gives_away)
  })
}

type Asks = Int where 0 <= it <= 2

test "a session with hints prints just what the model says" (
  seed: u8,
  you: Side,
  cuts: [Stance; 2],
  script: [Tap; 3],
  asks: [Asks; 4],
) with scenarios {
  set_time_limit(120s)
  var session = Session(seed, you, asks.map(times => Int(times)))
  session.single_bouts(cuts, script)
  with_game(() => { session.compare() })
}
