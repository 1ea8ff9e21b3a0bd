// The options, and sessions of single bouts. There are more whole games in prompts.tests,
// duel.tests, turn.tests and tournament.tests.
import server/scenarios { run_command }
import ./helpers { tap }
import ./model { Session }
import ./stance { Stance, cut }
import ./taps { Tap }
import ./transcripts { after_help, lines_with, mirrored_line, transcript }

// Runs a scene on a simulated machine that has the real program installed.
pub fn with_game(scene: fn()) { scenarios.run(main, autostart: false, scene) }

test "a session prints just what the model says" (
  seed: u8,
  you: Side,
  cuts: [Stance; 2],
  script: [Tap; 3],
) with scenarios {
  set_time_limit(120s)
  var session = Session(seed, you)
  session.single_bouts(cuts, script)
  with_game(() => { session.compare() })
}

test "a session with a win, a loss and a draw is scored" with scenarios {
  set_time_limit(120s)
  var session = Session(seed: 11, you: :west)
  verdicts = session.single_bouts([cut(1, 5, 6), cut(4, 4, 4), cut(3, 6, 3)], [tap("C3")])
  expect verdicts == [Verdict.won_by(:west), :drawn, :won_by(:east)]
  with_game(() => { session.compare() })
}

test "without a seed, the computer's luck differs from game to game" with scenarios {
  with_game(() => {
    expect Set.of(List.filled_by(8, _ => transcript("", "4 4 4; b2"))).size > 1
  })
}

test "every line of a game from the east mirrors one from the west" (
  seed: u8,
  yours: Stance,
  script: [Tap; 3],
) with scenarios {
  typed = "{yours.height} {yours.feet} {yours.arms}"
  from_west = script.map(tap => tap.label()).join("; ")
  from_east = script.map(tap => tap.mirrored().label()).join("; ")
  with_game(() => {
    west = transcript("--seed {seed}", "{typed}; {from_west}")
    east = transcript("--seed {seed} --side east", "{typed}; {from_east}")
    expect west.contains("Its odds were")
      and after_help(east).lines().size == after_help(west).lines().size
    for index, line in after_help(west).lines() {
      expect after_help(east).lines()[index] == mirrored_line(line)
    }
  })
}

test "a bad option exits with 2" with scenarios {
  with_game(() => { expect run_command("--side north").exit_code == 2 })
}

test "a seed may be negative" with scenarios {
  with_game(() => {
    expect lines_with(transcript("--seed -5", "4 4 4; B2"), ["You (@)", "You tap"]) == [
      "You (@) take the west side, against the Pagoda (O).",
      "You tap B2. The computer taps E3.",
    ]
  })
}

test "a seed that isn't an integer starts no game" with scenarios {
  with_game(() => {
    outcome = run_command("--seed x")
    expect outcome.exit_code == 2 and outcome.stdout == ""
    expect outcome.stderr.contains("--seed has to be an integer")
  })
}
