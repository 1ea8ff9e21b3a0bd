// Your bouts against the computer, in whole games.
import server/scenarios { start_command, wait }
import ./helpers { joins_the_wrestlers, reflected }
import ./main { with_game }
import ./transcripts { lines_with, time_is_up, transcript }

test "you fight with the wrestler that you cut, from either side" with scenarios {
  (side, opposite) = each(("west", "east"), ("east", "west"))
  with_game(() => {
    output = transcript("--seed 1 --side {side}", "1 10 1")
    expect lines_with(output, ["You (@)", "You cut", "It cut", "You: ", "Computer: "]) == [
      "You (@) take the {side} side, against the Tortoise (O).",
      "You cut 1 10 1: 35 mm tall, 26 mm feet, 25 mm arms, tips over past 24°.",
      "It cut  3 6 3: 45 mm tall, 18 mm feet, 35 mm arms, tips over past 20°.",
      "You:      30.0 mm {side}, 29.0 mm from the edge, leaning 1.3° forward (limit 24°)",
      "Computer: 30.0 mm {opposite}, 33.0 mm from the edge, leaning 3.9° forward (limit 20°)",
    ]
  })
}

fn computers_tap(seed: u8, yours: Tap) -> Text {
  output = transcript("--seed {seed}", "4 4 4; {yours.label()}")
  (_, some(rest)) = output.cut_text("The computer taps ") else panic("no exchange was played")
  rest.first_bytes(2)
}

test "the computer's tap doesn't depend on yours" (seed: u8, one: Tap, another: Tap)
    with scenarios {
  with_game(() => {
    expect computers_tap(seed, one) == computers_tap(seed, another)
  })
}

// What's on the screen when the game stops to wait for your first tap, and what your tap adds.
fn around_first_tap(seed: Int) -> (Text, Text) {
  game = start_command("--seed {seed}")
  game.type_text("4 4 4\nhelp\nz9\n")
  wait(1s)
  screen = game.stdout()
  expect screen.ends_with("Your tap?\n") and game.stderr() == ""

  game.type_text("b2\nquit\n")
  expect game.wait_for_exit(1s) == 0
  (screen, game.stdout()[screen.size..])
}

test "the screen is the same before you tap, whatever the computer has picked" with scenarios {
  with_game(() => {
    games = List.filled_by(12, seed => around_first_tap(seed))
    var differing_picks = 0
    for (screen, showdown) in games {
      for (other_screen, other_showdown) in games {
        if lines_with(screen, ["It cut"]) != lines_with(other_screen, ["It cut"]) { continue }
        expect screen == other_screen
        if showdown.lines()[0] != other_showdown.lines()[0] { differing_picks += 1 }
      }
    }

    expect differing_picks > 0
  })
}

// The lines of a game's only bout, from the question of the exchange that should be its last to
// just before the score.
fn last_exchange(output: Str, number: Int) -> List<Text> {
  (_, some(rest)) = output.cut_text("Exchange {number} of 15") else panic("it ended early")
  (lines, some(_)) = rest.cut_text("Score:") else panic("it didn't end")
  lines.lines().map(line => copy line)
}

test "the judges' line gives your margin, in the same words from either side" with scenarios {
  (arguments, script) = each(
    ("--seed 1", "A1; B1; A1; B2; D1; B2; D1; A2; A1; B2; A1; B2; B2; A1; B2"),
    ("--seed 1 --side east", "E1; D1; E1; D2; B1; D2; B1; E2; E1; D2; E1; D2; D2; E1; D2"),
  )

  with_game(() => {
    lines = last_exchange(transcript(arguments, "2 5 5; {script}"), 15)
    expect lines.last() == "{time_is_up} you, by 18.563 mm. You win!"
  })
}

test "the judges' line shows a lead that's too small to see in the positions" with scenarios {
  with_game(() => {
    answers = "3 5 4; B1; B1; A2; A1; A2; A1; A2; A1; A2; B1; B1; B1; B1; A1; A1"
    lines = last_exchange(transcript("--seed 2544", answers), 15)
    expect lines.any(line => line.starts_with("You:      24.9 mm west, 39.2 mm from"))
    expect lines.any(line => line.starts_with("Computer: 24.9 mm east, 39.2 mm from"))
    expect lines.last() == "{time_is_up} the computer, by 0.028 mm. The computer wins."
  })
}

test "the judges measure the advance, and not the room behind the heel" with scenarios {
  with_game(() => {
    answers = "1 5 6; B1; A1; B2; C1; A1; A2; A1; B1; B2; C1; B2; A1; A2; A1; A2"
    lines = last_exchange(transcript("--seed 5", answers), 15)
    expect lines.any(line => line.starts_with("You:") and line.contains("32.8 mm from the edge"))
    expect lines.any(
      line => line.starts_with("Computer:") and line.contains("34.8 mm from the edge")
    )
    expect lines.last() == "{time_is_up} you, by 1.032 mm. You win!"
  })
}

test "a fall in the 15th exchange has no judges' line" with scenarios {
  with_game(() => {
    answers = "4 4 4; B2; A1; B2; A2; A1; A2; A1; A2; A2; A2; A1; A1; A2; A2; B2"
    lines = last_exchange(transcript("--seed 31", answers), 15)
    expect lines.last_items(3) == ["The computer's wrestler steps out of the ring!", "", "You win!"]
  })
}

test "a wrestler who is leaning on one who goes down wins" with scenarios {
  with_game(() => {
    output = transcript("--seed 2706", "5 4 3; B1; A1; A1; A1; A2; A1; C1")
    expect last_exchange(output, 7).last_items(4) == [
      "Your wrestler stays up only by leaning on his opponent.",
      "The computer's wrestler steps out of the ring!",
      "",
      "You win!",
    ]
  })
}

// A game's last picture, down to the top of the box, and the lines below the box.
fn last_scene(output: Str) -> (List<Text>, List<Text>) {
  scene = output.split_text("\n\n").filter(part => part.contains("+----="))
  lines = (scene.last() else panic("there was no picture")).lines().map(line => copy line)
  box = lines.find_where(line => line.contains("+----=")) else panic("there was no box")
  (copy lines[..=box], copy lines[box + 2..])
}

test "a wrestler who is just over the edge is drawn past it, on either side" with scenarios {
  with_game(() => {
    (rows, words) = last_scene(transcript("--seed 100151", "3 1 8; B3; A2"))
    expect rows.last_items(2) == [
      "                                     _/__                      __/____",
      "     +----===========================================================----+",
    ]
    expect words[1].starts_with("Computer: 66.3 mm east, 1.3 mm over the edge")
    expect words.last() == "The computer's wrestler steps out of the ring!"

    (mirrored, _) = last_scene(transcript("--seed 100151 --side east", "3 1 8; D3; E2"))
    expect mirrored == rows.map(row => reflected(row))
  })
}

test "a wrestler who leans on a much taller or shorter one is joined to him" with scenarios {
  (seed, typed, leaner) = each(
    (2356, "10 1 1; B2", "Your wrestler"),
    (114632, "1 2 1; C1; A3; B2; A2; B1", "The computer's wrestler"),
  )

  with_game(() => {
    (rows, words) = last_scene(transcript("--seed {seed}", typed))
    expect words[2..] == ["{leaner} stays up only by leaning on his opponent."]
    expect rows.any(row => joins_the_wrestlers(row))
    expect rows.join("").count("@") == 1 and rows.join("").count("O") == 1
  })
}

test "one who topples with his heel over the edge is said to topple, and lies" with scenarios {
  with_game(() => {
    output = transcript("--seed 4", "4 3 1; D3; C1; C2")
    (rows, words) = last_scene(output)
    expect words[0]
      == "You:      68.6 mm west, 2.6 mm over the edge, leaning 17.5° back (limit 17°)"
    expect words[2..] == [
      "Your wrestler topples over backward!",
      "The computer's wrestler stays up only by leaning on his opponent.",
    ]
    expect rows.last_items(2)[0].starts_with("  @~~~~~~~~~|  ")
    expect last_exchange(output, 3).last() == "The computer wins."
  })
}

test "a fall and a step out on the same bounce are a draw, which scores nothing" with scenarios {
  with_game(() => {
    output = transcript("--seed 2126", "4 1 5; D2; E3; B2")
    expect last_exchange(output, 3).last_items(4) == [
      "Your wrestler falls flat on his face!",
      "The computer's wrestler steps out of the ring!",
      "",
      "It's a draw.",
    ]
    expect output.contains("Score: you 0, computer 0.")
  })
}
