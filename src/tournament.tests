// Tournaments, in whole games.
import random
import server/scenarios
import ./helpers { tap }
import ./main { with_game }
import ./model { Session }
import ./rivals { Rival }
import ./stance { cut }
import ./taps { all_taps }
import ./transcripts {
  after_help, cut_prompt, day_of, lines_with, mirrored_line, transcript, whole_tournament,
}

// A tournament takes seconds, so there are few seeds. Each gives its own side, cut and taps.
type TournamentSeed = Int where 0 <= it < 12

test "a tournament prints just what the model says" (seed: TournamentSeed) with scenarios {
  set_time_limit(120s)
  var chooser = random.new(-1 - seed)
  you = Side.all[seed % 2]
  height = chooser.between(1, 10)
  feet = chooser.between(1, 11 - height)
  yours = cut(height, feet, chooser.between(1, 12 - height - feet))
  script = List.filled_by(3, _ => all_taps[chooser.below(all_taps.size)])

  var session = Session(seed, you)
  session.tournament(yours, script)
  with_game(() => { session.compare() })
}

// The rivals that a line names, in alphabetical order.
fn rivals_in(line: Str) -> Text {
  Rival.all
    .map(rival => rival.name)
    .filter(name => line.lower_ascii().contains(name))
    .sorted()
    .join(" ")
}

// The numbers that follow each name in the text's last table: won, drawn, lost and points.
fn table_counts(text: Str) -> List<List<Int>> {
  lines = text.lines()
  top = lines.find_last_where(line => line.starts_with("Rank")) else panic("there was no table")
  lines[top + 1..top + 8].map(line => copy line.words().filter_map(word => word.to_int())[1..])
}

test "a tournament follows its schedule, and counts every bout" with scenarios {
  set_time_limit(120s)
  with_game(() => {
    output = transcript("--seed 7", whole_tournament("4 4 4", "B2"))
    expect lines_with(output, ["You (@)"]).map(line => rivals_in(line))
      == ["ox", "crane", "pagoda", "mantis", "tortoise", "crab"]
    expect day_of(output, 1).starts_with("You rest.\n")
    expect lines_with(output, [" rests."]).map(line => rivals_in(line))
      == ["mantis", "ox", "tortoise", "crane", "crab", "pagoda"]
    expect lines_with(day_of(output, 1), [" beats ", " and the "]).map(line => rivals_in(line))
      == ["crab ox", "crane tortoise", "mantis pagoda"]
    before_table = day_of(output, 7).cut_text("\nRank").0
    expect before_table.lines().last_items(2).map(line => rivals_in(line))
      == ["ox tortoise", "crane mantis"]

    counts = table_counts(output)
    expect counts.all(row => row[..3].sum() == 6) and counts.sum(row => row[3]) == 42
    expect lines_with(output, ["champion", "title is shared"]).size == 1
  })
}

// The rows of the last day's table, and then a blank line and the title.
fn final_lines(output: Str) -> List<Text> {
  (_, some(rest)) = day_of(output, 7).cut_text("Points\n") else panic("there was no table")
  rest.cut_text("\n\n{cut_prompt}").0.lines().map(line => copy line)
}

test "two who are level at the top, and drew their bout, share the title" with scenarios {
  set_time_limit(120s)
  with_game(() => {
    output = transcript("--seed 36", whole_tournament("1 5 6", "A2"))
    expect day_of(output, 5).contains("\nThe Tortoise and the Crab draw.\n")
    expect final_lines(output) == [
      "   1  The Tortoise    4      1     1       9",
      "   1  The Crab        4      1     1       9",
      "   3  The Mantis      3      0     3       6",
      "   4  You             3      0     3       6",
      "   5  The Pagoda      2      1     3       5",
      "   6  The Ox          2      0     4       4",
      "   7  The Crane       1      1     4       3",
      "",
      "The title is shared by the Tortoise and the Crab.",
    ]
  })
}

test "you can be the champion, and a shared rank skips the next" with scenarios {
  set_time_limit(120s)
  with_game(() => {
    expect final_lines(transcript("--seed 38", whole_tournament("1 5 6", "A2"))) == [
      "   1  You             5      0     1      10",
      "   2  The Pagoda      4      0     2       8",
      "   3  The Ox          3      1     2       7",
      "   3  The Tortoise    3      1     2       7",
      "   5  The Crab        3      0     3       6",
      "   6  The Mantis      1      0     5       2",
      "   7  The Crane       1      0     5       2",
      "",
      "You are the champion!",
    ]
  })
}

// For each exchange that was played, whether the line after its odds tells of a study.
fn were_studied(output: Str) -> List<Bool> {
  output.split_text("Its odds were")
    .list()[1..]
    .map(rest => rest.lines()[1].starts_with("It had studied"))
}

fn expect_studies_from_the_sixth_exchange(output: Str) {
  for index, is_studied in were_studied(output) { expect is_studied == (index >= 5) }
  expect were_studied(output).size > 5
}

test "rivals study a repeated tap, and swapping sides gives the same results" with scenarios {
  set_time_limit(120s)
  with_game(() => {
    west = transcript("--seed 1", whole_tournament("1 5 6", "A2"))
    expect_studies_from_the_sixth_exchange(west)
    [odds, study, ..] =
      lines_with(day_of(west, 5), ["Its odds", "It had"]) else panic("no exchange")
    expect study == "It had studied A2 A2 A2 A2 A2, and put 200 tickets on B3."
    (_, some(share)) = odds.cut_text("B3 ") else panic("B3 has no odds")
    expect share.cut('.').0.to_int() is some(percent) and percent >= 20

    east = transcript("--seed 1 --side east", whole_tournament("1 5 6", "E2"))
    expect lines_with(day_of(east, 5), ["It had"])[0]
      == "It had studied E2 E2 E2 E2 E2, and put 200 tickets on D3."

    // Only a line that names a side or a tap, or is part of a picture, changes in the mirror.
    expect after_help(east).lines().map(line => copy line)
      == after_help(west).lines().map(line => mirrored_line(line))
    results = [" beats ", " draw.", "  The ", "  You ", "champion", "title is shared"]
    expect lines_with(east, results) == lines_with(west, results)
  })
}

test "a studying rival's tap and odds don't depend on the tap that you then type" with scenarios {
  set_time_limit(120s)
  with_game(() => {
    // With this seed, day 2 takes six taps. The other two lines answer the pauses.
    until_day_three = "tournament; 4 4 4; " + "A2; ".repeat(8)
    showdowns = ["A2", "C3", "E1"].map(yours => {
      day = day_of(transcript("--seed 7", until_day_three + yours), 3)
        .replace("You tap {yours}.", "")
      lines_with(day, ["The computer taps", "Its odds", "It had"])
    })

    expect showdowns[0][2] == "It had studied A2 A2 A2 A2 A2, and put 100 tickets on B3."
    expect showdowns.all(showdown => showdown == showdowns[0])
  })
}

test "help and mistakes aren't among the five taps that a rival studies" with scenarios {
  with_game(() => {
    output =
      transcript("--seed 1", "tournament; 2 5 5; c3; tournament; A1; help; B1; z9; A1; A2; B1; A1")
    expect were_studied(output) == [false, false, false, false, false, true]
    expect output.contains("It had studied A1 B1 A1 A2 B1, and put 50 tickets on ")
  })
}

test "single bouts and tournaments keep nothing of each other's" with scenarios {
  set_time_limit(120s)
  script = [tap("A1"), tap("B1"), tap("A2")]
  var session = Session(seed: 3, you: :west)
  for yours in [cut(2, 5, 5), cut(1, 5, 6)] {
    session.single_bouts([cut(3, 5, 4)], script)
    session.tournament(yours, script)
  }

  with_game(() => {
    output = session.compare()
    expect output.count("Score:") == 2
    for part in output.split_text("You (@) take").list()[1..].chunks(7) {
      expect were_studied(part[0]).size > 5 and not part[0].contains("It had studied")
      expect_studies_from_the_sixth_exchange(part[1..].join(""))
      expect table_counts(day_of(part[0], 1)).sum(row => row[3]) == 6
    }
  })
}
