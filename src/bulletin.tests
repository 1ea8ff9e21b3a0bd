import ./helpers { bout_after, bout_ended_by_repeating, calm_bout, pair, tournament_with }
import ./schedule { Pairing }
import ./stance { cut }

expect heading(1) == "Day 1 of 7. You rest."
expect heading(2) == "Day 2 of 7. The Mantis rests."

// The Crane is on the west side, and the Crab on the east.
fn news_of(bout: Bout) -> Text {
  verdict = bout.verdict() else panic("the bout isn't over")
  news(Meeting(Pairing { lower: 3, higher: 7 }, verdict, side_of_lower: :west), bout)
}

test "a fall is told with its exchange, and the winner first" {
  toppled = bout_after(cut(4, 4, 4), cut(10, 1, 1), "C3/C3")
  expect news_of(toppled) == "The Crane beats the Crab in exchange 1."
  expect news_of(toppled.mirrored()) == "The Crab beats the Crane in exchange 1."
}

test "the 15th exchange ends in the judges' decision only if nobody is down" {
  calm = calm_bout(exchanges: 14)
  expect news_of(calm.after(pair("A2", "E1")))
    == "The Crane beats the Crab on the judges' decision."
  expect news_of(calm.after(pair("C3", "D3"))) == "The Crab beats the Crane in exchange 15."
}

test "two falls and an exact tie are both told as a draw, with the lower number first" {
  taps = each(pair("C3", "C3"), pair("A1", "E1"))
  expect news_of(bout_ended_by_repeating(cut(4, 4, 4), cut(4, 4, 4), taps))
    == "The Crane and the Crab draw."
}

test "the table lines up under its headings" {
  expect league_table(tournament_with("2>1 3>1 2=3 2=7 3=6")) == [
    "Rank  Name          Won  Drawn  Lost  Points",
    "   1  The Ox          4      2     0      10",
    "   1  The Crane       4      2     0      10",
    "   3  You             4      0     2       8",
    "   4  The Pagoda      3      0     3       6",
    "   5  The Mantis      2      0     4       4",
    "   6  The Tortoise    1      1     4       3",
    "   7  The Crab        0      1     5       1",
  ]
}

fn title_after(upsets: Str) -> Text { title(standings.champions(tournament_with(upsets))) }

test title_after {
  ""                    => "You are the champion!"
  "2>1 3>1 3>2 7>3"     => "The Crane is the champion."
  "2>1 3>1 2=3 2=7 3=6" => "The title is shared by the Ox and the Crane."
  "7>1 7>3 7>4 7>5 7>6" => "The title is shared by you, the Ox and the Crab."
  "1=2"                 => "The title is shared by you and the Ox."
}
