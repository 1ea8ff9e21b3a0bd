// Puts a tournament into words.
import unicode
import ./bout { Bout }
import ./schedule { Day, Wrestler, last_day, player, resting, rival }
import ./standings { Meeting }

fn name(wrestler: Wrestler) -> Str {
  if wrestler == player { "you" } else { rival(wrestler).title }
}

fn capitalized(wrestler: Wrestler) -> Text {
  name(wrestler)[..1].upper_ascii() + name(wrestler)[1..]
}

pub fn heading(day: Day) -> Text {
  verb = if resting(day) == player { "rest" } else { "rests" }
  "Day {day} of {last_day}. {capitalized(resting(day))} {verb}."
}

// The line for a bout between two rivals, which ended in the position `bout`.
pub fn news(meeting: Meeting, bout: Bout) -> Text {
  (lower, higher) = (meeting.pairing.lower, meeting.pairing.higher)
  winner = meeting.winner else return "{capitalized(lower)} and {name(higher)} draw."
  loser = if winner == lower { higher } else { lower }
  how = if bout.ring.has_fall() {
    "in exchange {bout.exchanges}"
  } else {
    "on the judges' decision"
  }

  "{capitalized(winner)} beats {name(loser)} {how}."
}

pub fn league_table(meetings: [Meeting]) -> List<Text> {
  var cells: List<List<Text>> = [["Rank", "Name", "Won", "Drawn", "Lost", "Points"]]
  for row in standings.rows(meetings) {
    counts = [row.won, row.drawn, row.lost, row.points].map(count => "{count}")
    cells.push(["{row.rank}", capitalized(row.wrestler)] + counts)
  }

  text = unicode.format_table(cells, [:right, :left, :right, :right, :right, :right])
  text.lines().map(line => copy line)
}

pub fn title(champions: [Wrestler]) -> Text {
  require not champions.is_empty()

  last = champions[champions.size - 1]
  others = champions[..champions.size - 1].map(wrestler => name(wrestler))
  if not others.is_empty() {
    return "The title is shared by {others.join(", ")} and {name(last)}."
  }

  if last == player { "You are the champion!" } else { "{capitalized(last)} is the champion." }
}
