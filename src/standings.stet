// Points, ranks and the title, all worked out from the list of bouts that have been fought.
import ./bout { Verdict }
import ./schedule { Pairing, Wrestler, wrestlers }
import ./taps { Side }

// A bout that has been fought. A draw has no winner.
pub type Meeting { pub readonly pairing: Pairing, pub readonly winner: Wrestler? }

pub fn Meeting.new(pairing: Pairing, verdict: Verdict, side_of_lower: Side) -> Meeting {
  winner: Wrestler? = match verdict {
    :won_by(side) => if side == side_of_lower { pairing.lower } else { pairing.higher }
    :drawn => none
  }

  Meeting { pairing, winner }
}

table Outcome | points: Int {
  won         | 2
  drawn       | 1
  lost        | 0
  absent      | 0
}

fn Meeting.outcome(self, wrestler: Wrestler) -> Outcome {
  if not @pairing.has(wrestler) { return :absent }
  winner = @winner else return :drawn
  if winner == wrestler { :won } else { :lost }
}

fn tally(meetings: [Meeting], wrestler: Wrestler, outcome: Outcome) -> Int {
  meetings.count(meeting => meeting.outcome(wrestler) == outcome)
}

fn points(meetings: [Meeting], wrestler: Wrestler) -> Int {
  meetings.sum(meeting => meeting.outcome(wrestler).points)
}

// The points that he has taken from those who are level with him.
fn tiebreak(meetings: [Meeting], wrestler: Wrestler) -> Int {
  among_equals = meetings.filter(meeting => {
    points(meetings, meeting.pairing.lower) == points(meetings, meeting.pairing.higher)
  })

  points(among_equals, wrestler)
}

// What the wrestlers are ranked by. More is better.
fn merit(meetings: [Meeting], wrestler: Wrestler) -> (Int, Int) {
  (points(meetings, wrestler), tiebreak(meetings, wrestler))
}

fn rank(meetings: [Meeting], wrestler: Wrestler) -> Int {
  1 + wrestlers.count(other => merit(meetings, other) > merit(meetings, wrestler))
}

pub data Standing { rank: Int, wrestler: Wrestler, won: Int, drawn: Int, lost: Int, points: Int }

fn standing(meetings: [Meeting], wrestler: Wrestler) -> Standing {
  Standing {
    rank: rank(meetings, wrestler),
    wrestler,
    won: tally(meetings, wrestler, :won),
    drawn: tally(meetings, wrestler, :drawn),
    lost: tally(meetings, wrestler, :lost),
    points: points(meetings, wrestler),
  }
}

// A row for each wrestler, by rank and then by number.
pub fn rows(meetings: [Meeting]) -> List<Standing> {
  wrestlers.map(wrestler => standing(meetings, wrestler)).sorted_by(row => row.rank)
}

// Those with rank 1, by number.
pub fn champions(meetings: [Meeting]) -> List<Wrestler> {
  wrestlers.filter(wrestler => rank(meetings, wrestler) == 1)
}
