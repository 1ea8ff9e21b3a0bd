// Points, ranks and the title, all worked out from the list of bouts that have been fought.
import ./bout { Bout, Verdict }
import ./schedule { Pairing, Wrestler, wrestlers }
import ./taps { Side }

// A bout that has been fought. A draw has no winner.
pub type Meeting { pub readonly pairing: Pairing, pub readonly winner: Wrestler? }
  claim if @winner is some(one) { one == @pairing.lower or one == @pairing.higher }

pub fn Meeting.new(pairing: Pairing, verdict: Verdict, side_of_lower: Side) -> Meeting {
  claim result.pairing == pairing
  claim (result.winner == pairing.lower) == (verdict == :won_by(side_of_lower))
  claim (result.winner == pairing.higher) == (verdict == :won_by(side_of_lower.other()))

  winner: Wrestler? = match verdict {
    :won_by(side) => if side == side_of_lower { pairing.lower } else { pairing.higher }
    :drawn => none
  }

  Meeting { pairing, winner }
}

// Swapping the two sides of a bout leaves its result the same.
pub proof fn meeting_mirrors(
  pairing: Pairing,
  bout: Bout,
  verdict: Verdict,
  swapped: Verdict,
  side: Side,
) {
  require bout.verdict() == verdict, bout.mirrored().verdict() == swapped
  claim Meeting(pairing, swapped, side.other()) == Meeting(pairing, verdict, side)
}

// The scoring, in the terms that the player is told.
spec fn Meeting.involves(self, one: Wrestler) -> Bool {
  one == @pairing.lower or one == @pairing.higher
}

spec fn wins(meetings: [Meeting], one: Wrestler) -> Int {
  meetings.count(meeting => meeting.winner == one)
}

spec fn draws(meetings: [Meeting], one: Wrestler) -> Int {
  meetings.count(meeting => meeting.involves(one) and meeting.winner is none)
}

spec fn score(meetings: [Meeting], one: Wrestler) -> Int {
  2 * wins(meetings, one) + draws(meetings, one)
}

table Outcome | points: Int {
  won         | 2
  drawn       | 1
  lost        | 0
  absent      | 0
}

fn Meeting.outcome(self, wrestler: Wrestler) -> Outcome {
  if not @pairing.has(wrestler) { return :absent }
  winner = @winner else return :drawn
  if winner == wrestler { :won } else { :lost }
}

fn tally(meetings: [Meeting], wrestler: Wrestler, outcome: Outcome) -> Int {
  meetings.count(meeting => meeting.outcome(wrestler) == outcome)
}

fn points(meetings: [Meeting], wrestler: Wrestler) -> Int {
  claim result == score(meetings, wrestler)

  meetings.sum(meeting => meeting.outcome(wrestler).points)
}

// The points that he has taken from those who are level with him.
fn tiebreak(meetings: [Meeting], wrestler: Wrestler) -> Int {
  among_equals = meetings.filter(meeting => {
    points(meetings, meeting.pairing.lower) == points(meetings, meeting.pairing.higher)
  })

  points(among_equals, wrestler)
}

// What the wrestlers are ranked by. More is better.
fn merit(meetings: [Meeting], wrestler: Wrestler) -> (Int, Int) {
  (points(meetings, wrestler), tiebreak(meetings, wrestler))
}

fn rank(meetings: [Meeting], wrestler: Wrestler) -> Int {
  claim result >= 1
  claim (result == 1)
    == every other: Wrestler { merit(meetings, other) <= merit(meetings, wrestler) }

  1 + wrestlers.count(other => merit(meetings, other) > merit(meetings, wrestler))
}

proof fn more_points_rank_higher(meetings: [Meeting], one: Wrestler, other: Wrestler) {
  claim if score(meetings, one) > score(meetings, other) {
    rank(meetings, one) < rank(meetings, other)
  }
}

pub data Standing { rank: Int, wrestler: Wrestler, won: Int, drawn: Int, lost: Int, points: Int }

spec fn Standing.counts(self, meetings: [Meeting]) -> Bool {
  @won == wins(meetings, @wrestler)
    and @drawn == draws(meetings, @wrestler)
    and @won + @drawn + @lost == meetings.count(meeting => meeting.involves(@wrestler))
    and @points == 2 * @won + @drawn
}

fn standing(meetings: [Meeting], wrestler: Wrestler) -> Standing {
  claim result.wrestler == wrestler and result.counts(meetings)
  claim result.rank == rank(meetings, wrestler)

  Standing {
    rank: rank(meetings, wrestler),
    wrestler,
    won: tally(meetings, wrestler, :won),
    drawn: tally(meetings, wrestler, :drawn),
    lost: tally(meetings, wrestler, :lost),
    points: points(meetings, wrestler),
  }
}

// A row for each wrestler, by rank and then by number.
pub fn rows(meetings: [Meeting]) -> List<Standing> {
  claim result.size == 7 and every one: Wrestler { result.any(row => row.wrestler == one) }
  claim every row in result { row.counts(meetings) }

  // Nobody is listed below, or ranked with, one who has fewer points.
  claim every at in 1..result.size { result[at - 1].rank <= result[at].rank }
  claim every row in result {
    every other in result {
      if row.points > other.points { row.rank < other.rank }
    }
  }

  prove every one: Wrestler {
    every other: Wrestler {
      if score(meetings, one) > score(meetings, other) {
        rank(meetings, one) < rank(meetings, other)
      }
    }
  } by {
    more_points_rank_higher(meetings, one, other)
  }

  wrestlers.map(wrestler => standing(meetings, wrestler)).sorted_by(row => row.rank)
}

// Those with rank 1, by number.
pub fn champions(meetings: [Meeting]) -> List<Wrestler> {
  claim every one: Wrestler { result.has(one) == (rank(meetings, one) == 1) }

  // There's always a champion, and nobody has more points than he does.
  claim not result.is_empty()
  claim every champion in result {
    every other: Wrestler { score(meetings, other) <= score(meetings, champion) }
  }

  wrestlers.filter(wrestler => rank(meetings, wrestler) == 1)
}
