// What a rival in a tournament knows of the player's taps.
import ./schedule { Day }
import ./taps { Tap }

const remembered = 5
const tickets_per_day = 50

type Stake = Int where 0 <= it <= 300

// The player's latest taps, oldest first, and the tickets that go on the tap that it favors.
pub data Study { taps: List<Tap>, tickets: Stake } where taps.size == remembered

pub spec fn Study.is_mirror_of(self, other: Study) -> Bool {
  @tickets == other.tickets and every at in 0..remembered { @taps[at] == other.taps[at].mirrored() }
}

// `played` is all of the player's taps so far. A single bout has no day, and is never studied.
pub fn study_of(played: [Tap], day: Day?) -> Study? {
  claim (result is none) == (day is none or played.size < 5)
  claim if result is some(study) and day is some(number) {
    study.taps == played[played.size - 5..] and study.tickets == 50 * (number - 1)
  }

  today = try day
  if played.size < remembered { return none }
  Study { taps: played.last_items(remembered), tickets: tickets_per_day * (today - 1) }
}
