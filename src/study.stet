// What a rival in a tournament knows of the player's habits.
import ./schedule { Day }
import ./taps { Tap }

const remembered = 5
const tickets_per_day = 50

type Stake = Int where 0 <= it <= 300

// The player's latest taps, oldest first, and the tickets that go on the best answer to them.
pub data Study { taps: List<Tap>, tickets: Stake } where taps.size == remembered

// `played` is all of the player's taps so far. A single bout has no day, and is never studied.
pub fn study_of(played: [Tap], day: Day?) -> Study? {
  today = try day
  if played.size < remembered { return none }
  Study { taps: played.last_items(remembered), tickets: tickets_per_day * (today - 1) }
}
