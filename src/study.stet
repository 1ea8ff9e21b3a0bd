// What a rival in a tournament knows of the player's taps, and which tap it favors in answer.
import ./bout { Bout }
import ./schedule { Day }
import ./scoring {
  choices, exact_total, is_outclassed, outclassed_totals_less, total_mirrors, total_payoff,
}
import ./taps { Side, Tap }

const remembered = 5
const tickets_per_day = 50

type Stake = Int where 0 <= it <= 300

// The player's latest taps, oldest first, and the tickets that go on the rival's favored tap.
pub data Study { taps: List<Tap>, tickets: Stake } where taps.size == remembered

pub spec fn Study.is_mirror_of(self, other: Study) -> Bool {
  @tickets == other.tickets and every at in 0..remembered { @taps[at] == other.taps[at].mirrored() }
}

// What the rivals know in a tournament: the day, and all of the player's taps so far.
pub data Memory { day: Day, played: List<Tap> }

// A single bout has no memory, and is never studied.
pub fn study_of(memory: Memory?) -> Study? {
  claim (result is none) == (memory is none or (memory is some(kept) and kept.played.size < 5))
  claim if result is some(study) and memory is some(kept) {
    study.taps == kept.played[kept.played.size - 5..] and study.tickets == 50 * (kept.day - 1)
  }

  Memory { day, played } = try memory
  if played.size < remembered { return none }
  Study { taps: played.last_items(remembered), tickets: tickets_per_day * (day - 1) }
}

// For each choice, its total against the taps that were studied, and then against every tap.
fn ratings(bout: Bout, side: Side, study: Study) -> List<(Int, Int)> {
  require not bout.is_over()
  claim never panics
  claim result.size == 15 and every at in 0..15 {
    result[at].0 == exact_total(bout, side, choices(side)[at], study.taps)
      and result[at].1 == exact_total(bout, side, choices(side)[at], choices(side))
  }

  taps = choices(side)
  taps.map(own => (total_payoff(bout, side, own, study.taps), total_payoff(bout, side, own, taps)))
}

fn highest(scores: [(Int, Int)]) -> Int {
  require not scores.is_empty()
  claim never panics
  claim 0 <= result < scores.size and every score in scores { score <= scores[result] }

  scores.find_max_by(score => score) else panic("there are no scores")
}

// The tap with the highest total against those that were studied. Among equals it takes the highest
// total against every tap, since that one can't be outclassed.
pub fn favored_tap(bout: Bout, side: Side, study: Study) -> Tap {
  require not bout.is_over()
  claim never panics
  claim every other: Tap {
    exact_total(bout, side, other, study.taps) <= exact_total(bout, side, result, study.taps)
  }

  claim every other: Tap { not is_outclassed(bout, side, result, other) }

  taps = choices(side)
  scores = ratings(bout, side, study)
  best = highest(scores)
  prove every at in 0..15 { not is_outclassed(bout, side, taps[best], taps[at]) } by {
    prove scores[at] <= scores[best]
    if is_outclassed(bout, side, taps[best], taps[at]) {
      outclassed_totals_less(bout, side, taps[best], taps[at], study.taps)
      outclassed_totals_less(bout, side, taps[best], taps[at], taps)
    }
  }

  taps[best]
}

pub proof fn favored_tap_mirrors(bout: Bout, side: Side, study: Study, swapped: Study) {
  require not bout.is_over(), swapped.is_mirror_of(study)
  claim favored_tap(bout.mirrored(), side.other(), swapped)
    == favored_tap(bout, side, study).mirrored()

  scores = ratings(bout, side, study)
  others = ratings(bout.mirrored(), side.other(), swapped)
  prove every at in 0..15 { others[at] == scores[at] } by {
    total_mirrors(bout, side, choices(side)[at], study.taps, swapped.taps)
    total_mirrors(bout, side, choices(side)[at], choices(side), choices(side.other()))
  }

  prove others == scores
}
