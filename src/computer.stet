// The computer's player. It works from the bout, and from any study of earlier taps. It's never
// given the tap that the other player is about to make.
import ./bout { Bout }
import ./scoring {
  choices, exact_total, is_outclassed, leads_to_win, outclassed_totals_less, payoff, payoff_mirrors,
  total_mirrors, total_payoff,
}
import ./strategy { ticket_count }
import ./study { Study }
import ./taps { Side, Tap }

spec fn is_table_of(rows: [List<Int>], bout: Bout, side: Side, taps: [Tap]) -> Bool {
  rows.size == taps.size and every own in 0..taps.size {
    rows[own].size == taps.size and every reply in 0..taps.size {
      rows[own][reply] == payoff(bout, side, taps[own], taps[reply])
    }
  }
}

fn payoff_table(bout: Bout, side: Side, taps: [Tap]) -> List<List<Int>> {
  require not bout.is_over()
  claim never panics
  claim is_table_of(result, bout, side, taps)

  taps.map(own => taps.map(reply => payoff(bout, side, own, reply)))
}

proof fn row_is_not_outclassed(rows: [List<Int>], bout: Bout, side: Side, taps: [Tap], row: Int) {
  require not bout.is_over(), every tap: Tap { taps.has(tap) }
  require is_table_of(rows, bout, side, taps), strategy.is_undominated(rows, row)
  claim every other: Tap { not is_outclassed(bout, side, taps[row], other) }

  // The table has a row and a column for every tap, so a tap that outclassed this row's would
  // dominate it.
  prove every other in 0..taps.size { not is_outclassed(bout, side, taps[row], taps[other]) } by {
    prove not strategy.dominates(rows[other], rows[row])
  }
}

// For each choice, its total against the taps that were studied, and then against every tap.
fn ratings(bout: Bout, side: Side, study: Study) -> List<(Int, Int)> {
  require not bout.is_over()
  claim never panics
  claim result.size == 15 and every at in 0..15 {
    result[at].0 == exact_total(bout, side, choices(side)[at], study.taps)
      and result[at].1 == exact_total(bout, side, choices(side)[at], choices(side))
  }

  taps = choices(side)
  taps.map(own => (total_payoff(bout, side, own, study.taps), total_payoff(bout, side, own, taps)))
}

fn highest(scores: [(Int, Int)]) -> Int {
  require not scores.is_empty()
  claim never panics
  claim 0 <= result < scores.size and every score in scores { score <= scores[result] }

  scores.find_max_by(score => score) else panic("there are no scores")
}

// The tap with the highest total against those that were studied. Among equals it takes the highest
// total against every tap, since that one can't be outclassed.
pub fn favored_tap(bout: Bout, side: Side, study: Study) -> Tap {
  require not bout.is_over()
  claim never panics
  claim every other: Tap {
    exact_total(bout, side, other, study.taps) <= exact_total(bout, side, result, study.taps)
  }

  claim every other: Tap { not is_outclassed(bout, side, result, other) }

  taps = choices(side)
  scores = ratings(bout, side, study)
  best = highest(scores)
  prove every at in 0..15 { not is_outclassed(bout, side, taps[best], taps[at]) } by {
    prove scores[at] <= scores[best]
    if is_outclassed(bout, side, taps[best], taps[at]) {
      outclassed_totals_less(bout, side, taps[best], taps[at], study.taps)
      outclassed_totals_less(bout, side, taps[best], taps[at], taps)
    }
  }

  taps[best]
}

// Returns the hat that the computer draws its tap from.
pub fn plan(bout: Bout, side: Side, study: Study? = none) -> List<Tap> uses nothing {
  require not bout.is_over()
  claim never panics
  claim terminates
  claim result.size == ticket_count
  claim every tap in result {
    every other: Tap { not is_outclassed(bout, side, tap, other) }
  }

  // The favored tap has the study's tickets, on top of its share of the rest.
  claim if study is some(studied) {
    every ticket in ticket_count - studied.tickets..ticket_count {
      result[ticket] == favored_tap(bout, side, studied)
    }
  }

  taps = choices(side)
  rows = payoff_table(bout, side, taps)
  tickets = strategy.mix(rows)
  prove every row in tickets {
    every other: Tap { not is_outclassed(bout, side, taps[row], other) }
  } by {
    row_is_not_outclassed(rows, bout, side, taps, row)
  }

  studied = study else return tickets.map(row => taps[row])
  rest = strategy.rescaled(tickets, ticket_count - studied.tickets)
  rest.map(row => taps[row]) + List.filled(studied.tickets, favored_tap(bout, side, studied))
}

spec fn is_sure_win(bout: Bout, side: Side, tap: Tap, winner: Side) -> Bool {
  every reply: Tap { leads_to_win(bout, side, tap, reply, winner) }
}

// However ground and balance are scored, the computer never throws a bout away. If it has a tap
// that's sure to win, it picks one. It picks a tap that's sure to lose only if they all are.
pub proof fn never_throws_a_bout(bout: Bout, side: Side, study: Study?, picked: Tap, other: Tap) {
  require not bout.is_over(), plan(bout, side, study).has(picked)
  claim if is_sure_win(bout, side, other, side) { is_sure_win(bout, side, picked, side) }
  claim if is_sure_win(bout, side, picked, side.other()) {
    is_sure_win(bout, side, other, side.other())
  }

  prove not is_outclassed(bout, side, picked, other)
}

proof fn table_mirrors(bout: Bout, side: Side) {
  require not bout.is_over()
  claim payoff_table(bout.mirrored(), side.other(), choices(side.other()))
    == payoff_table(bout, side, choices(side))

  rows = payoff_table(bout, side, choices(side))
  swapped = payoff_table(bout.mirrored(), side.other(), choices(side.other()))
  prove every own in 0..rows.size {
    every reply in 0..rows.size { swapped[own][reply] == rows[own][reply] }
  } by {
    payoff_mirrors(bout, side, choices(side)[own], choices(side)[reply])
  }
}

// On the other side of the box, the computer's hat is the mirror image, ticket for ticket.
pub proof fn plan_mirrors(bout: Bout, side: Side, ticket: Int) {
  require not bout.is_over(), 0 <= ticket < ticket_count
  claim plan(bout.mirrored(), side.other())[ticket] == plan(bout, side)[ticket].mirrored()

  table_mirrors(bout, side)
}

pub proof fn favored_tap_mirrors(bout: Bout, side: Side, study: Study, swapped: Study) {
  require not bout.is_over(), swapped.is_mirror_of(study)
  claim favored_tap(bout.mirrored(), side.other(), swapped)
    == favored_tap(bout, side, study).mirrored()

  scores = ratings(bout, side, study)
  others = ratings(bout.mirrored(), side.other(), swapped)
  prove every at in 0..15 { others[at] == scores[at] } by {
    total_mirrors(bout, side, choices(side)[at], study.taps, swapped.taps)
    total_mirrors(bout, side, choices(side)[at], choices(side), choices(side.other()))
  }

  prove others == scores
}

// So is its hat after a study, if the taps that it studied were mirrored too.
pub proof fn studied_plan_mirrors(
  bout: Bout,
  side: Side,
  study: Study,
  swapped: Study,
  ticket: Int,
) {
  require not bout.is_over(), swapped.is_mirror_of(study), 0 <= ticket < ticket_count
  claim plan(bout.mirrored(), side.other(), swapped)[ticket]
    == plan(bout, side, study)[ticket].mirrored()

  table_mirrors(bout, side)
  favored_tap_mirrors(bout, side, study, swapped)
}
