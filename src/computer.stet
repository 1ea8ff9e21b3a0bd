// Fills the computer's hat. It works from the bout, and from any study of earlier taps. It's never
// given the tap that the other player is about to make.
import ./bout { Bout }
import ./scoring { choices, is_outclassed, leads_to_win, payoff, payoff_mirrors }
import ./strategy { ticket_count }
import ./study { Study, favored_tap, favored_tap_mirrors }
import ./taps { Side, Tap }

spec fn is_table_of(rows: [List<Int>], bout: Bout, side: Side, taps: [Tap]) -> Bool {
  rows.size == taps.size and every own in 0..taps.size {
    rows[own].size == taps.size and every reply in 0..taps.size {
      rows[own][reply] == payoff(bout, side, taps[own], taps[reply])
    }
  }
}

fn payoff_table(bout: Bout, side: Side, taps: [Tap]) -> List<List<Int>> {
  require not bout.is_over()
  claim never panics
  claim is_table_of(result, bout, side, taps)

  taps.map(own => taps.map(reply => payoff(bout, side, own, reply)))
}

proof fn row_is_not_outclassed(rows: [List<Int>], bout: Bout, side: Side, taps: [Tap], row: Int) {
  require not bout.is_over(), every tap: Tap { taps.has(tap) }
  require is_table_of(rows, bout, side, taps), strategy.is_undominated(rows, row)
  claim every other: Tap { not is_outclassed(bout, side, taps[row], other) }

  // The table has a row and a column for every tap.
  prove every other in 0..taps.size { not is_outclassed(bout, side, taps[row], taps[other]) } by {
    // So a tap that outclassed this row's would have a row that dominates it.
    prove not strategy.dominates(rows[other], rows[row])
  }
}

proof fn table_mirrors(bout: Bout, side: Side) {
  require not bout.is_over()
  claim payoff_table(bout.mirrored(), side.other(), choices(side.other()))
    == payoff_table(bout, side, choices(side))

  rows = payoff_table(bout, side, choices(side))
  swapped = payoff_table(bout.mirrored(), side.other(), choices(side.other()))
  prove every own in 0..rows.size {
    every reply in 0..rows.size { swapped[own][reply] == rows[own][reply] }
  } by {
    payoff_mirrors(bout, side, choices(side)[own], choices(side)[reply])
  }
}

// What the computer studied, and the tap that it put the study's tickets on.
pub data Lesson { study: Study, favored: Tap }

// The hat that the computer draws its tap from, and any lesson that went into it.
pub data Plan { hat: List<Tap>, lesson: Lesson? = none }

pub fn plan(bout: Bout, side: Side, study: Study? = none) -> Plan uses nothing {
  require not bout.is_over()
  claim never panics
  claim terminates
  claim result.hat.size == ticket_count
  claim every tap in result.hat {
    every other: Tap { not is_outclassed(bout, side, tap, other) }
  }

  // The favored tap has the study's tickets, on top of its share of the rest.
  claim if study is some(studied) {
    every ticket in ticket_count - studied.tickets..ticket_count {
      result.hat[ticket] == favored_tap(bout, side, studied)
    }
  }

  // The lesson is the one that filled the hat.
  claim result.lesson?.study == study
  claim if result.lesson is some(told) { told.favored == favored_tap(bout, side, told.study) }

  taps = choices(side)
  rows = payoff_table(bout, side, taps)
  tickets = strategy.mix(rows)
  prove every row in tickets {
    every other: Tap { not is_outclassed(bout, side, taps[row], other) }
  } by {
    row_is_not_outclassed(rows, bout, side, taps, row)
  }

  studied = study else return Plan { hat: tickets.map(row => taps[row]) }
  favored = favored_tap(bout, side, studied)
  rest = strategy.rescaled(tickets, ticket_count - studied.tickets)
  hat = rest.map(row => taps[row]) + List.filled(studied.tickets, favored)
  Plan { hat, lesson: Lesson { study: studied, favored } }
}

// On the other side of the box, the computer's hat is the mirror image, ticket for ticket.
pub proof fn plan_mirrors(bout: Bout, side: Side, ticket: Int) {
  require not bout.is_over(), 0 <= ticket < ticket_count
  claim plan(bout.mirrored(), side.other()).hat[ticket] == plan(bout, side).hat[ticket].mirrored()

  table_mirrors(bout, side)
}

// Its hat after a study is the mirror image as well, if the taps that it studied were mirrored.
pub proof fn studied_plan_mirrors(
  bout: Bout,
  side: Side,
  study: Study,
  swapped: Study,
  ticket: Int,
) {
  require not bout.is_over(), swapped.is_mirror_of(study), 0 <= ticket < ticket_count
  claim plan(bout.mirrored(), side.other(), swapped).hat[ticket]
    == plan(bout, side, study).hat[ticket].mirrored()

  table_mirrors(bout, side)
  favored_tap_mirrors(bout, side, study, swapped)
}

spec fn is_sure_win(bout: Bout, side: Side, tap: Tap, winner: Side) -> Bool {
  every reply: Tap { leads_to_win(bout, side, tap, reply, winner) }
}

// However ground and balance are scored, the computer never throws a bout away. If it has a tap
// that's sure to win, it picks one. It picks a tap that's sure to lose only if they all are.
pub proof fn never_throws_a_bout(bout: Bout, side: Side, study: Study?, picked: Tap, other: Tap) {
  require not bout.is_over(), plan(bout, side, study).hat.has(picked)
  claim if is_sure_win(bout, side, other, side) { is_sure_win(bout, side, picked, side) }
  claim if is_sure_win(bout, side, picked, side.other()) {
    is_sure_win(bout, side, other, side.other())
  }

  prove not is_outclassed(bout, side, picked, other)
}
