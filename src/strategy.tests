import ./bout { Bout }
import ./computer { plan }
import ./helpers { bout_after, bout_skipping_endings }
import ./scoring { worth }
import ./stance { Stance, cut }
import ./taps { Side, Taps, all_taps }

fn ticket_counts(rows: List<List<Int>>) -> List<Int> {
  tickets = mix(rows)
  List.filled_by(rows.size, row => tickets.count(ticket => ticket == row))
}

test "a game whose best mix is known gets that mix" {
  expect ticket_counts([[1, -1], [-1, 1]]) == [500, 500]
  expect ticket_counts([[3, 0], [0, 1]]) == [250, 750]
  expect ticket_counts([[0, -1, 2], [1, 0, -1], [-2, 1, 0]]) == [250, 500, 250]
  expect ticket_counts([[1, 2], [0, 9]]) == [1000, 0]
}

test "a row that only ties against the best reply gets no ticket" {
  expect ticket_counts([[0, 0], [0, 1]]) == [0, 1000]
}

test "equal rows don't rule each other out" {
  expect ticket_counts([[5, 5], [5, 5]]) == [500, 500]
  expect ticket_counts([[-7]]) == [1000]
}

type Payoff = Int where -2 <= it <= 2

test "a table that's full of ties still fills the hat" (grid: [[Payoff; 4]; 5]) {
  expect ticket_counts(grid.map(row => row.map(payoff => Int(payoff)))).sum() == 1000
}

type Weight = Int where 0 <= it <= 1000

test "each weight is dealt its share, to within a ticket" (first: Weight, others: List<Weight>) {
  weights = [F64(first + 1)] + others.map(weight => F64(weight))
  tickets = apportion(weights)
  for index, weight in weights {
    share = 1000.0 * weight / weights.sum()
    expect (F64(tickets.count(ticket => ticket == index)) - share).abs() < 1.0
  }
}

// Whatever the table, rounding costs no more than the chance that it moves from some taps to
// others, times the gap between the best and worst outcomes.
test "rounding to tickets moves hardly any chance between taps" (drawn: [Weight; 15]) {
  weights = drawn.map(weight => F64(weight + 1))
  tickets = apportion(weights)
  var moved = 0.0
  for index, weight in weights {
    dealt = F64(tickets.count(ticket => ticket == index)) / F64(tickets.size)
    moved += max(dealt - weight / weights.sum(), 0.0)
  }

  expect moved < 0.004
}

// One side's table for a real exchange, with a row and a column for each tap from A1 to E3.
fn table_for(bout: Bout, side: Side) -> List<List<Int>> {
  all_taps.map(own => all_taps.map(reply => worth(bout.after(Taps.of(side, own, reply)), side)))
}

// The chance of each row, before it's rounded to whole tickets.
fn exact_chances(rows: [List<Int>]) -> List<F64> {
  candidates = undominated(rows)
  weights = balanced_weights(candidates.map(row => rows[row]))
  var chances = List.filled(rows.size, 0.0)
  for index, row in candidates { chances[row] = weights[index] / weights.sum() }
  chances
}

fn exact_guarantee(rows: [List<Int>]) -> F64 {
  var earned = List.filled(rows[0].size, 0.0)
  for row, chance in exact_chances(rows) {
    for reply, payoff in rows[row] { earned[reply] += chance * F64(payoff) }
  }

  earned.min_by(total => total) else panic("no replies")
}

// Two perfect mixes have guarantees that add up to 0, so the sum says how far both fall short,
// without needing a second solver. Most of a hat's shortfall comes from rounding, which hides this.
fn expect_all_but_perfect(ours: [List<Int>], theirs: [List<Int>]) {
  payoffs = ours.flat_map(row => copy row).sorted()
  spread = F64(payoffs[payoffs.size - 1] - payoffs[0])
  shortfall = -exact_guarantee(ours) - exact_guarantee(theirs)
  expect shortfall.abs() <= spread * 0.0015 + 0.001
}

test "the unrounded mix is all but perfect" (west: Stance, east: Stance, script: List<Taps>) {
  bout = bout_skipping_endings(west, east, script)
  expect_all_but_perfect(table_for(bout, :west), table_for(bout, :east))
}

test "the unrounded mix is all but perfect in a last exchange that's slow to learn" {
  bout = bout_after(
    cut(3, 8, 1),
    cut(5, 5, 2),
    "E3/A1 C1/E1 A3/C1 B1/A3 A1/E2 C1/A2 C2/D3 A2/D2 E2/E1 C2/B2 C2/A2 E3/A1 D2/C2 E1/C2",
  )
  expect_all_but_perfect(table_for(bout, :west), table_for(bout, :east))
}

test "the hat is within a ticket of the unrounded mix" (
  west: Stance,
  east: Stance,
  script: List<Taps>,
) {
  bout = bout_skipping_endings(west, east, script)
  hat = plan(bout, :west).hat
  for row, chance in exact_chances(table_for(bout, :west)) {
    expect (F64(hat.count(tap => tap == all_taps[row])) - 1000.0 * chance).abs() < 1.0
  }
}
