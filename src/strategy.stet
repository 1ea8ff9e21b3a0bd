// How to play a zero-sum game from its table. Each row is one of our choices, each column is one of
// the opponent's replies, and a larger payoff is better for us.

// A mixed strategy is a hat with this many tickets in it, so each is a chance of 0.1%. Rounding
// 15 shares to whole tickets misplaces fewer than 4 of them.
pub const ticket_count = 1000

const rehearsals = 4000

pub spec fn is_table(rows: [List<Int>]) -> Bool {
  rows.size > 0 and every row in rows { row.size == rows[0].size }
}

// Whether `better` is at least as good as `worse` against every reply, and better against some.
pub spec fn dominates(better: [Int], worse: [Int]) -> Bool {
  better.size == worse.size
    and (every reply in 0..worse.size { better[reply] >= worse[reply] })
    and (any reply in 0..worse.size { better[reply] > worse[reply] })
}

pub spec fn is_undominated(rows: [List<Int>], row: Int) -> Bool {
  0 <= row < rows.size and every other in rows { not dominates(other, rows[row]) }
}

fn is_better(row: [Int], other: [Int]) -> Bool {
  require row.size == other.size
  claim result == dominates(row, other)

  var is_ahead = false
  for reply in 0..row.size {
    if row[reply] < other[reply] { return false }
    if row[reply] > other[reply] { is_ahead = true }
  }

  is_ahead
}

// The row with the largest sum.
spec fn richest(rows: [List<Int>]) -> Int {
  claim if rows.size > 0 {
    0 <= result < rows.size and every row in rows { row.sum() <= rows[result].sum() }
  }

  if rows.size <= 1 { return 0 }
  last = rows.size - 1
  earlier = richest(rows[..last])
  if rows[last].sum() > rows[earlier].sum() { last } else { earlier }
}

fn undominated(rows: [List<Int>]) -> List<Int> {
  proved require is_table(rows)
  claim never panics
  claim result.size > 0 and every row in result { is_undominated(rows, row) }

  // There's always at least one, since nothing dominates the row with the largest sum.
  prove every other in rows { not dominates(other, rows[richest(rows)]) }

  var kept = List<Int>()
  for index, row in rows {
    invariant if index > richest(rows) { kept.size > 0 }

    if not rows.any(other => is_better(other, row)) { kept.push(index) }
  }

  kept
}

// A player who learns by "regret matching plus": it plays each choice in proportion to how much it
// wishes it had played it so far. When two of them take turns, their average play nears the best
// mix.
type Learner { regrets: List<F64>, chances: List<F64> }
  claim @regrets.size == @chances.size

fn Learner.new(choices: Size) -> Learner {
  Learner { regrets: List.filled(choices, 0.0), chances: List.filled(choices, 1.0 / F64(choices)) }
}

fn Learner.expected(self, payoff: fn(Int) -> F64) -> F64 {
  var total = 0.0
  for choice, chance in @chances { total += chance * payoff(choice) }
  total
}

fn Learner.learn(edit self, payoff: fn(Int) -> F64) {
  earned = @expected(payoff)
  for choice, edit regret in @regrets { regret = max(regret + payoff(choice) - earned, 0.0) }

  total = @regrets.sum()
  if total > 0.0 { @chances = @regrets.map(regret => regret / total) }
}

// Returns a weight for each row, in about the proportions that make our worst case best.
fn balanced_weights(rows: [List<Int>]) -> List<F64> {
  proved require is_table(rows)
  claim never panics
  claim result.size == rows.size

  var us = Learner(rows.size), them = Learner(rows[0].size)
  var weights = List.filled(rows.size, 0.0)
  for round in 1..=rehearsals {
    us.learn(row => them.expected(reply => F64(rows[row][reply])))
    them.learn(reply => -us.expected(row => F64(rows[row][reply])))

    // Later rounds are better played, so they count for more.
    for row, chance in us.chances { weights[row] += chance * F64(round) }
  }

  weights
}

// Deals out the tickets, each to the index that's furthest short of its share.
fn apportion(weights: [F64]) -> List<Int> {
  require not weights.is_empty()
  claim never panics
  claim every index in result { 0 <= index < weights.size }
  claim result.size == ticket_count

  total = weights.sum()
  var owed = weights.map(weight => weight / total * F64(ticket_count))
  var tickets = List<Int>()
  for _ in 0..ticket_count {
    neediest = owed.find_max_by(share => share) else panic("there's nobody to give a ticket to")
    owed[neediest] -= 1.0
    tickets.push(neediest)
  }

  tickets
}

// Returns the tickets of a mixed strategy, each of which names a row. Dominated rows are dropped by
// exact comparison first, so no error in the floating-point weights can give one a ticket.
pub fn mix(rows: [List<Int>]) -> List<Int> {
  proved require is_table(rows)
  claim never panics
  claim result.size == ticket_count
  claim every row in result { is_undominated(rows, row) }

  candidates = undominated(rows)
  weights = balanced_weights(candidates.map(row => rows[row]))
  apportion(weights).map(index => candidates[index])
}
