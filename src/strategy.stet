// How to play a zero-sum game from its table. Each row is one of our choices, each column is one of
// the opponent's replies, and a larger payoff is better for us.

// A mixed strategy is a hat with this many tickets in it, so each is a chance of 1%.
pub const ticket_count = 100

const rehearsals = 4000

// Whether `better` is at least as good as `worse` against every reply, and better against some.
pub spec fn dominates(better: [Int], worse: [Int]) -> Bool {
  better.size == worse.size
    and (every reply in 0..worse.size { better[reply] >= worse[reply] })
    and (any reply in 0..worse.size { better[reply] > worse[reply] })
}

pub spec fn is_undominated(rows: [List<Int>], row: Int) -> Bool {
  0 <= row < rows.size and every other in rows { not dominates(other, rows[row]) }
}

fn is_better(row: [Int], other: [Int]) -> Bool {
  require row.size == other.size
  claim result == dominates(row, other)

  var is_ahead = false
  for reply in 0..row.size {
    invariant every seen in 0..reply { row[seen] >= other[seen] }
    invariant is_ahead == any seen in 0..reply { row[seen] > other[seen] }

    if row[reply] < other[reply] { return false }
    if row[reply] > other[reply] { is_ahead = true }
  }

  is_ahead
}

// There's always at least one, since nothing dominates the row with the largest sum.
fn undominated(rows: [List<Int>]) -> List<Int> {
  claim every row in result { is_undominated(rows, row) }

  List
    .filled_by(rows.size, row => row)
    .filter(row => not rows.any(other => is_better(other, rows[row])))
}

// A player who learns by "regret matching plus": it plays each choice in proportion to how much it
// wishes it had played it so far. When two of them take turns, their average play nears the best
// mix.
type Learner { regrets: List<F64>, chances: List<F64> }

fn Learner.new(choices: Size) -> Learner {
  Learner { regrets: List.filled(choices, 0.0), chances: List.filled(choices, 1.0 / F64(choices)) }
}

fn Learner.expected(self, payoff: fn(Int) -> F64) -> F64 {
  var total = 0.0
  for choice, chance in @chances { total += chance * payoff(choice) }
  total
}

fn Learner.learn(edit self, payoff: fn(Int) -> F64) {
  earned = @expected(payoff)
  for choice, edit regret in @regrets { regret = max(regret + payoff(choice) - earned, 0.0) }

  total = @regrets.sum()
  if total > 0.0 { @chances = @regrets.map(regret => regret / total) }
}

// Returns a weight for each row, in about the proportions that make our worst case best.
fn balanced_weights(rows: [List<Int>]) -> List<F64> {
  var us = Learner(rows.size), them = Learner(rows[0].size)
  var weights = List.filled(rows.size, 0.0)
  for round in 1..=rehearsals {
    us.learn(row => them.expected(reply => F64(rows[row][reply])))
    them.learn(reply => -us.expected(row => F64(rows[row][reply])))

    // Later rounds are better played, so they count for more.
    for row, chance in us.chances { weights[row] += chance * F64(round) }
  }

  weights
}

// Deals out the tickets, each to the index that's furthest short of its share.
fn apportion(weights: [F64]) -> List<Int> {
  claim result.size == ticket_count

  total = weights.sum()
  var owed = weights.map(weight => weight / total * F64(ticket_count))
  var tickets = List<Int>()
  for _ in 0..ticket_count {
    neediest = owed.find_max_by(share => share) else panic("there's nobody to give a ticket to")
    owed[neediest] -= 1.0
    tickets.push(neediest)
  }

  tickets
}

// Returns the tickets of a mixed strategy, each of which names a row. Dominated rows are dropped by
// exact comparison first, so no error in the floating-point weights can give one a ticket.
pub fn mix(rows: [List<Int>]) -> List<Int> {
  require not rows.is_empty()
  claim result.size == ticket_count
  claim every row in result { is_undominated(rows, row) }

  candidates = undominated(rows)
  weights = balanced_weights(candidates.map(row => rows[row]))
  apportion(weights).map(index => candidates[index])
}
