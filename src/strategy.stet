// How to play a zero-sum game from its table. Each row is one of our choices, each column is one of
// the opponent's replies, and a larger payoff is better for us.

// A mixed strategy is a hat with this many tickets in it, so each is a chance of 0.1%. Rounding
// 15 shares to whole tickets misplaces fewer than 4 of them.
pub const ticket_count = 1000

// Most tables need only one batch of rehearsals. The slowest that a search found needed seven.
const batch_size = 4000
const max_batches = 50

// How far a mix may fall short of the best, as a share of the gap between the table's extremes.
const tolerance = 0.0005

pub spec fn is_table(rows: [List<Int>]) -> Bool {
  rows.size > 0 and every row in rows { row.size == rows[0].size }
}

// Whether `better` is at least as good as `worse` against every reply, and better against some.
pub spec fn dominates(better: [Int], worse: [Int]) -> Bool {
  better.size == worse.size
    and (every reply in 0..worse.size { better[reply] >= worse[reply] })
    and (any reply in 0..worse.size { better[reply] > worse[reply] })
}

pub spec fn is_undominated(rows: [List<Int>], row: Int) -> Bool {
  0 <= row < rows.size and every other in rows { not dominates(other, rows[row]) }
}

fn is_better(row: [Int], other: [Int]) -> Bool {
  require row.size == other.size
  claim result == dominates(row, other)

  var is_ahead = false
  for reply in 0..row.size {
    if row[reply] < other[reply] { return false }
    if row[reply] > other[reply] { is_ahead = true }
  }

  is_ahead
}

// The row with the largest sum.
spec fn richest(rows: [List<Int>]) -> Int {
  claim if rows.size > 0 {
    0 <= result < rows.size and every row in rows { row.sum() <= rows[result].sum() }
  }

  if rows.size <= 1 { return 0 }
  last = rows.size - 1
  earlier = richest(rows[..last])
  if rows[last].sum() > rows[earlier].sum() { last } else { earlier }
}

fn undominated(rows: [List<Int>]) -> List<Int> {
  proved require is_table(rows)
  claim never panics
  claim result.size > 0 and every row in result { is_undominated(rows, row) }

  // There's always at least one, since nothing dominates the row with the largest sum.
  prove every other in rows { not dominates(other, rows[richest(rows)]) }

  var kept = List<Int>()
  for index, row in rows {
    invariant if index > richest(rows) { kept.size > 0 }

    if not rows.any(other => is_better(other, row)) { kept.push(index) }
  }

  kept
}

// A player who learns by "regret matching plus": it plays each choice in proportion to how much it
// wishes it had played it so far. When two of them take turns, their average play nears the best
// mix.
type Learner { regrets: List<F64>, chances: List<F64>, weights: List<F64> }
  claim @regrets.size == @chances.size == @weights.size

fn Learner.new(choices: Size) -> Learner {
  Learner {
    regrets: List.filled(choices, 0.0),
    chances: List.filled(choices, 1.0 / F64(choices)),
    weights: List.filled(choices, 0.0),
  }
}

fn weighted_sum(weights: [F64], payoff: fn(Int) -> F64) -> F64 {
  var total = 0.0
  for choice, weight in weights { total += weight * payoff(choice) }
  total
}

// What it expects from the way that it plays now.
fn Learner.expected(self, payoff: fn(Int) -> F64) -> F64 { weighted_sum(@chances, payoff) }

// What it expects from its average play.
fn Learner.average(self, payoff: fn(Int) -> F64) -> F64 {
  weighted_sum(@weights, payoff) / @weights.sum()
}

fn Learner.learn(edit self, round: Int, payoff: fn(Int) -> F64) {
  earned = @expected(payoff)
  for choice, edit regret in @regrets { regret = max(regret + payoff(choice) - earned, 0.0) }

  total = @regrets.sum()
  if total > 0.0 { @chances = @regrets.map(regret => regret / total) }

  // Later rounds are better played, so they count for more.
  for choice, edit weight in @weights { weight += @chances[choice] * F64(round) }
}

type Rehearsal { us: Learner, them: Learner, batches: Int = 0 }

spec fn Rehearsal.fits(self, rows: [List<Int>]) -> Bool {
  is_table(rows) and @us.weights.size == rows.size and @them.weights.size == rows[0].size
}

fn Rehearsal.play_batch(edit self, rows: [List<Int>]) {
  proved require @fits(rows) and 0 <= @batches < max_batches
  claim never panics
  claim @fits(rows) and @batches == old @batches + 1

  for done in 0..batch_size {
    round = @batches * batch_size + done + 1
    @us.learn(round, row => @them.expected(reply => F64(rows[row][reply])))
    @them.learn(round, reply => -@us.expected(row => F64(rows[row][reply])))
  }

  @batches += 1
}

// No mix can be sure of more than our best row earns against their average play. So ours is near
// the best if it earns nearly that much against every reply.
fn Rehearsal.is_near_best(self, rows: [List<Int>]) -> Bool {
  proved require @fits(rows)
  claim never panics

  var lowest = F64.infinity(), highest = -F64.infinity(), possible = -F64.infinity()
  for row in rows {
    possible = max(possible, @them.average(reply => F64(row[reply])))
    for payoff in row {
      lowest = min(lowest, F64(payoff))
      highest = max(highest, F64(payoff))
    }
  }

  // A table whose payoffs are all the same still needs room for floating-point error.
  needed = possible - tolerance * max(highest - lowest, 1.0)
  for reply in 0..rows[0].size {
    if not (@us.average(row => F64(rows[row][reply])) >= needed) { return false }
  }

  true
}

fn rehearse(rows: [List<Int>]) -> Rehearsal {
  proved require is_table(rows)
  claim never panics
  claim result.fits(rows)
  claim result.batches == max_batches or result.is_near_best(rows)

  var rehearsal = Rehearsal { us: Learner(rows.size), them: Learner(rows[0].size) }
  for done in 0..max_batches {
    invariant rehearsal.fits(rows) and rehearsal.batches == done

    rehearsal.play_batch(rows)
    if rehearsal.is_near_best(rows) { break }
  }

  rehearsal
}

// Returns a weight for each row, in about the proportions that make our worst case best.
fn balanced_weights(rows: [List<Int>]) -> List<F64> {
  proved require is_table(rows)
  claim never panics
  claim result.size == rows.size

  rehearse(rows).us.weights
}

// Deals out `count` tickets, each to the index that's furthest short of its share.
fn apportion(weights: [F64], count: Size = ticket_count) -> List<Int> {
  require not weights.is_empty()
  claim never panics
  claim every index in result { 0 <= index < weights.size }
  claim result.size == count

  total = weights.sum()
  var owed = weights.map(weight => weight / total * F64(count))
  var tickets = List<Int>()
  for _ in 0..count {
    neediest = owed.find_max_by(share => share) else panic("there's nobody to give a ticket to")
    owed[neediest] -= 1.0
    tickets.push(neediest)
  }

  tickets
}

// Returns the tickets of a mixed strategy, each of which names a row. Dominated rows are dropped by
// exact comparison first, so no error in the floating-point weights can give one a ticket.
pub fn mix(rows: [List<Int>]) -> List<Int> {
  proved require is_table(rows)
  claim never panics
  claim result.size == ticket_count
  claim every row in result { is_undominated(rows, row) }

  candidates = undominated(rows)
  weights = balanced_weights(candidates.map(row => rows[row]))
  apportion(weights).map(index => candidates[index])
}

// Returns `count` tickets in the same proportions as `tickets`, as nearly as whole ones allow.
pub fn rescaled(tickets: [Int], count: Size) -> List<Int> {
  require not tickets.is_empty()
  claim never panics
  claim result.size == count and every row in result { tickets.has(row) }

  rows = Set.of(tickets).keys()
  weights = rows.map(row => F64(tickets.count(ticket => ticket == row)))
  apportion(weights, count).map(index => rows[index])
}
