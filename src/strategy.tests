fn percentages(rows: List<List<Int>>) -> List<Int> {
  tickets = mix(rows)
  List.filled_by(rows.size, row => tickets.count(ticket => ticket == row))
}

test "games whose best mix is known" {
  expect percentages([[1, -1], [-1, 1]]) == [50, 50]
  expect percentages([[3, 0], [0, 1]]) == [25, 75]
  expect percentages([[0, -1, 2], [1, 0, -1], [-2, 1, 0]]) == [25, 50, 25]
  expect percentages([[1, 2], [0, 9]]) == [100, 0]
}

test "a row that only ties against the best reply gets no ticket" {
  expect percentages([[0, 0], [0, 1]]) == [0, 100]
}

test "equal rows don't rule each other out" {
  expect percentages([[5, 5], [5, 5]]) == [50, 50]
  expect percentages([[-7]]) == [100]
}

type Payoff = Int where -2 <= it <= 2

test "a table that's full of ties still fills the hat" (grid: [[Payoff; 4]; 5]) {
  expect percentages(grid.map(row => row.map(payoff => Int(payoff)))).sum() == 100
}
