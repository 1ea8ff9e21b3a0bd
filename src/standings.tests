import ./helpers { every_pairing, tournament_with }

// Each row as "rank:number(points)".
fn summary(meetings: [Meeting]) -> Text {
  rows(meetings).map(row => "{row.rank}:{row.wrestler}({row.points})").join(" ")
}

expect summary([]) == "1:1(0) 1:2(0) 1:3(0) 1:4(0) 1:5(0) 1:6(0) 1:7(0)"

test "a verdict goes to the wrestler who was on that side" {
  pairing = Pairing { lower: 1, higher: 4 }
  side = each(Side.all)
  expect Meeting(pairing, :won_by(side), side).winner == 1
  expect Meeting(pairing, :won_by(side.other()), side).winner == 4
  expect Meeting(pairing, :drawn, side).winner is none
}

test "of two who are level, the one who won their bout ranks higher" {
  meetings = tournament_with("2>1 3>1 3>2 7>3")
  expect summary(meetings) == "1:3(10) 2:2(10) 3:1(8) 4:4(6) 5:5(4) 6:6(2) 7:7(2)"
  expect champions(meetings) == [3]
}

test "two who are level, and drew, share a rank" {
  meetings = tournament_with("2>1 3>1 2=3 2=7 3=6")
  expect summary(meetings) == "1:2(10) 1:3(10) 3:1(8) 4:4(6) 5:5(4) 6:6(3) 7:7(1)"
  expect champions(meetings) == [2, 3]
}

test "three who beat each other in a circle share a rank, and the next is 4" {
  meetings = tournament_with("7>1 7>3 7>4 7>5 7>6")
  expect summary(meetings) == "1:1(10) 1:2(10) 1:7(10) 4:3(6) 5:4(4) 6:5(2) 7:6(0)"
  expect champions(meetings) == [1, 2, 7]
}

// Among the four, 1 and 2 have 4 points each, and 3 and 4 have 2. That 1 beat 2, and 3 beat 4,
// isn't looked at again.
test "the points that a group took from each other are counted only once" {
  meetings = tournament_with("4>1 5>1 6>2")
  expect summary(meetings) == "1:1(8) 1:2(8) 3:3(8) 3:4(8) 5:5(6) 6:6(4) 7:7(0)"
}

type Fought = Int where 0 <= it <= 21

// The model keeps a grid of the points that each wrestler has taken from each other one.
test "the standings match a plain model" (verdicts: [Verdict; 21], fought: Fought) {
  var meetings = List<Meeting>(), taken = [[0; 8]; 8], met = [[false; 8]; 8]
  for index, pairing in every_pairing()[..fought] {
    meetings.push(Meeting(pairing, verdicts[index], side_of_lower: :west))
    share = match verdicts[index] {
      :won_by(:west) => 2
      :drawn => 1
      :won_by(:east) => 0
    }

    taken[pairing.lower][pairing.higher] = share
    taken[pairing.higher][pairing.lower] = 2 - share
    met[pairing.lower][pairing.higher] = true
    met[pairing.higher][pairing.lower] = true
  }

  scores = List.filled_by(8, one => {
    level = wrestlers.filter(other => taken[other].sum() == taken[one].sum())
    100 * taken[one].sum() + level.sum(other => taken[one][other])
  })

  var expected = List<Standing>()
  for index, one in wrestlers.sorted_by(one => (-scores[one], one)) {
    shares = wrestlers.filter(other => met[one][other]).map(other => taken[one][other])
    is_tied = index > 0 and scores[expected[index - 1].wrestler] == scores[one]
    expected.push(Standing {
      rank: if is_tied { expected[index - 1].rank } else { index + 1 },
      wrestler: one,
      won: shares.count(share => share == 2),
      drawn: shares.count(share => share == 1),
      lost: shares.count(share => share == 0),
      points: shares.sum(),
    })
  }

  expect rows(meetings) == expected
  expect champions(meetings) == expected.filter(row => row.rank == 1).map(row => row.wrestler)
}
