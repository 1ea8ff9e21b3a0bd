import ./helpers { bout_after, bout_skipping_endings, expect_not_outclassed }
import ./schedule
import ./stance { Stance, cut }
import ./taps { Taps, all_taps }

test "no tap in the hat is outclassed" (west: Stance, east: Stance, script: List<Taps>) {
  bout = bout_skipping_endings(west, east, script)
  for tap in Set.of(plan(bout, :east).hat) { expect_not_outclassed(bout, tap) }
}

// What the hat earns on average against the reply that's worst for it.
fn guarantee(bout: Bout, side: Side) -> Int {
  hat = plan(bout, side).hat
  counts = all_taps.map(tap => (tap, hat.count(ticket => ticket == tap)))
  totals =
    all_taps.map(reply => counts.sum(((tap, count)) => count * payoff(bout, side, tap, reply)))
  (totals.min() else panic("no replies")) / hat.size
}

// Two perfect mixes have guarantees that add up to 0. Rounding can cost each side 8,000 points, and
// the unrounded mixes can be 3,000 short.
test "knowing the computer's odds gains next to nothing" (
  west: Stance,
  east: Stance,
  script: List<Taps>,
) {
  bout = bout_skipping_endings(west, east, script)
  expect guarantee(bout, :west) + guarantee(bout, :east) > -20_000
}

// In the last exchange every outcome is a whole win or loss, so rounding costs the most.
test "knowing the odds gains next to nothing when the judges are about to decide" {
  bout = bout_after(
    cut(4, 2, 3),
    cut(4, 4, 4),
    "E3/A1 C2/E3 C1/B1 E3/C2 B3/A1 C1/A2 B1/A2 C3/A1 E1/D3 A1/A1 E2/D1 B2/E2 E2/A3 A2/B3",
  )
  expect guarantee(bout, :west) + guarantee(bout, :east) > -20_000
}

fn can_end(bout: Bout) -> Bool {
  all_taps.any(west => all_taps.any(east => bout.after(Taps { west, east }).is_over()))
}

// Few exchanges are like this, so generated ones would miss them. A millimeter of ground is worth
// 1,000 points or more.
test "where nobody can fall, knowing the odds gains less than a millimeter" {
  set_time_limit(120s)
  var bouts: List<Bout> = [
    Bout(cut(1, 5, 5), cut(1, 5, 5)),
    Bout(cut(1, 4, 5), cut(2, 5, 5)),
    Bout(cut(1, 7, 4), cut(2, 5, 5)),
  ]
  opening = Bout(cut(1, 6, 5), cut(1, 9, 2))
  for index, west in all_taps {
    for east in all_taps[index..] { bouts.push(opening.after(Taps { west, east })) }
  }

  calm = bouts.filter(bout => not bout.is_over() and not can_end(bout))
  expect calm.size == 53
  for bout in calm {
    expect guarantee(bout, :west) + guarantee(bout, :east) > -750
  }
}

test "the hat is mirrored on the other side" (west: Stance, east: Stance, script: List<Taps>) {
  bout = bout_skipping_endings(west, east, script)
  expect plan(bout.mirrored(), :west).hat == plan(bout, :east).hat.map(tap => tap.mirrored())
}

test "the opening tap is a real mix" {
  expect Set.of(plan(Bout(cut(4, 4, 4), cut(6, 3, 3)), :east).hat).size > 1
}

test "the favored tap gets its tickets, and the rest keep their proportions and mirror" (
  west: Stance,
  east: Stance,
  script: List<Taps>,
  studied: [Tap; 5],
  day: schedule.Day,
) {
  bout = bout_skipping_endings(west, east, script)
  study = Study { taps: studied, tickets: 50 * (day - 1) }
  usual = plan(bout, :east).hat
  hat = plan(bout, :east, study).hat
  favored = favored_tap(bout, :east, study)
  expect hat.size == 1000

  // How many thousandths of a ticket each tap has beyond its exact share of the rest.
  excesses = all_taps.map(tap => {
    rest = hat.count(ticket => ticket == tap) - if tap == favored { study.tickets } else { 0 }
    1000 * rest - (1000 - study.tickets) * usual.count(ticket => ticket == tap)
  })

  // Each is within a ticket, and moving a ticket from one to another would bring them no nearer.
  expect excesses.all(one => one.abs() < 1000 and excesses.all(other => one - other <= 1000))

  swapped = Study { ..study, taps: studied.map(tap => tap.mirrored()) }
  expect plan(bout.mirrored(), :west, swapped).hat == hat.map(tap => tap.mirrored())
}
