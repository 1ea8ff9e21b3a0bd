import ./helpers { bout_skipping_endings, calm_bout, expect_not_outclassed, gains, tap_list }
import ./stance { Stance, cut }
import ./taps { Taps, all_taps }

expect study_of(Memory { day: 2, played: tap_list("A1 A2 A3 B1") }) is none
expect study_of(none) is none

expect study_of(Memory { day: 2, played: tap_list("A1 A2 A3 B1 B2") })
  == Study { taps: tap_list("A1 A2 A3 B1 B2"), tickets: 50 }

expect study_of(Memory { day: 7, played: tap_list("A1 A2 A3 B1 B2 B3 A1") })
  == Study { taps: tap_list("A3 B1 B2 B3 A1"), tickets: 300 }

fn favored_by_the_crane(studied: Str) -> Text {
  opening = Bout(cut(4, 4, 4), cut(5, 2, 5))
  favored_tap(opening, :east, Study { taps: tap_list(studied), tickets: 100 }).label()
}

test favored_by_the_crane {
  "A2 A2 A2 A2 A2" => "B3"
  "A2 A2 A2 A2 C3" => "D3"
  "C3 A2 A2 A2 A2" => "D3"
}

fn expect_best_and_allowed(bout: Bout, studied: [Tap]) {
  favored = favored_tap(bout, :east, Study { taps: studied, tickets: 50 })
  for other in all_taps { expect gains(bout, other, favored, studied).sum() <= 0 }
  expect_not_outclassed(bout, favored)
}

test "the favored tap is best against those studied, and isn't outclassed" (
  west: Stance,
  east: Stance,
  script: List<Taps>,
  studied: [Tap; 5],
) {
  expect_best_and_allowed(bout_skipping_endings(west, east, script), studied)
}

// Every outcome is then a whole win, draw or loss, so many taps have the same total.
test "in a last exchange that's full of ties, the favored tap is best and isn't outclassed" {
  bout = calm_bout(exchanges: 14)
  expect bout.exchanges == 14
  expect_best_and_allowed(bout, List.filled(5, each(all_taps)))
}
