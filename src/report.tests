import ./helpers { bout_after, bout_ended_by_repeating, pair, tap, tap_list }
import ./hints { Hint }
import ./stance { cut }
import ./study { Study }

expect body(cut(5, 3, 4)) == "5 3 4: 55 mm tall, 12 mm feet, 40 mm arms, tips over past 17°."
expect place(0) == "at the center" and lean(0) == "upright"
expect lean(-18_000) == "leaning 18.0° back" and lean(18_001) == "leaning 18.1° forward"
expect odds([tap("C1"), tap("A2"), tap("C1"), tap("C1")]) == "C1 75.0%, A2 25.0%"

test "the showdown gives both taps, and the hat that the computer's came from" {
  pick = Pick { tap: tap("E1"), hat: [tap("B3"), tap("E1"), tap("B3"), tap("A2"), tap("B3")] }
  expect showdown(tap("D2"), pick)
    == ["You tap D2. The computer taps E1.", "Its odds were B3 60.0%, E1 20.0%, A2 20.0%."]
}

test "what was studied comes right after the odds" {
  study = Study { taps: tap_list("A2 B1 A2 A2 C3"), tickets: 100 }
  pick = Pick { tap: tap("E1"), hat: [tap("E1")], lesson: Lesson { study, favored: tap("D3") } }
  expect showdown(tap("D2"), pick)[1..]
    == ["Its odds were E1 100.0%.", "It had studied A2 B1 A2 A2 C3, and put 100 tickets on D3."]
}

test "taps with equal odds are listed in mirrored order from the other side" {
  from_west = odds([tap("B2"), tap("E3")])
  expect odds([tap("D2"), tap("A3")]) == from_west.replace("B2", "D2").replace("E3", "A3")
}

test "the printed odds read back as the hat" (hat: [Tap; 1000]) {
  var read_back = List<Tap>()
  for entry in odds(hat).split_text(", ") {
    (label, some(percent)) = entry.trim_suffix("%").cut(' ') else panic("no percentage")
    read_back.grow_by(percent.replace(".", "").to_int() else panic("not a number"), tap(label))
  }

  expect read_back.sorted_by(ticket => ticket.label()) == hat.sorted_by(ticket => ticket.label())
}

fn second_hint(hat: [Tap], risk: Size = 0) -> Text {
  hint(:given(Hint { number: 2, suggestion: tap("D1"), risk }), hat)
}

test "a hint warns of even one ticket that beats its tap" {
  hat = List.filled(999, tap("E3")) + [tap("A1")]
  (risk, percent) = each((1, "0.1%"), (999, "99.9%"), (1000, "100.0%"))
  expect second_hint(hat, risk)
    == "Hint 2 of 3: expect E3 (99.9%), and try D1. Risk of losing at once: {percent}."
}

test "a hint expects the likeliest tap, and among equals the first in the hat" {
  expect second_hint(tap_list("A1 E3 E3 B2 E3")) == "Hint 2 of 3: expect E3 (60.0%), and try D1."
  expect second_hint(tap_list("A1 E3 B2 B2 E3")) == "Hint 2 of 3: expect E3 (40.0%), and try D1."
  expect second_hint(tap_list("A1 B2 E3 B2 E3")) == "Hint 2 of 3: expect B2 (40.0%), and try D1."
}

test "a hint's tap and odds are the first that the odds list" (hat: [Tap; 1000]) {
  (label, some(percent)) = odds(hat).cut(',').0.cut(' ') else panic("no percentage")
  expect second_hint(hat) == "Hint 2 of 3: expect {label} ({percent}), and try D1."
}

test "a refused hint says why, and names no tap" (only: Tap) {
  expect hint(:none_left, [only]) == "No hints left in this bout."
  expect hint(:would_give_away, [only])
    == "No hint this time, as it would give away the computer's tap. You haven't used one."
}

test "from the east side, the opening positions give yours first" {
  expect state(Ring(cut(4, 4, 4), cut(5, 6, 1)), :east) == [
    "You:      30.0 mm east, 33.0 mm from the edge, leaning 1.3° forward (limit 20°)",
    "Computer: 30.0 mm west, 35.0 mm from the edge, leaning 5.2° forward (limit 18°)",
  ]
}

// Whether the first number in the phrase is `actual`, rounded up to a tenth. The word `negative`
// gives its sign, and a phrase with no number means 0.
fn says(phrase: Str, actual: Int, negative: Str) -> Bool {
  numbers = phrase.words().filter_map(word => word.trim_suffix("°").replace(".", "").to_int())
  size = 100 * (numbers.first() else 0)
  phrase.contains(negative) == (actual < 0) and actual.abs() <= size < actual.abs() + 100
}

test "the printed positions and lean read back as the real ones" (ring: Ring, you: Side) {
  lines = state(ring, you)
  for (line, side) in [(lines[0], you), (lines[1], you.other())] {
    figure = ring.figure(side)
    phrases = line.split_text(", ").list()
    expect says(phrases[0], ring.position(side), negative: "west")
    expect says(phrases[1], 72_000 + figure.ground - figure.stance.half_base(), negative: "over")
    expect says(phrases[2].cut('(').0, figure.lean, negative: "back")
    expect line.ends_with("(limit {14 + figure.stance.feet}°)")
  }
}

fn trouble_in(bout: Bout) -> Text { state(bout.ring, :west)[2..].join(" ") }

test "each kind of trouble is reported" {
  even = cut(4, 4, 4)
  expect trouble_in(bout_after(even, even, "A3/B3"))
    == "Your wrestler stays up only by leaning on his opponent."
  expect trouble_in(bout_after(cut(4, 1, 1), cut(4, 4, 1), "A3/B3"))
    == "Your wrestler falls flat on his face!"
  expect trouble_in(bout_after(even, cut(10, 1, 1), "C3/C3"))
    == "The computer's wrestler topples over backward!"
  expect trouble_in(bout_after(even, even, "C3/C3"))
    == "Your wrestler topples over backward! The computer's wrestler topples over backward!"
  expect trouble_in(bout_ended_by_repeating(cut(2, 5, 5), cut(2, 9, 1), pair("A2", "A1")))
    == "The computer's wrestler steps out of the ring!"
}

test "after a fall, the ending only names the winner" {
  toppled = Bout(cut(4, 4, 4), cut(10, 1, 1)).after(pair("C3", "C3"))
  expect ending(toppled, :won_by(:west), you: :west) == "You win!"
  expect ending(toppled, :won_by(:west), you: :east) == "The computer wins."
  expect ending(toppled.mirrored(), :won_by(:east), you: :west) == "The computer wins."
}

test "the judges find neither ahead in an exact tie" {
  tied = bout_ended_by_repeating(cut(4, 4, 4), cut(4, 4, 4), pair("A1", "E1"))
  expect ending(tied, :drawn, you: each(Side.all))
    == "Time is up, and the judges measure who has advanced further: neither. It's a draw."
}

test exact_length {
  1       => "0.001"
  28      => "0.028"
  999     => "0.999"
  1000    => "1.000"
  1030    => "1.030"
  120_500 => "120.500"
}
