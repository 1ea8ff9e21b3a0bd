// Puts a bout into words, for the player on the side `you`.
import ./bout { Bout, Verdict }
import ./computer { Lesson }
import ./figure { Fall }
import ./hints { Coaching, hints_per_bout }
import ./ring { Ring }
import ./rivals { Pick }
import ./stance { Stance }
import ./taps { Side, Tap }
import ./units { degree, mm }

// Prints the size of a length or an angle. It rounds up, so that what's past a limit looks past it.
fn magnitude(thousandths: Int) -> Text {
  tenths = thousandths.abs().ceil_div(100)
  "{tenths / 10}.{tenths % 10}"
}

pub fn body(stance: Stance) -> Text {
  "{stance.height} {stance.feet} {stance.arms}: {stance.shoulder_height() / mm} mm tall, "
    + "{2 * stance.half_base() / mm} mm feet, {stance.reach() / mm} mm arms, "
    + "tips over past {stance.tipping_angle() / degree}°."
}

fn place(position: Int) -> Text {
  if position == 0 { return "at the center" }
  direction = if position < 0 { "west" } else { "east" }
  "{magnitude(position)} mm {direction}"
}

fn lean(angle: Int) -> Text {
  if angle == 0 { return "upright" }
  direction = if angle > 0 { "forward" } else { "back" }
  "leaning {magnitude(angle)}° {direction}"
}

fn stand(ring: Ring, side: Side) -> Text {
  figure = ring.figure(side)
  room = figure.room_behind()
  relation = if room < 0 { "over" } else { "from" }
  "{place(ring.position(side))}, {magnitude(room)} mm {relation} the edge, "
    + "{lean(figure.lean)} (limit {figure.stance.tipping_angle() / degree}°)"
}

table fall_words(fall: Fall) -> Str {
  :on_face     => "falls flat on his face!"
  :on_back     => "topples over backward!"
  :out_of_ring => "steps out of the ring!"
}

fn mishap(ring: Ring, side: Side) -> Str? {
  if ring.fall(side) is some(fall) { return fall_words(fall) }
  if ring.is_leaning(side) { return "stays up only by leaning on his opponent." }
  none
}

// The lines that give both wrestlers' positions, their lean and any fall.
pub fn state(ring: Ring, you: Side) -> List<Text> {
  var lines: List<Text> = ["You:      {stand(ring, you)}", "Computer: {stand(ring, you.other())}"]
  if mishap(ring, you) is some(words) { lines.push("Your wrestler {words}") }
  if mishap(ring, you.other()) is some(words) { lines.push("The computer's wrestler {words}") }
  lines
}

data Share { tap: Tap, tickets: Int }

// The taps that are in the hat, with the likeliest first. Ties keep the hat's order, which is
// mirrored on the other side.
fn shares(hat: [Tap]) -> List<Share> {
  claim every share in result {
    share.tickets > 0 and share.tickets == hat.count(ticket => ticket == share.tap)
  }

  claim every tap in hat { result.any(share => share.tap == tap) }
  claim every tap in hat { hat.count(ticket => ticket == tap) <= result[0].tickets }

  Set.of(hat)
    .keys()
    .map(tap => Share { tap, tickets: hat.count(ticket => ticket == tap) })
    .sorted_by(share => -share.tickets)
}

fn percentage(part: Int, whole: Int) -> Text {
  tenths = 1000 * part / whole
  "{tenths / 10}.{tenths % 10}%"
}

fn odds(hat: [Tap]) -> Text {
  claim last shares(counted) returned _ and counted == hat

  shares(hat).map(share => "{share.tap.label()} {percentage(share.tickets, hat.size)}").join(", ")
}

fn warning(risk: Size, tickets: Int) -> Text {
  claim result.is_empty() == (risk == 0)

  if risk == 0 { "" } else { " Risk of losing at once: {percentage(risk, tickets)}." }
}

pub fn hint(coaching: Coaching, hat: [Tap]) -> Text {
  require not hat.is_empty()

  // A hint gives the first of the shares that the odds are printed from. A refusal names no tap.
  claim result == match coaching {
    :given(given) => "Hint {given.number} of 3: expect {shares(hat)[0].tap.label()} "
      + "({percentage(shares(hat)[0].tickets, hat.size)}), and try {given.suggestion.label()}."
      + warning(given.risk, hat.size)
    :none_left => "No hints left in this bout."
    :would_give_away =>
      "No hint this time, as it would give away the computer's tap. You haven't used one."
  }

  match coaching {
    :given(given) => {
      likeliest = shares(hat)[0]
      "Hint {given.number} of {hints_per_bout}: expect {likeliest.tap.label()} "
        + "({percentage(likeliest.tickets, hat.size)}), and try {given.suggestion.label()}."
        + warning(given.risk, hat.size)
    }
    :none_left => "No hints left in this bout."
    :would_give_away =>
      "No hint this time, as it would give away the computer's tap. You haven't used one."
  }
}

fn studied(lesson: Lesson) -> Text {
  taps = lesson.study.taps.map(tap => tap.label()).join(" ")
  "It had studied {taps}, and put {lesson.study.tickets} tickets on {lesson.favored.label()}."
}

pub fn showdown(yours: Tap, pick: Pick) -> List<Text> {
  // The odds shown are those that the computer drew from. Any study comes right after them.
  claim result.size >= 2 and result[1] == "Its odds were {odds(pick.hat)}."
  claim match pick.lesson {
    some(lesson) => result.size == 3 and result[2] == studied(lesson)
    none => result.size == 2
  }

  var lines: List<Text> = [
    "You tap {yours.label()}. The computer taps {pick.tap.label()}.",
    "Its odds were {odds(pick.hat)}.",
  ]

  if pick.lesson is some(lesson) { lines.push(studied(lesson)) }
  lines
}

// Whether the text is digits, a point and three more digits, and is worth this many thousandths.
spec fn reads_as(text: [u8], thousandths: Int) -> Bool {
  point = text.size - 4
  point > 0
    and text[point] == '.'
    and text[..point].parse_digits(10) is some(whole)
    and text[point + 1..].parse_digits(10) is some(fraction)
    and 1000 * whole + fraction == thousandths
}

// Prints a length in millimeters, with nothing rounded away.
fn exact_length(length: Size) -> Text {
  claim reads_as(result.bytes, length)
  claim if length > 0 { result != "0.000" }

  "{length / mm}.{(length % mm).zero_pad(3)}"
}

fn who_is_ahead(bout: Bout, verdict: Verdict, you: Side) -> Text {
  :won_by(winner) = verdict else return "neither"
  name = if winner == you { "you" } else { "the computer" }
  "{name}, by {exact_length(bout.lead(winner))} mm"
}

const time_is_up = "Time is up, and the judges measure who has advanced further:"

pub fn ending(bout: Bout, verdict: Verdict, you: Side) -> Text {
  proved require bout.verdict() == verdict
  claim never panics
  spec is_judged = every side: Side { bout.ring.fall(side) is none }
  spec your_lead = bout.advance(you) - bout.advance(you.other())

  // After a fall there's no judges' line.
  claim if not is_judged {
    (result == "You win!") == (verdict == :won_by(you))
      and (result == "The computer wins.") == (verdict == :won_by(you.other()))
      and (result == "It's a draw.") == (verdict == :drawn)
  }

  // The judges' line names as ahead the one who wins, and gives just what they measured.
  claim if is_judged {
    match verdict {
      :won_by(winner) if winner == you =>
        your_lead > 0 and result == "{time_is_up} you, by {exact_length(your_lead)} mm. You win!"
      :won_by(_) => your_lead < 0
        and result
          == "{time_is_up} the computer, by {exact_length(-your_lead)} mm. The computer wins."
      :drawn => your_lead == 0 and result == "{time_is_up} neither. It's a draw."
    }
  }

  outcome = match verdict {
    :won_by(side) => if side == you { "You win!" } else { "The computer wins." }
    :drawn => "It's a draw."
  }

  if bout.ring.has_fall() { return outcome }
  "{time_is_up} {who_is_ahead(bout, verdict, you)}. {outcome}"
}

// Swapping the two sides leaves the ending word for word the same.
pub proof fn ending_mirrors(bout: Bout, verdict: Verdict, swapped: Verdict, you: Side) {
  require bout.verdict() == verdict, bout.mirrored().verdict() == swapped
  claim ending(bout.mirrored(), swapped, you.other()) == ending(bout, verdict, you)
}

pub fn score(verdicts: [Verdict], you: Side) -> Text {
  wins = verdicts.count(verdict => verdict == :won_by(you))
  losses = verdicts.count(verdict => verdict == :won_by(you.other()))
  "Score: you {wins}, computer {losses}. Cut again for another bout, or type quit."
}
