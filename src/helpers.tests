import ./bout { Bout, Verdict }
import ./ring { Ring }
import ./schedule { Pairing, pairings }
import ./scoring { worth }
import ./stance { Stance, cut }
import ./standings { Meeting }
import ./taps { Side, Tap, Taps, all_taps }

pub fn tap(label: Str) -> Tap {
  all_taps.first_where(each => each.label() == label) else panic("no such tap")
}

pub fn tap_list(labels: Str) -> List<Tap> { labels.words().map(label => tap(label)) }

pub fn pair(west: Str, east: Str) -> Taps { Taps { west: tap(west), east: tap(east) } }

// Plays exchanges that are written as west's tap and then east's, as in "A1/E2 C3/C3".
pub fn bout_after(west: Stance, east: Stance, moves: Str) -> Bout {
  var bout = Bout(west, east)
  for move in moves.words() { bout = bout.after(pair(move[..2], move[3..])) }
  bout
}

// Plays the script, leaving out any exchange that would end the bout.
pub fn bout_skipping_endings(west: Stance, east: Stance, script: [Taps]) -> Bout {
  var bout = Bout(west, east)
  for taps in script {
    next = bout.after(taps)
    if not next.is_over() { bout = next }
  }

  bout
}

// Plays the same exchange until the bout is over.
pub fn bout_ended_by_repeating(west: Stance, east: Stance, taps: Taps) -> Bout {
  var bout = Bout(west, east)
  while not bout.is_over() { bout = bout.after(taps) }
  bout
}

// Twins tap softly behind themselves, so they stay level and neither is near a fall.
pub fn calm_bout(exchanges: Int) -> Bout {
  bout_after(cut(4, 4, 4), cut(4, 4, 4), "A1/E1 ".repeat(exchanges))
}

// Unlike a bout, a ring takes any number of exchanges, and even those that come after a fall.
pub fn ring_after(west: Stance, east: Stance, script: [Taps]) -> Ring {
  var ring = Ring(west, east)
  for taps in script { ring = ring.after(taps) }
  ring
}

// How much more the east side scores with `better` than with `worse`, against each reply.
pub fn gains(bout: Bout, better: Tap, worse: Tap, replies: [Tap]) -> List<Int> {
  replies.map(reply => {
    worth(bout.after(Taps { west: reply, east: better }), :east)
      - worth(bout.after(Taps { west: reply, east: worse }), :east)
  })
}

// No other tap of the east side's is as good against every reply, and better against some.
pub fn expect_not_outclassed(bout: Bout, chosen: Tap) {
  for other in all_taps {
    overall = gains(bout, other, chosen, all_taps)
    expect overall.any(gain => gain < 0) or overall.all(gain => gain == 0)
  }
}

// A plain version of hints.suggested_tap. It tries the taps outward from this side's own end,
// and keeps the first of the best.
pub fn plain_suggested_tap(bout: Bout, side: Side, hat: [Tap]) -> Tap {
  order = match side {
    :west => tap_list("A1 A2 A3 B1 B2 B3 C1 C2 C3 D1 D2 D3 E1 E2 E3")
    :east => tap_list("E1 E2 E3 D1 D2 D3 C1 C2 C3 B1 B2 B3 A1 A2 A3")
  }

  sums = order.map(own => all_taps.sum(reply => {
    taps = if side == :west {
      Taps { west: own, east: reply }
    } else {
      Taps { west: reply, east: own }
    }

    hat.count(ticket => ticket == reply) * worth(bout.after(taps), side)
  }))

  order[sums.find_where(sum => sums.all(other => other <= sum)) else panic("there's no best")]
}

table reflection(ink: u8) -> u8 {
  '/'  => '\\'
  '\\' => '/'
  'A'  => 'E'
  'B'  => 'D'
  'D'  => 'B'
  'E'  => 'A'
  else => ink
}

// A line of a picture, as it should look with the sides swapped.
pub fn reflected(line: Str) -> Text {
  line.pad_end(79).bytes.reversed().map(ink => reflection(ink)).trim_end().utf8_lossy()
}

// Whether a row of a picture has two bodies or heads, with only arms between them.
pub fn joins_the_wrestlers(row: Str) -> Bool {
  (first, some(rest)) = row.cut('-') else return false
  parts = "/|\\@O"
  first.bytes.last() is some(left)
    and parts.has(left)
    and rest.trim_chars("-").bytes.first() is some(right)
    and parts.has(right)
}

// The bouts of a whole tournament. The lower number wins each, except those that are listed: "3>2"
// says that 3 beat 2, and "2=3" that they drew.
pub fn tournament_with(upsets: Str) -> List<Meeting> {
  every_pairing().map(pairing => {
    verdict: Verdict = if upsets.contains("{pairing.higher}>{pairing.lower}") {
      :won_by(:east)
    } else if upsets.contains("{pairing.lower}={pairing.higher}") {
      :drawn
    } else {
      :won_by(:west)
    }

    Meeting(pairing, verdict, side_of_lower: :west)
  })
}

pub fn every_pairing() -> List<Pairing> { [1, 2, 3, 4, 5, 6, 7].flat_map(day => pairings(day)) }
