import ./bout { Bout }
import ./stance { Stance }
import ./taps { Tap, Taps, all_taps }

pub fn tap(label: Str) -> Tap {
  all_taps.first_where(each => each.label() == label) else panic("no such tap")
}

pub fn pair(west: Str, east: Str) -> Taps { Taps { west: tap(west), east: tap(east) } }

// Plays the script, leaving out any exchange that would end the bout.
pub fn played(west: Stance, east: Stance, script: [Taps]) -> Bout {
  var bout = Bout(west, east)
  for taps in script {
    next = bout.after(taps)
    if not next.is_over() { bout = next }
  }

  bout
}

// Plays the same exchange until the bout is over.
pub fn repeated(west: Stance, east: Stance, taps: Taps) -> Bout {
  var bout = Bout(west, east)
  while not bout.is_over() { bout = bout.after(taps) }
  bout
}

// Plays exchanges that are written as west's tap and then east's, as in "A1/E2 C3/C3".
pub fn replayed(west: Stance, east: Stance, moves: Str) -> Bout {
  var bout = Bout(west, east)
  for move in moves.words() { bout = bout.after(pair(move[..2], move[3..])) }
  bout
}

table reflection(ink: u8) -> u8 {
  '/'  => '\\'
  '\\' => '/'
  'A'  => 'E'
  'B'  => 'D'
  'D'  => 'B'
  'E'  => 'A'
  else => ink
}

// A line of a picture, as it should look with the sides swapped.
pub fn reflected(line: Str) -> Text {
  line.pad_end(79).bytes.reversed().map(ink => reflection(ink)).trim_end().utf8_lossy()
}
