// Draws the box and both wrestlers from the side, with west on the left.
import ./figure { Figure, ring_radius }
import ./ring { Ring }
import ./taps { Side, Spot }
import ./units { mm }

const cell_width = 5 * mm / 2
const cell_height = 10 * mm
const center_column = 39
const width = 2 * center_column + 1
const box_radius = 85 * mm

// Positions round away from the center, so a mirrored ring gives a mirrored picture. Whatever
// would hang past the side of the picture is drawn at its edge.
fn column(position: Int) -> Int {
  center_column
    + position.sign() * min((position.abs() + cell_width / 2) / cell_width, center_column)
}

// The rows go from the bottom up.
type Canvas { rows: List<List<u8>> = [] }

fn Canvas.line(edit self, row: Int, from: Int, to: Int, ink: u8) {
  @rows.grow_to(row + 1, List.filled(width, u8(' ')))
  for at in column(min(from, to))..=column(max(from, to)) { @rows[row][at] = ink }
}

fn Canvas.dot(edit self, row: Int, position: Int, ink: u8) { @line(row, position, position, ink) }

fn Canvas.lines(self) -> List<Text> { @rows.reversed().map(row => row.trim_end().utf8_lossy()) }

fn shoulder_row(figure: Figure) -> Int { figure.stance.shoulder_height() / cell_height }

fn body_position(ring: Ring, side: Side, row: Int) -> Int {
  side.facing * ring.figure(side).body_at(row * cell_height)
}

fn is_lying(ring: Ring, side: Side) -> Bool { ring.fall(side) is some(:on_face | :on_back) }

// Arms are drawn level, so a tall wrestler's can pass over his opponent, and a short one's can miss
// a body that slopes away. The lower pair always has a body across from it, so when either wrestler
// leans on the other, that pair is drawn all the way.
fn bridges_the_gap(ring: Ring, side: Side) -> Bool {
  (ring.is_leaning(side) or ring.is_leaning(side.other()))
    and not is_lying(ring, side.other())
    and shoulder_row(ring.figure(side)) <= shoulder_row(ring.figure(side.other()))
}

// His arms stop where they meet the opponent.
fn Canvas.draw_arms(edit self, ring: Ring, side: Side) {
  figure = ring.figure(side)
  row = shoulder_row(figure) - 1
  chest = body_position(ring, side, row)
  gap = side.facing * (body_position(ring, side.other(), row) - chest)
  length = if bridges_the_gap(ring, side) { gap } else { gap.clamp(0, figure.stance.reach()) }
  @line(row, chest, chest + side.facing * length, '-')
}

fn Canvas.draw_standing(edit self, ring: Ring, side: Side) {
  figure = ring.figure(side)
  feet = ring.position(side)
  @line(0, feet - figure.stance.half_base(), feet + figure.stance.half_base(), '_')

  slope = body_position(ring, side, 1) - feet
  ink: u8 = if slope.abs() < cell_width / 2 { '|' } else if slope > 0 { '/' } else { '\\' }
  for row in 0..shoulder_row(figure) { @dot(row, body_position(ring, side, row), ink) }
}

// A fallen wrestler is crumpled to half his length, so that he seldom reaches the picture's edge.
fn lying_head_position(ring: Ring, side: Side) -> Int {
  figure = ring.figure(side)
  ring.position(side) + side.facing * figure.lean.sign() * figure.stance.shoulder_height() / 2
}

fn Canvas.draw_lying(edit self, ring: Ring, side: Side) {
  feet = ring.position(side)
  @line(0, feet, lying_head_position(ring, side), '~')
  @dot(0, feet, '|')
}

// The ring's last cell reaches a little past its edge, so a heel that's out is drawn at least a
// cell further. It also has to show behind an opponent who has fallen across it.
fn Canvas.draw_heel_out(edit self, ring: Ring, side: Side) {
  outward = -side.facing
  var heel = ring_radius + max(-ring.figure(side).room_behind(), cell_width)
  if is_lying(ring, side.other()) {
    heel = max(heel, outward * lying_head_position(ring, side.other()) + cell_width)
  }

  @dot(0, outward * heel, '_')
}

fn Canvas.draw_head(edit self, ring: Ring, side: Side, ink: u8) {
  if is_lying(ring, side) {
    @dot(0, lying_head_position(ring, side), ink)
  } else {
    top = shoulder_row(ring.figure(side))
    @dot(top, body_position(ring, side, top), ink)
  }
}

fn wrestlers(ring: Ring, you: Side) -> List<Text> {
  var canvas = Canvas {}
  for side in Side.all {
    if not is_lying(ring, side) { canvas.draw_arms(ring, side) }
  }

  for side in [you.other(), you] {
    if is_lying(ring, side) {
      canvas.draw_lying(ring, side)
    } else {
      canvas.draw_standing(ring, side)
    }
  }

  for side in Side.all {
    if ring.fall(side) is some(:out_of_ring) { canvas.draw_heel_out(ring, side) }
  }

  // The heads go last, so that no body hides one.
  canvas.draw_head(ring, you.other(), 'O')
  canvas.draw_head(ring, you, '@')
  canvas.lines()
}

fn box() -> List<Text> {
  var canvas = Canvas {}
  canvas.line(1, -box_radius, box_radius, '-')
  canvas.line(1, -ring_radius, ring_radius, '=')
  for corner in [-box_radius, box_radius] {
    canvas.dot(1, corner, '+')
    canvas.dot(0, corner, '|')
  }

  for spot in Spot.all { canvas.dot(0, spot.position, spot.name.upper_ascii()[0]) }

  canvas.lines()
}

pub fn draw(ring: Ring, you: Side) -> List<Text> { wrestlers(ring, you) + box() }
