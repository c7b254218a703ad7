// Who stands between a seat and a speaker. A sightline is the straight line from the middle of the
// seat's square to the middle of the speaker's.
import ./scene { Scene }
import ./square { Square }
import ./stage { Stage }

// How far along a sightline a point is: `part / whole` of the way.
pub spec data Fraction { part: Int, whole: Int }

// Some point of the sightline lies inside `square`. Touching a corner doesn't count.
pub spec fn passes_through(seat: Square, speaker: Square, square: Square) -> Bool {
  any along: Fraction { is_inside(seat, speaker, square, along) }
}

pub spec fn is_inside(seat: Square, speaker: Square, square: Square, along: Fraction) -> Bool {
  0 <= along.part <= along.whole
    and is_near(speaker.column - seat.column, square.column - seat.column, along)
    and is_near(speaker.row - seat.row, square.row - seat.row, along)
}

// That fraction of `length` is less than half a square from `offset`.
pub spec fn is_near(length: Int, offset: Int, along: Fraction) -> Bool {
  -along.whole < 2 * (along.part * length - along.whole * offset) < along.whole
}

// The squares `a` and `b` touch at a corner, and that corner is a point of the sightline.
pub spec fn passes_between(seat: Square, speaker: Square, a: Square, b: Square) -> Bool {
  (a.column - b.column).abs() == 1
    and (a.row - b.row).abs() == 1
    and any along: Fraction { is_midway(seat, speaker, a, b, along) }
}

pub spec fn is_midway(
  seat: Square,
  speaker: Square,
  a: Square,
  b: Square,
  along: Fraction,
) -> Bool {
  along.whole > 0
    and 0 <= along.part <= along.whole
    and 2 * along.part * (speaker.column - seat.column)
      == along.whole * (a.column + b.column - 2 * seat.column)
    and 2 * along.part * (speaker.row - seat.row) == along.whole * (a.row + b.row - 2 * seat.row)
}

// The sightline goes through no wall square, and between no two that make a slanting wall.
pub spec fn is_open(stage: Stage, seat: Square, speaker: Square) -> Bool {
  every wall in stage.walls {
    not passes_through(seat, speaker, wall)
      and every other in stage.walls { not passes_between(seat, speaker, wall, other) }
  }
}

// Whether the sightline goes through `square`.
pub fn crosses(seat: Square, speaker: Square, square: Square) -> Bool {
  claim result == passes_through(seat, speaker, square)

  (across, down) = (speaker.column - seat.column, speaker.row - seat.row)
  (x, y) = (square.column - seat.column, square.row - seat.row)
  is_crossed = is_between(x, across) and is_between(y, down) and is_on_line(across, down, x, y)

  // If the line enters the square, it's inside where it cuts the square's diagonal.
  spec along = Fraction { part: x.abs() + y.abs(), whole: max(across.abs() + down.abs(), 1) }
  prove if is_crossed { is_inside(seat, speaker, square, along) }
  is_crossed
}

fn is_between(offset: Int, length: Int) -> Bool { min(0, length) <= offset <= max(0, length) }

// Whether the endless line through (0, 0) and (across, down) enters the square around (x, y).
fn is_on_line(across: Int, down: Int, x: Int, y: Int) -> Bool {
  sideways = i128(across) * y - i128(down) * x
  sideways == 0 or 2 * max(sideways, -sideways) < i128(across.abs()) + down.abs()
}

// Whether the sightline goes through the corner where two squares touch.
fn crosses_corner(seat: Square, speaker: Square, a: Square, b: Square) -> Bool {
  require (a.column - b.column).abs() == 1 and (a.row - b.row).abs() == 1
  claim result == passes_between(seat, speaker, a, b)

  // These are in half squares.
  (across, down) = (2 * (speaker.column - seat.column), 2 * (speaker.row - seat.row))
  (x, y) = (a.column + b.column - 2 * seat.column, a.row + b.row - 2 * seat.row)
  is_crossed = is_between(x, across) and is_between(y, down) and i128(across) * y == i128(down) * x

  spec along = Fraction { part: x.abs(), whole: across.abs() }
  prove if is_crossed { is_midway(seat, speaker, a, b, along) }
  is_crossed
}

// Whether the sightline goes through this wall square, or between it and one in the row in front.
fn is_stopped_by(stage: Stage, seat: Square, speaker: Square, wall: Square) -> Bool {
  crosses(seat, speaker, wall) or [-1, 1].any(side => {
    other = Square { column: wall.column + side, row: wall.row + 1 }
    crosses_corner(seat, speaker, wall, other) and stage.walls.has(other)
  })
}

// Whether someone on `square` hides the speaker from the seat. She doesn't if a wall does already.
// Furniture is low enough to see over.
pub fn hides(stage: Stage, seat: Square, speaker: Square, square: Square) -> Bool {
  claim result
    == (square != speaker
      and passes_through(seat, speaker, square)
      and is_open(stage, seat, speaker))

  square != speaker
    and crosses(seat, speaker, square)
    and not stage.walls.any(wall => is_stopped_by(stage, seat, speaker, wall))
}

pub fn hides_from_any_seat(scene: Scene, speaker: Square, square: Square) -> Bool {
  scene.seats.any(seat => hides(scene.stage, seat.square, speaker, square))
}
