// Draws the stage from above, with whoever is on it.
import unicode
import extra/term_ui as ui
import extra/tui { Color, Frame, Style }
import ./scene { Scene }
import ./sightline
import ./square { Square, column_name }
import ./stage { Tile }
import ./styles { faint }

const square_width = 3

// The room for the numbers of the rows.
const margin = 4

const role_colors: List<Color> = [:cyan, :magenta, :green, :blue]

// How one square is drawn.
pub data Look { text: Text, style: Style = Style {} }

pub const keep_clear = Look { text: " × ", style: Style { color: :red } }
pub const your_mark = Look { text: "[ ]", style: Style { color: :yellow, bold: true } }
pub const your_way = Look { text: " • ", style: Style { color: :yellow, bold: true } }
pub const listed_seat = Look { text: "╰─╯" }
const your_figure = Look { text: "YOU", style: Style { color: :yellow, reverse: true, bold: true } }
const collision = Look { text: ">!<", style: Style { color: :red, reverse: true, bold: true } }

// What's on the stage at one moment. `figures` has a square for each role. The lines from the
// seats to `watched` are drawn.
pub data Picture {
  figures: List<Square>,
  you: Size,
  watched: Size? = none,
  mark: Square? = none,
  trail: List<Square> = [],
}

// The columns and rows of squares that hold the set and every seat.
fn extent(scene: Scene) -> (Int, Int) {
  var columns: Int = scene.stage.columns, rows: Int = scene.stage.rows
  for seat in scene.seats {
    columns = max(columns, seat.square.column + 1)
    rows = max(rows, seat.square.row + 1)
  }

  (columns, rows)
}

// The columns or rows to draw when there's room for `room` of `count`. The set's own `set_count`
// come first, and if those don't all fit, the one at `focus` is kept near the middle.
fn visible(count: Int, set_count: Int, room: Int, focus: Int) -> (Int, Int) {
  first = max(min(focus - room / 2, set_count - room), 0)
  (first, min(first + room, count))
}

pub fn show(scene: Scene, title: Str, picture: Picture) {
  ui.panel(title, width: :fill, () => {
    ui.canvas((edit frame) => draw(edit frame, scene, picture))
  })
}

fn draw(edit frame: Frame, scene: Scene, picture: Picture) {
  (columns, rows) = extent(scene)
  focus = picture.figures[picture.you]
  room_across = (frame.columns - margin) / square_width
  (left, right) = visible(columns, scene.stage.columns, room_across, focus.column)
  (top, bottom) = visible(rows, scene.stage.rows, frame.rows - 1, focus.row)
  for column in left..right {
    frame.put(margin + (column - left) * square_width, 0, " {column_name(column)}", faint)
  }

  for row in top..bottom {
    frame.put(0, 1 + row - top, "{row + 1}".pad_start(margin - 1), faint)
    for column in left..right {
      look = look_at(scene, picture, Square { column, row })
      frame.put(margin + (column - left) * square_width, 1 + row - top, look.text, look.style)
    }
  }
}

fn look_at(scene: Scene, picture: Picture, square: Square) -> Look {
  if picture.figures.count(other => other == square) > 1 { return collision }
  if picture.figures[picture.you] == square { return figure(scene, picture.you, is_you: true) }
  if picture.figures.find(square) is some(role) { return figure(scene, role, is_you: false) }
  if scene.seats.any(seat => seat.square == square) { return listed_seat }
  if picture.mark == square { return your_mark }
  if picture.trail.has(square) { return your_way }
  if is_on_sightline(scene, picture, square) { return keep_clear }
  tile_look(scene.stage.tile(square))
}

fn is_on_sightline(scene: Scene, picture: Picture, square: Square) -> Bool {
  speaker = picture.watched else return false
  speaker != picture.you
    and scene.stage.floor.has(square)
    and sightline.hides_from_any_seat(scene, picture.figures[speaker], square)
}

pub fn figure(scene: Scene, role: Size, is_you: Bool) -> Look {
  if is_you { return your_figure }
  color = role_colors[role % role_colors.size]
  Look { text: badge(scene, role), style: Style { color, reverse: true } }
}

// A role is drawn as its number in the cast if its short name could be taken for someone else's.
pub fn is_numbered(scene: Scene, role: Size) -> Bool {
  short = shortened(scene.cast[role].name)
  key = unicode.name_key(short)
  is_shared = scene.cast.count(other => unicode.name_key(shortened(other.name)) == key) > 1
  is_reserved = key == unicode.name_key(your_figure.text) or is_number(short)
  is_shared or is_reserved
}

fn badge(scene: Scene, role: Size) -> Text {
  text = if is_numbered(scene, role) { "{role + 1}" } else { shortened(scene.cast[role].name) }
  spare = max(square_width - tui.display_width(text), 0)
  " ".repeat(spare / 2) + text + " ".repeat(spare - spare / 2)
}

// The start of a name's last word, since the first is often a title such as "Mrs". A number comes
// after the name's initial, so "Guard 2" is G2.
fn shortened(name: Str) -> Text {
  word = name.cut_last(' ').1 else name
  var short = ""
  if is_number(word) and word != name { short.add(unicode.graphemes(name).first() else "") }
  for letter in unicode.graphemes(word) {
    if tui.display_width(short + letter) > square_width { break }
    short.add(letter)
  }

  short
}

fn is_number(word: Str) -> Bool { word.bytes.all(byte => byte.is_digit()) }

fn tile_look(tile: Tile) -> Look {
  match tile {
    :floor => Look { text: " · ", style: faint }
    :wall => Look { text: "███", style: Style { color: :numbered(242) } }
    :furniture(letter) => Look { text: "░{letter}░", style: Style { color: :numbered(137) } }
    :outside => Look { text: "   " }
  }
}
