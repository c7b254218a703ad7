// Reads a scene from its text file. README.md describes the format.
import unicode
import ./scene { Cue, Passage, Role, Scene, Spot, Steps, Title }
import ./square { Square }
import ./stage { Tile }

// Something in the file that stops it from being rehearsed.
pub data Mistake { line_number: Int?, message: Text }

// The names are kept by `unicode.name_key`, so that case doesn't matter.
type Reader {
  scene: Scene = Scene {},
  line_number: Int = 0,
  has_title_line: Bool = false,
  seats: Set<Text> = Set(),
  places: Map<Text, Square> = Map(),
  roles: Map<Text, Size> = Map(),
  positions: List<Square> = [],  // where each role is after the moves that have been read
  moved: Set<Size> = Set(),      // the roles with a move in the latest cue
}

const cue_example = "write a cue with its steps, like this: cue 4 Nora: Hello, or cue 2 (A knock)"

pub fn read(text: Str) -> Scene {
  var reader = Reader {}
  for index, line in text.lines() {
    reader.line_number = index + 1
    reader.read_line(unicode.trim(line))
  }

  if reader.scene.stage.floor.is_empty() { fail lacking("no set with a floor to walk on") }
  if reader.scene.cast.is_empty() { fail lacking("no roles") }
  if reader.scene.passages.is_empty() { fail lacking("no cues") }
  if reader.scene.passages.first_where(passage => passage.cues.is_empty()) is some(empty) {
    fail lacking("no cues in the passage \"{empty.title}\"")
  }

  reader.scene
}

fn lacking(what: Str) -> Mistake {
  Mistake { line_number: none, message: "the scene has {what}" }
}

fn Reader.mistake(self, message: Str) -> Mistake { Mistake { line_number: @line_number, message } }

fn Reader.read_line(edit self, line: Str) {
  if line.is_empty() or line.starts_with("#") { return }
  if line.strip_prefix("|") is some(row) { return @read_row(row.trim_suffix("|")) }

  words = unicode.words(line)
  rest = words[1..].join(" ")
  match words[0].lower_ascii() {
    "title" => @read_title(rest)
    "seat" => @read_seat(rest)
    "place" => @read_place(rest)
    "role" => @read_role(rest)
    "passage" => @read_passage(rest)
    "cue" => @read_cue(rest)
    "move" => @read_move(rest)
    else => fail @mistake("a line can't begin with \"{words[0]}\"")
  }
}

fn Reader.read_title(edit self, title: Str) {
  if @has_title_line or not @scene.passages.is_empty() {
    fail @mistake("a scene has one title line, before any passage or cue")
  }

  @has_title_line = true
  @scene.title = Title.of(title)
}

fn Reader.read_row(edit self, drawing: Str) {
  if not (@seats.is_empty() and @places.is_empty() and @roles.is_empty()) {
    fail @mistake("draw the whole set before any seat, place or role")
  }

  var tiles = List<Tile>()
  for symbol in unicode.nfc(drawing).chars {
    tile = Tile.drawn_as(symbol)
      else fail @mistake("a set is drawn with dots, #, letters and spaces, but not \"{symbol}\"")
    tiles.push(tile)
  }

  @scene.stage.add_row(tiles)
}

fn Reader.read_seat(edit self, rest: Str) {
  (name, some(square_name)) =
    rest.cut_last_text(" at ") else fail @mistake("write a seat like this: seat front row at C9")
  square = @square(square_name)
  if @scene.stage.tile(square) is not :outside {
    fail @mistake("a seat belongs off the set, and {square.name()} is on it")
  }

  if not @seats.add(unicode.name_key(name)) { fail @taken("seat", name) }
  @scene.seats.push(Spot { name, square })
}

fn Reader.read_place(edit self, rest: Str) {
  (name, some(square_name)) =
    rest.cut_last_text(" at ") else fail @mistake("write a place like this: place door at C1")
  square = @standing_room(square_name)
  if @places.has(unicode.name_key(name)) { fail @taken("place", name) }
  @places[unicode.name_key(name)] = square
  @scene.places.push(Spot { name, square })
}

fn Reader.read_role(edit self, rest: Str) {
  if not @scene.passages.is_empty() { fail @mistake("list every role before any passage or cue") }
  (name, position) = @newcomer(rest)
  start = @standing_room(position)
  if @roles.has(unicode.name_key(name)) { fail @taken("role", name) }
  @roles[unicode.name_key(name)] = @scene.cast.size
  @scene.cast.push(Role { name, start })
  @positions.push(start)
}

// Each way to split `text` in two at a `link`, from the left. A name may hold an "at" or a "to" of
// its own, so a line is split where that gives the longest name that's known already.
fn splits(text: Str, link: Str) -> List<(Str, Str)> {
  var found = List<(Str, Str)>(), start = 0
  while text[start..].find_bytes(link) is some(offset) {
    found.push((text[..start + offset], text[start + offset + link.size..]))
    start += offset + link.size
  }

  found
}

// Splits "Nora at door" into the role and where it starts. The role is new, so the known name is
// the place's, and the first split has the longest.
fn Reader.newcomer(self, rest: Str) -> (Text, Text) {
  ways = splits(rest, " at ")
  (_, longest) = ways.first() else fail @mistake("write a role like this: role Nora at C4")
  for (name, position) in ways {
    if @find_square(position) is not none { return (name, position) }
  }

  fail @not_a_square(longest)
}

fn Reader.read_passage(edit self, title: Str) {
  if title.is_empty() {
    fail @mistake("write a passage like this: passage The quarrel")
  }

  @scene.passages.push(Passage { title, cues: [] })
}

fn Reader.read_cue(edit self, rest: Str) {
  (count, some(line)) = rest.cut(' ') else fail @mistake(cue_example)
  number = count.parse_digits(10) else fail @mistake(cue_example)
  steps = Steps.of(number) else fail @mistake("a cue can't last {number} steps")
  (speaker, words) = @speech(line)
  cue = Cue { line_number: @line_number, speaker, words, steps, marks: @positions }
  if @scene.passages.is_empty() { @read_passage("Opening") }
  @scene.passages[@scene.passages.size - 1].cues.push(cue)
  @moved.clear()
}

fn Reader.speech(self, line: Str) -> (Size?, Text) {
  if line.starts_with("(") {
    if direction_fault(line) is some(fault) { fail @mistake(fault.advice) }
    return (none, line)
  }

  (name, some(words)) = line.cut(':') else fail @mistake(cue_example)
  speaker = @roles.get(unicode.name_key(name)) else fail @not_in_cast(name.trim())
  (speaker, words.trim())
}

table DirectionFault | advice: Str {
  has_speaker        | "put the speaker first, like this: cue 4 Nora: (aside) Hello"
  unclosed           | "close the parenthesis, like this: cue 2 (A knock)"
}

// A colon outside the parentheses is a speaker's, and those in the speech after it needn't match.
//
// A stray ")" is allowed, and it doesn't close a later "(". But it leaves in doubt whether a later
// colon is inside that "(", so the line is refused sooner than risk losing its speaker.
fn direction_fault(line: Str) -> DirectionFault? {
  var open_count = 0, stray_count = 0, has_doubtful_colon = false
  for symbol in line.chars {
    match symbol {
      '(' => open_count += 1
      ')' if open_count > 0 => open_count -= 1
      ')' => stray_count += 1
      ':' if open_count == 0 => return :has_speaker
      ':' if open_count <= stray_count => has_doubtful_colon = true
      else => {}
    }
  }

  if open_count > 0 { return :unclosed }
  if has_doubtful_colon { :has_speaker } else { none }
}

fn Reader.read_move(edit self, rest: Str) {
  if @scene.passages.last()?.cues.last() is none { fail @mistake("a move belongs under a cue") }
  (role, destination) = @mover(rest)
  mark = @standing_room(destination)
  if not @moved.add(role) {
    fail @mistake("{@scene.cast[role].name} already has a move on this cue")
  }

  @positions[role] = mark
  edit cues = @scene.passages[@scene.passages.size - 1].cues
  cues[cues.size - 1].marks[role] = mark
}

// Splits "Nora to door" into the role and where it goes. This goes by the role's name, and the last
// split has the longest.
fn Reader.mover(self, rest: Str) -> (Size, Text) {
  ways = splits(rest, " to ")
  (shortest, _) = ways.first() else fail @mistake("write a move like this: move Nora to C4")
  for (name, destination) in reverse ways {
    if @roles.get(unicode.name_key(name)) is some(role) { return (role, destination) }
  }

  fail @not_in_cast(shortest)
}

fn Reader.not_in_cast(self, name: Str) -> Mistake { @mistake("there's no role called \"{name}\"") }

fn Reader.taken(self, kind: Str, name: Str) -> Mistake {
  @mistake("there's already a {kind} called \"{name}\"")
}

fn Reader.not_a_square(self, name: Str) -> Mistake {
  @mistake("\"{name}\" is neither a square, such as C4, nor a place named above")
}

fn Reader.find_square(self, name: Str) -> Square? {
  @places.get(unicode.name_key(name)) else Square.from_name(name)
}

fn Reader.square(self, name: Str) -> Square { @find_square(name) else fail @not_a_square(name) }

fn Reader.standing_room(self, name: Str) -> Square {
  square = @square(name)
  if not @scene.stage.floor.has(square) {
    fail @mistake("there's no floor to stand on at {square.name()}")
  }

  square
}
