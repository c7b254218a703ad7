// A slow, plain rehearsal of a random scene, written from SPEC.md and NOTES.md. It takes nothing
// from the program but the ways that the others walk between their marks.
import random
import ./plan { Plan }

// A column and a row, from 0.
pub type Point = (Int, Int)

const drawing: List<Text> = [".....", ".T.#.", "..#..", "..#.."]
const seats: List<Point> = [(0, 6), (4, 5), (1, 7), (5, 4)]
pub const cast: List<Text> = ["Ann", "Ben", "Cy"]

fn name(point: Point) -> Text { "{"ABCDEF"[point.0..point.0 + 1]}{point.1 + 1}" }

fn squares_drawn_as(symbol: u8) -> List<Point> {
  List.filled_by(20, i => (i % 5, i / 5)).filter(((x, y)) => drawing[y][x] == symbol)
}

const floor = squares_drawn_as('.')
const walls = squares_drawn_as('#')
const furniture = squares_drawn_as('T')

pub fn fewest_steps(from: Point, to: Point) -> Int {
  var reached: List<Point> = [from], steps = 0
  while not reached.has(to) {
    reached = floor.filter(a => reached.any(b => (a.0 - b.0).abs() + (a.1 - b.1).abs() <= 1))
    steps += 1
  }

  steps
}

// Tries points along the line, in 200ths of it, which is fine enough for a stage of this size.
fn is_on_line(seat: Point, speaker: Point, square: Point) -> Bool {
  for part in 0..=200 {
    x = (seat.0 - square.0) * 200 + (speaker.0 - seat.0) * part
    y = (seat.1 - square.1) * 200 + (speaker.1 - seat.1) * part
    if x.abs() < 100 and y.abs() < 100 { return true }
  }

  false
}

// Tries points in 840ths of the line, which lands on every corner of a line up to 7 squares long.
fn meets_two_at_once(seat: Point, speaker: Point, squares: [Point]) -> Bool {
  for part in 0..=840 {
    x = seat.0 * 840 + (speaker.0 - seat.0) * part
    y = seat.1 * 840 + (speaker.1 - seat.1) * part
    if x % 840 != 420 or y % 840 != 420 { continue }
    touched =
      squares.count(each => (each.0 * 840 - x).abs() == 420 and (each.1 * 840 - y).abs() == 420)
    if touched >= 2 { return true }
  }

  false
}

pub fn hides_among(set_walls: [Point], seat: Point, speaker: Point, square: Point) -> Bool {
  square != speaker
    and is_on_line(seat, speaker, square)
    and not set_walls.any(wall => is_on_line(seat, speaker, wall))
    and not meets_two_at_once(seat, speaker, set_walls)
}

fn hides(seat: Point, speaker: Point, square: Point) -> Bool {
  hides_among(walls, seat, speaker, square)
}

fn collide(before: [Point], after: [Point], a: Int, b: Int) -> Bool {
  a != b and (after[a] == after[b] or (after[a] == before[b] and after[b] == before[a]))
}

// `steps` is how long the line lasts in practice.
data Line { number: Int, speaker: Int?, steps: Int, starts: List<Point>, marks: List<Point> }

// `text` is the scene's file, and `long_moves` has what the report should say of them.
pub type Script { pub text: Text, pub long_moves: List<Text> = [], passages: List<List<Line>> = [] }

pub fn Script.new(edit rng: random.Rng) -> Script {
  var script = Script { text: drawing.map(row => "|{row}\n").join("") }
  var positions: List<Point> = [(0, 0), (2, 1), (4, 3)]
  for i, seat in seats { script.text.add("seat seat {i} at {name(seat)}\n") }
  for role, start in positions { script.text.add("role {cast[role]} at {name(start)}\n") }
  for passage in 0..1 + rng.below(7) {
    script.text.add("passage Part {passage}\n")
    var lines = List<Line>()
    for _ in 0..1 + rng.below(3) {
      line = script.add_cue(edit rng, positions)
      positions = line.marks
      lines.push(line)
    }

    script.passages.push(lines)
  }

  script
}

fn Script.add_cue(edit self, edit rng: random.Rng, starts: List<Point>) -> Line {
  line_number = @text.count("\n") + 1
  allotted = 1 + rng.below(5)
  speaker: Int? = if rng.below(2) == 0 { rng.below(cast.size) } else { none }
  @text.add("cue {allotted} {speaker.map(role => "{cast[role]}: Well.") else "(Dusk)"}\n")
  var marks = copy starts
  for role in 0..cast.size {
    if rng.below(2) == 0 { continue }
    marks[role] = floor[rng.below(floor.size)]
    @text.add("move {cast[role]} to {name(marks[role])}\n")
  }

  needs = List.filled_by(cast.size, role => fewest_steps(starts[role], marks[role]))
  steps = max(allotted, needs.max() else 0)
  for role, need in needs {
    if need <= allotted { continue }
    @long_moves.push(
      "{line_number}: Too long: {cast[role]} needs {need} steps from {name(starts[role])} to "
        + "{name(marks[role])}, and has {allotted}. Practice allows {steps}."
    )
  }

  Line { number: line_number, speaker, steps, starts, marks }
}

// What the report should say of the collisions and hidden speakers on the planned routes.
pub fn Script.clashes(self, plan: Plan) -> List<Text> {
  var found = List<Text>()
  for passage, lines in @passages {
    for cue, line in lines {
      moments = List.filled_by(line.steps + 1, step => {
        List.filled_by(cast.size, role => planned_point(plan, passage, cue, role, step))
      })

      for role in 0..cast.size { found.append(line.clashes(moments, role)) }
    }
  }

  found
}

// Each clash is told once, where it first happens. `moments` has everyone's squares at each step.
fn Line.clashes(self, moments: [List<Point>], role: Int) -> List<Text> {
  var first = Map<Text, Text>()
  for step in 1..moments.size {
    now = moments[step]
    moment = "at {name(now[role])} on step {step}."
    for other in role + 1..cast.size {
      if not collide(moments[step - 1], now, role, other) { continue }
      _ = first.get_or_insert("Collision: {cast[role]} runs into {cast[other]}", moment)
    }

    for i, seat in seats {
      if @speaker is some(speaker) and hides(seat, now[speaker], now[role]) {
        _ = first.get_or_insert("Sightline: {cast[role]} hides the speaker from seat {i},", moment)
      }
    }
  }

  first.map((clash, moment) => "{@number}: {clash} {moment}")
}

fn planned_point(plan: Plan, passage: Int, cue: Int, role: Int, step: Int) -> Point {
  square = plan.passages[passage][cue].position(role, step)
  (square.column, square.row)
}

// One role's crossing, from the moment that she's shown a way. `moments` has everyone's squares
// then, and after each step up to the cue. After that the others stay on their marks.
pub type Crossing { role: Int, from: Point, mark: Point, moments: List<List<Point>> }

// She's on `from` once `taken` steps of a line have gone by.
pub fn Script.crossing(
  self,
  plan: Plan,
  passage: Int,
  cue: Int,
  role: Int,
  from: Point,
  taken: Int,
) -> Crossing {
  line = @passages[passage][cue]
  moments = List.filled_by(line.steps - taken + 1, step => {
    List.filled_by(cast.size, each => planned_point(plan, passage, cue, each, taken + step))
  })

  Crossing { role, from, mark: line.marks[role], moments }
}

fn Crossing.everyone(self, step: Int, her_square: Point) -> List<Point> {
  var squares = copy @moments[min(step, @moments.size - 1)]
  squares[@role] = her_square
  squares
}

fn Crossing.is_safe(self, step: Int, from: Point, to: Point) -> Bool {
  (before, after) = (@everyone(step - 1, from), @everyone(step, to))
  not List.filled_by(cast.size, other => collide(before, after, @role, other)).has(true)
}

fn Crossing.can_stand(self, arrival: Int) -> Bool {
  for later in 1..=@moments.size {
    if not @is_safe(arrival + later, @mark, @mark) { return false }
  }

  true
}

// She collides with nobody along these squares, or while she stands on her mark afterward.
pub fn Crossing.is_clear(self, way: [Point]) -> Bool {
  for step in 1..way.size {
    if not @is_safe(step, way[step - 1], way[step]) { return false }
  }

  @can_stand(way.size - 1)
}

// The steps of the quickest way that's clear, found by spreading out a step at a time.
pub fn Crossing.soonest(self) -> Int? {
  var reached: List<Point> = [@from]
  for step in 0..@moments.size + floor.size {
    if reached.has(@mark) and @can_stand(step) { return step }
    reached = floor.filter(a => {
      reached.any(b => (a.0 - b.0).abs() + (a.1 - b.1).abs() <= 1 and @is_safe(step + 1, b, a))
    })
  }

  none
}

const full_help = 0
const no_help = 2

// `figures` has where everyone is, and `verdict` what she was told of her last step. `notes` has
// those of the walk of `passage`, which is under way or has just ended, and `moments` how the
// stage looked at each. `helps` has each level of help that she has had in that walk.
pub type Rehearsal {
  script: Script,
  role: Int,
  queue: List<Int>,
  outcomes: List<Text>,
  walks: List<Int>,
  passage: Int = 0,
  cue: Int = 0,
  step: Int = 0,
  marks_met: Int = 0,
  figures: List<Point> = [],
  verdict: Text = "",
  notes: List<Text> = [],
  moments: List<List<Text>> = [],
  usual_help: Int = full_help,
  helps: List<Int> = [],
  outcome_before: Text = "",
}

pub fn Rehearsal.new(take script: Script, role: Int) -> Rehearsal {
  count = script.passages.size
  queue = List.filled_by(count, passage => Int(passage))
  Rehearsal {
    script,
    role,
    queue,
    outcomes: List.filled(count, "not walked yet"),
    walks: List.filled(count, 0),
  }
}

pub fn Rehearsal.is_finished(self) -> Bool { @queue.is_empty() }

pub fn Rehearsal.is_walking(self) -> Bool { @cue < @script.passages[@passage].size }

pub fn Rehearsal.will_come_around(self) -> Bool { @queue.has(@passage) }

pub fn Rehearsal.start_walk(edit self) {
  (@passage, @cue, @step, @marks_met, @verdict, @notes) = (@queue[0], 0, 0, 0, "", [])
  @figures = @script.passages[@passage][0].starts
  @moments.clear()
  @outcome_before = @outcomes[@passage]
  @helps = [if @was_ready_or_learned() { no_help } else { @usual_help }]
}

fn Rehearsal.was_ready_or_learned(self) -> Bool {
  @outcome_before.starts_with("ready") or @outcome_before.starts_with("learned")
}

fn Rehearsal.help(self) -> Int { @helps[@helps.size - 1] }

pub fn Rehearsal.has_full_help(self) -> Bool { @help() == full_help }

pub fn Rehearsal.change_help(edit self) {
  @helps.push((@help() + 1) % 3)
  if not @was_ready_or_learned() { @usual_help = @help() }
}

pub fn Rehearsal.set_aside(edit self) {
  passage = @passage
  @queue.retain(other => other != passage)
  if not @outcomes[passage].starts_with("learned") { @outcomes[passage] = "set aside" }
}

// Which passages are ticked as the list opens.
pub fn Rehearsal.ticks(self) -> List<Bool> {
  @outcomes.map(outcome => outcome != "set aside" and not outcome.starts_with("learned"))
}

pub fn Rehearsal.practise(edit self, ticks: [Bool]) {
  @queue = List.filled_by(ticks.size, passage => Int(passage)).filter(passage => ticks[passage])
}

fn Rehearsal.planned_point(self, plan: Plan, role: Int, step: Int) -> Point {
  planned_point(plan, @passage, @cue, role, step)
}

// The step that the director's route has her take next.
pub fn Rehearsal.planned_step(self, plan: Plan) -> Point {
  (from, to) = (@planned_point(plan, @role, @step), @planned_point(plan, @role, @step + 1))
  (to.0 - from.0, to.1 - from.1)
}

pub fn Rehearsal.take_step(edit self, plan: Plan, offset: Point) {
  line = copy @script.passages[@passage][@cue]
  before = copy @figures
  aim = (before[@role].0 + offset.0, before[@role].1 + offset.1)
  @step += 1
  is_cue = @step == line.steps
  @figures = List.filled_by(cast.size, role => {
    if role == @role {
      return if floor.has(aim) { aim } else { before[role] }
    }

    if is_cue { line.marks[role] } else { @planned_point(plan, role, @step) }
  })

  faults = @faults(line, before, aim)
  note = faults.join(" ")
  @verdict = if note != "" { "✗ {note}" } else if is_cue { "✓ On your mark." } else { "" }
  if @notes.is_empty() and note != "" { @count_walk("needs more practice, after") }
  for fault in faults {
    @notes.push("Cue {@cue + 1}, step {@step}: {fault}")
    @moments.push(picture(line, @figures, @role))
  }

  if not is_cue { return }
  if @figures[@role] == line.marks[@role] { @marks_met += 1 }
  (@cue, @step) = (@cue + 1, 0)
  if @is_walking() { return }
  if @notes.is_empty() {
    @count_walk(if @helps == [no_help] { "learned in" } else { "ready to try off book, after" })
  }

  @queue.remove(0)
  if not @outcomes[@passage].starts_with("learned") { @queue.push(@passage) }
}

// She has help on, and the line gives her no move.
pub fn Rehearsal.can_skip(self) -> Bool {
  line = @script.passages[@passage].get(@cue) else return false
  @help() != no_help and line.starts[@role] == line.marks[@role]
}

pub fn Rehearsal.skip(edit self, plan: Plan) {
  while @can_skip() { @take_step(plan, (0, 0)) }
}

fn Rehearsal.count_walk(edit self, standing: Str) {
  @walks[@passage] += 1
  @outcomes[@passage] = "{standing} {@walks[@passage].with_noun("walk", "walks")}"
}

fn Rehearsal.faults(self, line: Line, before: [Point], aim: Point) -> List<Text> {
  var found = List<Text>()
  here = @figures[@role]
  if walls.has(aim) {
    found.push("Walked into the wall at {name(aim)}.")
  } else if furniture.has(aim) {
    found.push("Walked into the furniture at {name(aim)}.")
  } else if not floor.has(aim) {
    found.push("Nearly walked off the stage.")
  }

  for other in 0..cast.size {
    if collide(before, @figures, @role, other) { found.push("Collided with {cast[other]}.") }
  }

  if line.speaker is some(speaker) {
    for i, seat in seats {
      if hides(seat, @figures[speaker], here) { found.push("Hid {cast[speaker]} from seat {i}.") }
    }
  }

  mark = line.marks[@role]
  if @step == line.steps and here != mark { found.push("Missed your mark, {name(mark)}.") }
  found
}

// What the screen says, during a walk or just after it.
pub fn Rehearsal.phrases(self) -> List<Text> {
  lines = @script.passages[@passage]
  heading = "You are {cast[@role]} · {@queue.size.with_noun("passage", "passages")} to go"
  if not @is_walking() {
    outcome = if @notes.is_empty() { "A clean walk" } else { "This passage will come around again" }
    score = "{outcome} · {@marks_met} of {lines.size.with_noun("mark", "marks")} met"
    if @outcomes[@passage].starts_with("ready") { return [heading, score, "Now try it off book"] }
    return [heading, score] + @notes.first_items(5)
  }

  line = lines[@cue]
  has_move = line.starts[@role] != line.marks[@role]
  verb = if not has_move and @figures[@role] == line.marks[@role] { "Stay at" } else { "Go to" }
  [
    heading,
    " Part {@passage}{if @outcome_before.starts_with("needs") { ", again" } else { "" }} ",
    "Cue {@cue + 1} of {lines.size}",
    " {(line.steps - @step).with_noun("step", "steps")} to the cue",
    if @help() == no_help { "Off book" } else { "{verb} {name(line.marks[@role])}" },
  ]
}

pub fn Rehearsal.last_step(self) -> Text { @verdict }

// The rows of the stage as they're drawn now, during a walk.
pub fn Rehearsal.drawn(self) -> List<Text> {
  picture(@script.passages[@passage][@cue], @figures, @role, is_off_book: @help() == no_help)
}

// The rows of the stage at the moment of each note.
pub fn Rehearsal.drawn_at_notes(self) -> List<List<Text>> { @moments }

fn picture(line: Line, figures: [Point], you: Int, is_off_book: Bool = false) -> List<Text> {
  List.filled_by(drawing.size, row => {
    List
      .filled_by(drawing[row].size, column => look(line, figures, you, (column, row), is_off_book))
      .join("")
  })
}

fn look(line: Line, figures: [Point], you: Int, point: Point, is_off_book: Bool) -> Text {
  if figures.count(other => other == point) > 1 { return ">!<" }
  if figures.find(point) is some(role) {
    return if role == you { "YOU" } else { cast[role].pad_end(3) }
  }

  if walls.has(point) { return "███" }
  if furniture.has(point) { return "░T░" }
  if is_off_book { return " · " }
  if point == line.marks[you] { return "[ ]" }
  is_in_view = line.speaker is some(speaker)
    and speaker != you
    and seats.any(seat => hides(seat, figures[speaker], point))
  if is_in_view { " × " } else { " · " }
}

pub fn Rehearsal.summary(self) -> List<Text> {
  List.filled_by(@outcomes.size, passage => "Part {passage}: {@outcomes[passage]}")
}
