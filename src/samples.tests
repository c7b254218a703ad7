// What the tests of several modules share.
import ./plan { Plan }
import ./scene_file
import ./square { Square, Step, column_name }
import ./walk { Walk }

pub const tea = """
  title Tea
  |....|
  |....|
  role Ann at A1
  role Bob at D2
  passage One
  cue 2 Bob: Come in.
    move Ann to C1
  passage Two
  cue 1 Bob: Sit.
    move Ann to C2
  """

// Ann has just one move in One, and none in Three.
pub const slow_tea = """
  title Tea
  |.....|
  |.....|
  role Ann at A1
  role Bob at E2
  passage One
  cue 3 Bob: Anyone home?
  cue 2 Bob: I'll let myself in.
    move Bob to C2
  cue 2 Bob: There you are.
    move Ann to C1
  cue 4 Bob: You look well.
    move Ann to C1
  cue 1 (The clock strikes.)
  passage Two
  cue 2 Bob: Sit.
    move Ann to D1
  passage Three
  cue 30 Bob: It's a long story.
  """

// Space makes a clean walk of One, and a step up earns a note.
pub const knock = "title Act 1\n|....\nrole Ann at A1\npassage One\ncue 1 (A knock)\n"

// A set and a cast, to which a test adds its cues.
pub const study = """
  title Study
  |#....
  |..T..
  |.....
  role Ann at A2
  role Ben at E1

  """

pub const two_passages = study + """
  passage Arrival
  cue 2 Ben: Come in.
    move Ann to B2
    move Ben to E3
  cue 1 Ann: Thank you.
  passage Parting
  cue 1 (A bell rings)
    move Ann to B3
  """

pub const sample_scene: Str = embed "../scenes/the-will.txt"

pub fn at(name: Str) -> Square { Square.from_name(name) else panic("that isn't a square") }

pub fn planned(text: Str) -> Plan { Plan.of(scene_file.read(text)) }

// Walks the first role through the first passage. Each of `<>^v` is a step, and a dot stands still.
pub fn walked(plan: Plan, steps: Str) -> Walk {
  var walk = Walk(plan, 0, 0)
  for symbol in steps.chars { walk.take_step(plan, step_for(symbol)) }
  walk
}

table step_for(symbol: Char) -> Step {
  '<'  => :left
  '>'  => :right
  '^'  => :up
  'v'  => :down
  else => :stay
}

// These roles stand in a row.
pub fn lined_up(names: [Text]) -> Text {
  var scene = "|{".".repeat(names.size)}\n".repeat(2)
  for i, name in names { scene.add("role {name} at {column_name(i)}1\n") }
  scene
}

pub const dozen: List<Text> = [
  "Ann", "Bob", "Cyd", "Dee", "Eve", "Fay", "Gus", "Hal", "Ida", "Mr Pym", "Mrs Pym", "Lee",
]
