import random
import ./console { begin, down, missing }
import ./preview { Preview }
import ./samples { at, knock }

// Returns what's wrong with a file, after the number of its line.
fn mistake_in(text: Str) -> Text {
  _ = read(text) catch e {
    return if e.line_number is some(number) { "{number}: {e.message}" } else { e.message }
  }

  "nothing"
}

test "a set is read from its drawing" {
  scene = read(
    "# A comment\r\nTitle  The   Will\r\n\r\n  |#.T|\r\n  | ...\r\nrole Nora at B1\ncue 1 (Dawn)"
  )
  expect scene.title == "The Will"
  expect (scene.stage.columns, scene.stage.rows) == (4, 2)
  expect ["A1", "B1", "C1", "D1", "A2", "D2"].map(name => scene.stage.tile(at(name)))
    == [:wall, :floor, :furniture('T'), :outside, :outside, :floor]
}

test "a mistake in the set is reported with its line" {
  expect mistake_in("|..\n|.?")
    == "2: a set is drawn with dots, #, letters and spaces, but not \"?\""
  expect mistake_in("|..\nexit left") == "2: a line can't begin with \"exit\""
  expect mistake_in(each("", "|##|")) == "the scene has no set with a floor to walk on"
}

test "seats, places and roles are read" {
  scene = read("""
    |...
    seat Back row at B9
    place chair at desk at c1
    role Mrs  Pym at Chair at Desk
    role Émile at A1
    cue 1 (Dawn)
    """)
  expect scene.seats == [Spot { name: "Back row", square: at("B9") }]
  expect scene.places == [Spot { name: "chair at desk", square: at("C1") }]
  expect scene.cast
    == [Role { name: "Mrs Pym", start: at("C1") }, Role { name: "Émile", start: at("A1") }]
}

test "a mistake in a seat, a place or a role is reported with its line" {
  (line, message) = each(
    ("seat B9", "write a seat like this: seat front row at C9"),
    ("seat box at B1", "a seat belongs off the set, and B1 is on it"),
    ("seat STALLS at B9", "there's already a seat called \"STALLS\""),
    ("place at A1", "write a place like this: place door at C1"),
    ("place desk at C1", "there's no floor to stand on at C1"),
    ("place Door at B1", "there's already a place called \"Door\""),
    ("role Ben", "write a role like this: role Nora at C4"),
    ("role Ben at A2", "there's no floor to stand on at A2"),
    ("role Ben at sofa", "\"sofa\" is neither a square, such as C4, nor a place named above"),
    ("role ann at B1", "there's already a role called \"ann\""),
    ("|...", "draw the whole set before any seat, place or role"),
  )
  opening = "|..T\nseat stalls at A3\nplace door at A1\nrole Ann at door\n"
  expect mistake_in(opening + line) == "5: {message}"
}

test "a scene needs a cast" { expect mistake_in("|..") == "the scene has no roles" }

const two_roles = "|....\nplace door to hall at D1\nrole Ann at A1\nrole Maid to Ann at B1\n"

test "each cue has everyone's mark, and those with no move stay where they were" {
  scene = read(
    two_roles + """
      cue 2 ann: Note this: go to the door.
        move Maid to Ann to door to hall
      passage Later
      cue 1 (A knock: twice)
        move Ann to B1
      """
  )
  expect scene.passages.map(passage => passage.title) == ["Opening", "Later"]
  expect scene.passages.flat_map(passage => passage.cues) == [
    Cue {
      line_number: 5,
      speaker: 0,
      words: "Note this: go to the door.",
      steps: 2,
      marks: [at("A1"), at("D1")],
    },
    Cue {
      line_number: 8,
      speaker: none,
      words: "(A knock: twice)",
      steps: 1,
      marks: [at("B1"), at("D1")],
    },
  ]
  expect scene.describe(at("D1")) == "door to hall (D1)" and scene.describe(at("A1")) == "A1"
}

test "a mistake in a cue or a move is reported with its line" {
  (line, message) = each(
    ("cue Ann: Hello", cue_example),
    ("cue -1 Ann: Hello", cue_example),
    ("cue 3 Hello", cue_example),
    ("cue 3", cue_example),
    ("cue 0 Ann: Hello", "a cue can't last 0 steps"),
    ("cue 3 Ben: Hello", "there's no role called \"Ben\""),
    ("move Ann", "write a move like this: move Nora to C4"),
    ("move Ben to C1", "there's no role called \"Ben\""),
    ("move Maid to Ann to E1", "there's no floor to stand on at E1"),
    ("move ann to D1", "Ann already has a move on this cue"),
    ("role Ben at D1", "list every role before any passage or cue"),
    ("passage", "write a passage like this: passage The quarrel"),
  )
  expect mistake_in(two_roles + "cue 2 Ann: Well.\nmove Ann to C1\n" + line) == "7: {message}"
}

test "a move needs a cue, and so does each passage" {
  expect mistake_in(two_roles + "move Ann to C1") == "5: a move belongs under a cue"
  expect mistake_in(two_roles + "cue 1 (Dawn)\npassage Two\nmove Ann to C1")
    == "7: a move belongs under a cue"
  expect mistake_in(two_roles) == "the scene has no cues"
  expect mistake_in(two_roles + "passage One\npassage Two\ncue 1 (Dawn)")
    == "the scene has no cues in the passage \"One\""
}

test "any text is read or refused" (text: Text) { _ = mistake_in(text) }

test "a line isn't taken for a stage direction because it opens with one" {
  expect mistake_in(two_roles + "cue 1 (aside) Ann: Hello")
    == "5: put the speaker first, like this: cue 4 Nora: (aside) Hello"
}

test "wherever directions are put around a line, it keeps its speaker or is refused" {
  before = each("", "(aside) ", "(aside)", "(to Ann: softly) ", "(she (slowly) turns) (aside) ")
  line = before + "Ann" + each("", " (aside)") + ": Hello" + each("", " (exit)", " :)")
  scene = read(two_roles + "cue 1 {line}") catch e {
    expect e.line_number == 5 and not line.starts_with("Ann:")
    return
  }

  expect scene.passages[0].cues[0].speaker == 0
}

test "a stage direction has no speaker, whatever is inside it" {
  line = each("(Ann: off)", "(A bell (off): twice)", "(A knock) (Ann: off)", "(A knock).")
  cue = read(two_roles + "cue 1 {line}").passages[0].cues[0]
  expect cue.speaker is none and cue.words == line
}

test "a role's name may have an \"at\" in it" {
  scene = read("|...\nrole Man at Arms at B1\ncue 1 Man at Arms: Halt!")
  expect scene.cast == [Role { name: "Man at Arms", start: at("B1") }]
}

test "any name may hold the words that join a name to a square" {
  link = each("by", "at", "to", "at the door to", "at B1 at")
  (seat, place, role) = ("box {link} left", "chair {link} desk", "Man {link} Arms")
  scene = read("""
    |...
    seat {seat} at B4
    place {place} at C1
    role {role} at {each(place, "C1")}
    cue 2 {role}: Halt!
    move {role} to A1
    cue 2 (Dusk)
    move {role} to {place}
    """)
  expect scene.seats == [Spot { name: seat, square: at("B4") }]
  expect scene.places == [Spot { name: place, square: at("C1") }]
  expect scene.cast == [Role { name: role, start: at("C1") }]
  expect scene.passages[0].cues.map(cue => (cue.speaker, cue.marks[0].name()))
    == [(0, "A1"), (none, "C1")]
}

const one_title = "a scene has one title line, before any passage or cue"

test "a second title line is refused, and so is one that follows a passage or a cue" {
  untitled = knock.replace("title Act 1\n", "")
  expect mistake_in(knock + "title Act 2\npassage Two\ncue 1 (A bell)") == "6: {one_title}"
  expect mistake_in(knock + "title and he knows it.") == "6: {one_title}"
  expect mistake_in(knock.replace("|....", "title\n|....")) == "2: {one_title}"
  expect mistake_in(untitled + "title Act 1") == "5: {one_title}"
  expect read(untitled.replace("passage", "title Act 1\npassage")).heading() == "Act 1"
}

test "wherever title lines are put, a scene has the title of its only one, or is refused" (
  seed: u64,
) {
  var rng = random.new(seed)
  var lines: List<Text> = ["# Draft", "|...", "|...", "seat box at A5", "role Ann at A1"]
  lines += ["passage One", "cue 1 Ann: Well.", "move Ann to B1", "passage Two", "cue 1 (Dusk)"]
  if rng.below(2) == 0 { lines.retain(line => line != "passage One") }
  titles: List<Text> = ["title Act 1", "title Act 2", "  TITLE Act 1", "title", "Title \t"]
  for _ in 0..1 + rng.below(3) {
    lines.insert(rng.below(lines.size + 1), titles[rng.below(titles.size)])
  }

  places = List.filled_by(lines.size, i => i).filter(i => titles.has(lines[i]))
  stray = places.first_where(i => {
    i != places[0] or lines[..i].any(line => line.starts_with("passage") or line.starts_with("cue"))
  })

  if stray is some(i) {
    expect mistake_in(lines.join("\n")) == "{i + 1}: {one_title}"
  } else {
    expect (read(lines.join("\n")).title else "") == lines[places[0]].trim()[5..].trim()
  }
}

const ann_and_bob = knock.replace("passage", "role Bob at C1\npassage")
const unclosed = "close the parenthesis, like this: cue 2 (A knock)"

test "a stage direction that leaves a parenthesis open is refused" {
  line = each("(aside Bob: Hello", "(A knock", "(aside Bob: Hello (smiles)")
  expect mistake_in(ann_and_bob.replace("(A knock)", line)) == "6: {unclosed}"
}

test "parentheses needn't match after a speaker, and a closed direction may name one" {
  cue = read(ann_and_bob.replace("(A knock)", "Bob: (aside Hello")).passages[0].cues[0]
  expect cue.speaker == 1 and cue.words == "(aside Hello"
  direction = read(ann_and_bob.replace("A knock", "Enter Bob: he sits")).passages[0].cues[0]
  expect direction.speaker is none and direction.words == "(Enter Bob: he sits)"
}

// Takes out matching pairs until there are none.
fn is_left_open(text: Str) -> Bool {
  var marks = text.replace("Bob:", "").replace("x", "")
  while marks.contains("()") { marks = marks.replace("()", "") }
  marks.contains("(")
}

test "no cue is read with a parenthesis left open, unless it comes after the speaker" {
  var lines: List<Text> = ["("]
  for _ in 0..6 {
    for line in lines {
      parts = line.split_text("Bob:")
      has_speaker = List
        .filled_by(parts.size - 1, i => parts[..=i].join(""))
        .any(start => not is_left_open(start))
      mistake = mistake_in(ann_and_bob.replace("(A knock)", line))
      expect (mistake == "6: {unclosed}") == (is_left_open(line) and not has_speaker)
      if has_speaker { expect mistake.starts_with("6: put the speaker first") }

      spoken = read(ann_and_bob.replace("(A knock)", "Bob: {line}")).passages[0].cues[0]
      expect spoken.speaker == 1 and spoken.words == line
    }

    lines = lines.flat_map(line => ["(", ")", "Bob:", "x"].map(more => line + more))
  }
}

test "a stray closing parenthesis is allowed, but not a colon or an open one after it" {
  cue = read(knock.replace("(A knock)", "(A knock))")).passages[0].cues[0]
  expect cue.speaker is none and cue.words == "(A knock))"
  expect mistake_in(knock.replace("(A knock)", "(A knock)) (Ann: off)"))
    == "5: put the speaker first, like this: cue 4 Nora: (aside) Hello"
  expect mistake_in(knock.replace("(A knock)", each("(A knock)) (twice", "(A knock)) (Ann: off")))
    == "5: {unclosed}"
}

// The screen on which this role starts to walk `knock`, with other places and roles, and a move.
fn first_screen(cast: Str, move: Str = "", role: Size = 0) -> Text {
  var preview = Preview(knock.replace("role Ann at A1", cast) + move)
  preview.press(down.repeat(role) + begin)
}

test "a role that could start at either of two places starts at the one with the longer name" {
  screen = first_screen("place door at C1\nplace Arms at door at D1\nrole Man at Arms at door")
  expect missing(screen, ["You are Man ·", "Stay at Arms at door (D1)"]) == []
}

test "a move that could be either of two roles' goes to the one with the longer name" {
  cast = "place door at C1\nplace Bob to door at D1\nrole Ann at A1\nrole Ann to Bob at B1"
  (role, instruction) = each((0, "Stay at A1"), (1, "Go to door (C1)"))
  expect first_screen(cast, "move Ann to Bob to door", role).contains(instruction)
}

test "a place's name wins over a square that's spelled the same" {
  scene = knock.replace("role", "place B1 at C1\nrole").replace("cue 1", "cue 2")
  var preview = Preview(scene + "move Ann to B1")
  expect preview.press(begin).contains("Go to B1 (C1)")
}
