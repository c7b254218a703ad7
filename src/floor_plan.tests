import random
import ./scene_file

// The scene's opening positions, as the first role sees them.
fn drawn(text: Str, size: (Int, Int)) -> List<Text> {
  scene = scene_file.read("{text}\ncue 1 (Dawn)")
  var frame = Frame.new(size)
  draw(edit frame, scene, Picture { figures: scene.cast.map(role => role.start), you: 0 })
  frame.text().lines().map(line => copy line.trim_end())
}

test "the set, the cast and the seats are drawn" {
  scene = "|#.T\n|...\nseat stalls at B3\nrole Ann at A2\nrole Mrs Pym at C2"
  expect drawn(scene, (20, 4)) == ["     A  B  C", "  1 ███ · ░T░", "  2 YOU · Pym", "  3    ╰─╯"]
}

test "roles whose names shorten alike are told apart by number" {
  scene = "|....\nrole Ann at A1\nrole Mr Pym at B1\nrole Mrs Pym at C1\nrole 花子 at D1"
  expect drawn(scene, (20, 2))[1] == "  1 YOU 2  3 花"
}

test "a stage that doesn't fit is shown around her" {
  scene = "|{".".repeat(40)}\n".repeat(40) + "seat gallery at A999999999999\nrole Ann at AA30"
  expect drawn(scene, (13, 4)) == ["     Z  AA AB", " 29  ·  ·  ·", " 30  · YOU ·", " 31  ·  ·  ·"]
}

test "a seat at the back of the house doesn't push the set off the screen" {
  scene = "|...\n|...\n|...\nseat back row at B20\nrole Ann at B3\nrole Ben at B1"
  expect drawn(scene, (13, 4)) == ["     A  B  C", "  1  · Ben ·", "  2  ·  ·  ·", "  3  · YOU ·"]
}

test "she and as much of the set as fits are drawn, wherever the seats are" (seed: u64) {
  var rng = random.new(seed)
  (columns, rows) = (rng.between(1, 12), rng.between(1, 12))
  (room_across, room_down) = (rng.between(1, 12), rng.between(1, 12))
  her = Square { column: rng.below(columns), row: rng.below(rows) }
  seat = Square { column: rng.below(30), row: rows + rng.below(30) }
  set = "|{".".repeat(columns)}\n".repeat(rows)
  size = (margin + room_across * square_width, 1 + room_down)
  screen = drawn("{set}seat box at {seat.name()}\nrole Ann at {her.name()}", size).join("\n")
  expect screen.contains("YOU")
  expect screen.count("·") == min(columns, room_across) * min(rows, room_down) - 1
}

test "any size of screen will do" { _ = drawn("|...\nrole Ann at C1", (each(0..12), each(0..4))) }

test "a part called YOUTH isn't drawn as her" {
  expect drawn("|..\nrole Ann at A1\nrole YOUTH at B1", (20, 2))[1] == "  1 YOU 2"
}

test "a number in a name isn't taken for a number in the cast" {
  cast = "role Ann at A1\nrole Mr Pym at B1\nrole Mrs Pym at C1\nrole Guard 2 at D1"
  expect drawn("|....\n{cast}", (20, 2))[1] == "  1 YOU 2  3 G2"
}

const awkward_names: List<Text> = [
  "Ann",
  "ANNA",
  "Mr Pym",
  "Mrs Pym",
  "YOUTH",
  "Cole Younger",
  "Guard 1",
  "Guard 2",
  "Ghost 2",
  "Guard 10",
  "Guard 100",
  "3",
  "1 2",
  "G1",
  "\u{c9}mile",
  "E\u{301}milie",
]

test "no two figures look alike, even without color" (seed: u64) {
  var rng = random.new(seed), names = awkward_names
  rng.shuffle(edit names)
  cast = names[..2 + rng.below(names.size - 1)]
  var scene = "|{".".repeat(cast.size)}"
  for i, name in cast { scene.add("\nrole {name} at {column_name(i)}1") }

  row = unicode.graphemes(drawn(scene, (60, 2))[1]).list()
  looks = row[margin..].chunks(square_width).map(look => unicode.name_key(look.join("")))
  expect looks.size == cast.size and Set.of(looks).size == cast.size
}
