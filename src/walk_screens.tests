import ./console { begin, down, left, missing, page_down, right, up }
import ./preview { Preview }
import ./samples { knock, sample_scene, study, two_passages }

// With a wall at A2, Bob is shut in behind a slanting wall.
fn box_set(second_row: Str) -> Preview {
  set = "|.#..\n|{second_row}\n|....\n|....\nseat the right aisle at F6\n"
  Preview(set + "role Ann at C3\nrole Bob at A1\ncue 2 Bob: Is anyone in?")
}

// The key that "next:" asks for.
fn key_shown(screen: Str) -> Text? {
  shown = [("stand", " "), ("←", left), ("→", right), ("↑", up), ("↓", down)]
  (_, key) = try shown.first_where(pair => screen.contains("next: {pair.0}"))
  key
}

// She steps off her mark, and hides Ben from each of these seats.
fn after_hiding_from(seats: [Text]) -> Preview {
  var scene: Text = study
  for i, seat in seats { scene.add("seat {seat} at E{5 + i}\n") }
  var preview = Preview(scene + "role Cy at D2\ncue 1 Ben: Well.")
  _ = preview.press(down + down + begin + right)
  preview
}

// The line and its cue

test "each key is a step, for her and for the others" {
  var preview = Preview(two_passages)
  screen = preview.press(begin)
  expect screen.contains("Ben: Come in.") and screen.contains("○○  2 steps to the cue")
  expect screen.contains("Go to B2")
  expect preview.press(right).contains("2  · YOU░T░ · Ben")

  at_cue = preview.press(" ")
  expect at_cue.contains("✓ On your mark.") and at_cue.contains("Ann: Thank you.")
  expect at_cue.contains("Stay at B2")
}

test "she can read on to the end of a long speech, where her cue is" {
  speech = "To be, or not to be, that is the question. ".repeat(7) + "Soft you now!"
  var preview = Preview(study + "cue 9 Ben: {speech}")
  expect preview.press(begin).contains("Cue 1 of 1 · Page Down for more")
  screen = preview.press(page_down)
  expect screen.contains("now!") and screen.contains("9 steps to the cue")
}

test "she's told of more when only the scrollbar's column makes a speech too long" {
  var preview = Preview(study + "cue 1 Ben: " + List.filled_by(44, i => "w{i}.").join(" "))
  preview.resize((78, 24))
  screen = preview.press(begin)
  expect not screen.contains("w43.") and screen.contains("Page Down for more")
}

test "every word of every line can be read, however long" (first: u8, second: u8, extra: u8) {
  lines = [first, second].map(count => List.filled_by(count + 1, i => "w{i}."))
  cues = lines.map(words => "cue 1 Ben: {words.join(" ")}\n").join("")
  var preview = Preview(study + cues)
  preview.resize((50 + extra % 80, 24))
  for i, words in lines {
    var seen = "", screen = preview.press(if i == 0 { begin } else { " " })
    expect screen.contains("Page Down for more") == not screen.contains("w{words.size - 1}.")
    while not seen.ends_with(screen) {
      seen.add(screen)
      screen = preview.press(page_down)
    }

    expect missing(seen, words) == []
  }
}

test "the steps to the cue are shown beside a long direction" {
  var preview = Preview(study + "place the tea table at A3\ncue 24 (Dusk)\nmove Ann to A3")
  screen = preview.press(begin)
  expect screen.contains("24 steps to the cue") and screen.contains("Go to the tea table (A3)")
}

test "a cue has a dot for each step only if it has 30 at most" {
  (steps, dots) = each((30, 30), (31, 0))
  var preview = Preview(knock.replace("cue 1", "cue {steps}"))
  preview.resize((120, 24))
  screen = preview.press(begin)
  expect screen.count("○") == dots and screen.contains("{steps} steps to the cue")
  expect screen.contains("○  {steps} steps") == (dots > 0)
}

test "she always sees when her cue is, where to go and how" (steps: u8, length: u8, extra: u8) {
  place = "far ".repeat(length % 16) + "door"
  count = Int(steps % 40) + 2
  var preview = Preview(study + "place {place} at A3\ncue {count} (Dusk)\nmove Ann to A3")
  preview.resize((60 + extra % 40, 24))
  for (key, left_to_go, next) in [(begin, count, "↓"), (down, count - 1, "stand")] {
    screen = preview.press(key)
    expect screen.contains("{left_to_go.with_noun("step", "steps")} to the cue")
    expect not screen.contains("○") or screen.count("○") == left_to_go
    expect screen.contains("Go to") and screen.count("far") == length % 16
    above_keys = screen.cut_text("←↑↓→").0
    expect missing(above_keys, ["door", "(A3)", "next:", next]) == []
  }
}

// Her mark and her way

test "she can be shown her way, or just her mark, or nothing" {
  var preview = Preview(study + "cue 4 Ben: Well.\nmove Ann to C3")
  with_route = preview.press(begin)
  expect with_route.contains("3  ·  • [ ]") and with_route.contains("Go to C3 · next: →")

  with_mark = preview.press("h")
  expect with_mark.contains("3  ·  · [ ]") and not with_mark.contains("next:")

  with_none = preview.press("h")
  expect not with_none.contains("[ ]") and not with_none.contains("C3")
  expect preview.press("h") == with_route
}

test "the way is found again when she strays, even if it's too late" {
  var preview = Preview(study + "cue 3 Ben: Well.\nmove Ann to B2")
  expect preview.press(begin + down).contains("next: ")
  expect preview.press(right).contains("next: ↑")

  var late = Preview(study + "cue 2 Ben: Well.\nmove Ann to C3\nmove Ben to E2\ncue 1 (Dusk)")
  expect late.press("\r" + begin + "   ").contains("Go to C3 · next: →")
}

test "after a missed mark she's told to go to it, and to stay only once she's there" {
  cues = "cue 2 Bob: Go\nmove Ann to C1\ncue 3 Bob: Stay"
  var preview = Preview("|.....\n|.....\nrole Ann at A1\nrole Bob at E2\n" + cues)
  expect preview.press(begin + "  ").contains("Go to C1")
  expect preview.press(right + right).contains("Stay at C1")
}

test "she's shown when to wait, and then when to go" {
  doorway = "|#.##\n|....\nrole Ann at B1\nrole Ben at D2\n"
  var preview = Preview(doorway + "cue 3 (Dusk)\nmove Ann to B2\nmove Ben to A2")
  expect preview.press(begin + " ").contains("next: stand")
  expect preview.press(" ").contains("next: ↓")
}

test "once she's late, she's shown a way around someone, and not through him" {
  cast = "role Ann at A1\nrole Bob at C1\n"
  var preview = Preview("|.....\n|.....\n{cast}cue 6 Bob: Well?\nmove Ann to E1")
  var screen = preview.press(begin + " ")
  expect screen.count("•") == 5 + 1  // one on each square before her mark, and one in the legend
  for _ in 0..5 {
    screen = preview.press(key_shown(screen) else panic("she's shown no way"))
  }

  expect screen.contains("Missed your mark, E1.") and screen.count("Cue 1, step") == 1
}

test "if no way avoids someone, she's shown the shortest" {
  cues = "cue 9 (They change places.)\nmove Ann to C1\nmove Bob to A1"
  var preview = Preview("|...\n|#.#\nrole Ann at A1\nrole Bob at C1\n" + cues)
  expect preview.press("").contains("Collision: Ann runs into Bob at B1 on step 1.")
  screen = preview.press("\r" + begin)
  expect screen.contains("1 YOU • Bob") and screen.contains("next: →") and screen.count("•") == 2
}

test "whichever part she takes, pressing the keys that she's shown earns no notes" {
  var preview = Preview(sample_scene)
  var screen = preview.press(down.repeat(each(0..3)) + begin)
  var by_heart = ""
  for _ in 0..3 {
    while key_shown(screen) is some(key) {
      by_heart.add(key)
      screen = preview.press(key)
    }

    expect screen.contains("A clean walk")
    by_heart.add("\r")
    screen = preview.press("\r")
  }

  expect preview.press(by_heart).count("learned in 2 walks") == 3
}

// Sightlines

test "the sightlines to a speaker are drawn, and stepping into one is noted" {
  var preview = Preview(study + "seat the stalls at E5\ncue 6 Ben: Well.")
  expect preview.press(begin + down).contains("3 YOU ·  ·  ·  ×")
  expect preview.press(right.repeat(4)).contains("✗ Hid Ben from the stalls.")
}

test "she can't hide someone who's behind a slanting wall" {
  var preview = box_set("#...")
  expect preview.press("").contains("Which part")
  expect not preview.press(begin).replace("×  hides the speaker", "").contains("×")
  expect preview.press("  ").contains("A clean walk")
}

test "she can hide someone who's seen past the corner of one wall" {
  var preview = box_set(each("....", "T..."))
  expect preview.press("").contains("Ann hides the speaker from the right aisle, at C3")
  notes = preview.press("\r" + begin + "  ")
  expect missing(notes, [1, 2].map(step => "step {step}: Hid Bob from the right aisle.")) == []
}

test "a slanting wall blocks a sightline that meets it at any angle" {
  set = "|..#..\n|.#...\nseat the box at G3\n"
  var preview = Preview(set + "role Ann at D2\nrole Bob at A1\ncue 1 Bob: Hello")
  expect preview.press("").contains("Which part")
  expect preview.press(begin + " ").contains("A clean walk")
}

// Her notes

test "a collision is shown as it happens, and is in the notes" {
  var preview = Preview(study + "cue 6 (Dusk)")
  expect preview.press(begin + up).contains("✗ Walked into the wall at A1.")
  _ = preview.press(right + up + right + right + right)
  screen = preview.press(down)
  expect screen.contains(">!<")
  expect screen.contains("Cue 1, step 6: Collided with Ben.")
  expect screen.contains("Cue 1, step 6: Missed your mark, A2.")
}

test "choosing a note shows its moment" {
  var preview = Preview(two_passages)
  first = preview.press(begin + down + " " + right)
  expect first.contains("Ben: Come in.") and first.contains("3 YOU ·  ·  · Ben")
  second = preview.press(down)
  expect second.contains("Ann: Thank you.") and second.contains("3  · YOU ·  · Ben")
}

test "every note is listed, however far she has to scroll" {
  var preview = Preview(study + "cue 12 (Dusk)")
  _ = preview.press(begin + up.repeat(12))
  expected = List.filled_by(12, i => "Cue 1, step {i + 1}: Walked into the wall at A1.")
  expect preview.scroll_through(expected) == expected
}

test "a missed mark is listed after a step that hid the speaker from many seats" {
  var preview = after_hiding_from(List.filled_by(12, i => "the middle of row {i + 1}"))
  expect preview.press(down.repeat(12)).contains("Cue 1, step 1: Missed your mark, D2.")
}

test "every fault of a step can be read, however many it has" (count: u8, extra: u8) {
  seats = List.filled_by(count % 40, i => "seat_{i}")
  var preview = after_hiding_from(seats)
  preview.resize((50 + extra % 50, 24))
  var seen = preview.press("")
  for _ in 0..=seats.size { seen.add(preview.press(down)) }
  expect missing(seen, seats.map(seat => "{seat}.") + ["D2."]) == []
}
