import random
import ./console {
  begin, checklist, down, expect_stage, left, missing, not_saving, page_down, page_up, right,
  skip_key, up,
}
import ./model { Rehearsal, Script }
import ./preview { Preview }
import ./samples { knock, sample_scene, slow_tea, study, tea, two_passages }
import ./small_window { min_columns, min_rows }

test "each key is a step, for her and for the others" {
  var preview = Preview(two_passages)
  screen = preview.press(begin)
  expect screen.contains("Ben: Come in.") and screen.contains("○○  2 steps to the cue")
  expect screen.contains("Go to B2")
  expect preview.press(right).contains("2  · YOU░T░ · Ben")

  at_cue = preview.press(" ")
  expect at_cue.contains("✓ On your mark.") and at_cue.contains("Ann: Thank you.")
  expect at_cue.contains("Stay at B2")
}

test "she can read on to the end of a long speech, where her cue is" {
  speech = "To be, or not to be, that is the question. ".repeat(7) + "Soft you now!"
  var preview = Preview(study + "cue 9 Ben: {speech}")
  expect preview.press(begin).contains("Cue 1 of 1 · Page Down for more")
  screen = preview.press(page_down)
  expect screen.contains("now!") and screen.contains("9 steps to the cue")
}

test "she's told of more when only the scrollbar's column makes a speech too long" {
  var preview = Preview(study + "cue 1 Ben: " + List.filled_by(44, i => "w{i}.").join(" "))
  preview.resize((78, 24))
  screen = preview.press(begin)
  expect not screen.contains("w43.") and screen.contains("Page Down for more")
}

test "every word of every line can be read, however long" (first: u8, second: u8, extra: u8) {
  lines = [first, second].map(count => List.filled_by(count + 1, i => "w{i}."))
  cues = lines.map(words => "cue 1 Ben: {words.join(" ")}\n").join("")
  var preview = Preview(study + cues)
  preview.resize((50 + extra % 80, 24))
  for i, words in lines {
    var seen = "", screen = preview.press(if i == 0 { begin } else { " " })
    expect screen.contains("Page Down for more") == not screen.contains("w{words.size - 1}.")
    while not seen.ends_with(screen) {
      seen.add(screen)
      screen = preview.press(page_down)
    }

    expect missing(seen, words) == []
  }
}

test "the steps to the cue are shown beside a long direction" {
  var preview = Preview(study + "place the tea table at A3\ncue 24 (Dusk)\nmove Ann to A3")
  screen = preview.press(begin)
  expect screen.contains("24 steps to the cue") and screen.contains("Go to the tea table (A3)")
}

test "she always sees when her cue is, where to go and how" (steps: u8, length: u8, extra: u8) {
  place = "far ".repeat(length % 16) + "door"
  count = Int(steps % 40) + 2
  var preview = Preview(study + "place {place} at A3\ncue {count} (Dusk)\nmove Ann to A3")
  preview.resize((60 + extra % 40, 24))
  for (key, left_to_go, next) in [(begin, count, "↓"), (down, count - 1, "stand")] {
    screen = preview.press(key)
    expect screen.contains("{left_to_go.with_noun("step", "steps")} to the cue")
    expect not screen.contains("○") or screen.count("○") == left_to_go
    expect screen.contains("Go to") and screen.count("far") == length % 16
    above_keys = screen.cut_text("←↑↓→").0
    expect missing(above_keys, ["door", "(A3)", "next:", next]) == []
  }
}

test "a missed mark is noted, and its passage comes around again" {
  var preview = Preview(two_passages)
  expect preview.press(begin + right + up).contains("✗ Missed your mark, B2.")
  notes = preview.press(down)
  expect notes.contains("This passage will come around again · 1 of 2 marks met")
  expect notes.contains("Cue 1, step 2: Missed your mark, B2.")

  expect preview.press("\r").contains("Parting")
  expect preview.press(down + "\r").contains("Arrival, again")
  _ = preview.press(right + left + right + "\r" + down + "\r" + right + "  \r")
  ending = preview.press(right + "  \r")
  expect ending.contains("Arrival: learned in 4 walks")
    and ending.contains("Parting: learned in 2 walks")
}

test "any one kind of note brings a passage around, however often she has walked it" {
  (keys, note, marks_met) = each(
    (" " + down, "step 2: Missed your mark, B2.", 0),
    (left + right, "step 1: Collided with Cy.", 1),
    (right + left, "step 1: Hid Ben from the stalls.", 1),
    (up + " ", "step 1: Walked into the furniture at B1.", 1),
  )
  set = "|.T.\n|...\n|...\nseat the stalls at C5\n"
  cast = "role Ann at B2\nrole Ben at C1\nrole Cy at A2\n"
  var preview = Preview(set + cast + "cue 2 Ben: Well.")
  _ = preview.press("\r")
  for _ in 0..12 {
    screen = preview.press("\r" + keys)
    expect screen.contains("This passage will come around again · {marks_met} of 1 mark met")
    expect screen.contains(note) and screen.count("Cue 1, step") == 1
  }

  expect preview.press("\r  \r  \r").contains("Opening: learned in 14 walks")
}

test "a collision is shown as it happens, and is in the notes" {
  var preview = Preview(study + "cue 6 (Dusk)")
  expect preview.press(begin + up).contains("✗ Walked into the wall at A1.")
  _ = preview.press(right + up + right + right + right)
  screen = preview.press(down)
  expect screen.contains(">!<")
  expect screen.contains("Cue 1, step 6: Collided with Ben.")
  expect screen.contains("Cue 1, step 6: Missed your mark, A2.")
}

test "every note is listed, however far she has to scroll" {
  var preview = Preview(study + "cue 12 (Dusk)")
  _ = preview.press(begin + up.repeat(12))
  expected = List.filled_by(12, i => "Cue 1, step {i + 1}: Walked into the wall at A1.")
  expect preview.scroll_through(expected) == expected
}

// She steps off her mark, and hides Ben from each of these seats.
fn after_hiding_from(seats: [Text]) -> Preview {
  var scene: Text = study
  for i, seat in seats { scene.add("seat {seat} at E{5 + i}\n") }
  var preview = Preview(scene + "role Cy at D2\ncue 1 Ben: Well.")
  _ = preview.press(down + down + begin + right)
  preview
}

test "a missed mark is listed after a step that hid the speaker from many seats" {
  var preview = after_hiding_from(List.filled_by(12, i => "the middle of row {i + 1}"))
  expect preview.press(down.repeat(12)).contains("Cue 1, step 1: Missed your mark, D2.")
}

test "every fault of a step can be read, however many it has" (count: u8, extra: u8) {
  seats = List.filled_by(count % 40, i => "seat_{i}")
  var preview = after_hiding_from(seats)
  preview.resize((50 + extra % 50, 24))
  var seen = preview.press("")
  for _ in 0..=seats.size { seen.add(preview.press(down)) }
  expect missing(seen, seats.map(seat => "{seat}.") + ["D2."]) == []
}

test "the sightlines to a speaker are drawn, and stepping into one is noted" {
  var preview = Preview(study + "seat the stalls at E5\ncue 6 Ben: Well.")
  expect preview.press(begin + down).contains("3 YOU ·  ·  ·  ×")
  expect preview.press(right.repeat(4)).contains("✗ Hid Ben from the stalls.")
}

// With a wall at A2, Bob is shut in behind a slanting wall.
fn box_set(second_row: Str) -> Preview {
  set = "|.#..\n|{second_row}\n|....\n|....\nseat the right aisle at F6\n"
  Preview(set + "role Ann at C3\nrole Bob at A1\ncue 2 Bob: Is anyone in?")
}

test "she can't hide someone who's behind a slanting wall" {
  var preview = box_set("#...")
  expect preview.press("").contains("Which part")
  expect not preview.press(begin).replace("×  hides the speaker", "").contains("×")
  expect preview.press("  ").contains("A clean walk")
}

test "she can hide someone who's seen past the corner of one wall" {
  var preview = box_set(each("....", "T..."))
  expect preview.press("").contains("Ann hides the speaker from the right aisle, at C3")
  notes = preview.press("\r" + begin + "  ")
  expect missing(notes, [1, 2].map(step => "step {step}: Hid Bob from the right aisle.")) == []
}

test "a slanting wall blocks a sightline that meets it at any angle" {
  set = "|..#..\n|.#...\nseat the box at G3\n"
  var preview = Preview(set + "role Ann at D2\nrole Bob at A1\ncue 1 Bob: Hello")
  expect preview.press("").contains("Which part")
  expect preview.press(begin + " ").contains("A clean walk")
}

test "she can be shown her way, or just her mark, or nothing" {
  var preview = Preview(study + "cue 4 Ben: Well.\nmove Ann to C3")
  with_route = preview.press(begin)
  expect with_route.contains("3  ·  • [ ]") and with_route.contains("Go to C3 · next: →")

  with_mark = preview.press("h")
  expect with_mark.contains("3  ·  · [ ]") and not with_mark.contains("next:")

  with_none = preview.press("h")
  expect not with_none.contains("[ ]") and not with_none.contains("C3")
  expect preview.press("h") == with_route
}

test "the way is found again when she strays, even if it's too late" {
  var preview = Preview(study + "cue 3 Ben: Well.\nmove Ann to B2")
  expect preview.press(begin + down).contains("next: ")
  expect preview.press(right).contains("next: ↑")

  var late = Preview(study + "cue 2 Ben: Well.\nmove Ann to C3\nmove Ben to E2\ncue 1 (Dusk)")
  expect late.press("\r" + begin + "   ").contains("Go to C3 · next: →")
}

test "after a missed mark she's told to go to it, and to stay only once she's there" {
  cues = "cue 2 Bob: Go\nmove Ann to C1\ncue 3 Bob: Stay"
  var preview = Preview("|.....\n|.....\nrole Ann at A1\nrole Bob at E2\n" + cues)
  expect preview.press(begin + "  ").contains("Go to C1")
  expect preview.press(right + right).contains("Stay at C1")
}

// The key that "next:" asks for.
fn key_shown(screen: Str) -> Text? {
  shown = [("stand", " "), ("←", left), ("→", right), ("↑", up), ("↓", down)]
  (_, key) = try shown.first_where(pair => screen.contains("next: {pair.0}"))
  key
}

test "once she's late, she's shown a way around someone, and not through him" {
  cast = "role Ann at A1\nrole Bob at C1\n"
  var preview = Preview("|.....\n|.....\n{cast}cue 6 Bob: Well?\nmove Ann to E1")
  var screen = preview.press(begin + " ")
  expect screen.count("•") == 5 + 1  // one on each square before her mark, and one in the legend
  for _ in 0..5 {
    screen = preview.press(key_shown(screen) else panic("she's shown no way"))
  }

  expect screen.contains("Missed your mark, E1.") and screen.count("Cue 1, step") == 1
}

test "if no way avoids someone, she's shown the shortest" {
  cues = "cue 9 (They change places.)\nmove Ann to C1\nmove Bob to A1"
  var preview = Preview("|...\n|#.#\nrole Ann at A1\nrole Bob at C1\n" + cues)
  expect preview.press("").contains("Collision: Ann runs into Bob at B1 on step 1.")
  screen = preview.press("\r" + begin)
  expect screen.contains("1 YOU • Bob") and screen.contains("next: →") and screen.count("•") == 2
}

test "whichever part she takes, pressing the keys that she's shown earns no notes" {
  var preview = Preview(sample_scene)
  var screen = preview.press(down.repeat(each(0..3)) + begin)
  var by_heart = ""
  for _ in 0..3 {
    while key_shown(screen) is some(key) {
      by_heart.add(key)
      screen = preview.press(key)
    }

    expect screen.contains("A clean walk")
    by_heart.add("\r")
    screen = preview.press("\r")
  }

  expect preview.press(by_heart).count("learned in 2 walks") == 3
}

test "she's shown when to wait, and then when to go" {
  doorway = "|#.##\n|....\nrole Ann at B1\nrole Ben at D2\n"
  var preview = Preview(doorway + "cue 3 (Dusk)\nmove Ann to B2\nmove Ben to A2")
  expect preview.press(begin + " ").contains("next: stand")
  expect preview.press(" ").contains("next: ↓")
}

test "Enter holds her position as far as the cue, and no farther" {
  var preview = Preview(study + "cue 3 (Dawn)\ncue 5 (Noon)")
  _ = preview.press(begin + "\r")
  expect preview.wait(1).contains("2 steps to the cue")
  screen = preview.wait(9)
  expect screen.contains("✓ On your mark.") and screen.contains("5 steps to the cue")
}

test "a hold lasts to the end of a long line" {
  var preview = Preview(study + "cue 45 (Dawn)\ncue 5 (Noon)")
  _ = preview.press(begin + "\r")
  expect preview.wait(44).contains(" 1 step to the cue")
  screen = preview.wait(9)
  expect screen.contains("✓ On your mark.") and screen.contains("○○○○○  5 steps to the cue")
}

test "a step of her own ends a hold" {
  var preview = Preview(study + "cue 9 (Dawn)")
  _ = preview.press(begin + "\r")
  _ = preview.wait(2)
  _ = preview.press(down)
  expect preview.wait(9).contains("6 steps to the cue")
}

test "n skips to her next move, and then to the end of the walk, but no farther" {
  var preview = Preview(slow_tea)
  screen = preview.press(begin + "n")
  expect missing(screen, ["Cue 3 of 5", "○○  2 steps to the cue", "Go to C1"]) == []
  expect_stage(screen, ["YOU • [ ] ·  · ", " ·  · Bob ·  · "])

  notes = preview.press(right + right + "n")
  expect missing(notes, ["A clean walk · 5 of 5 marks met", "Now try it off book"]) == []
  expect preview.press("n") == notes and preview.press("\r").contains("Bob: Sit.")
  expect preview.summary()[0] == "One: ready to try off book, after 1 walk"
}

test "n works from partway through a line, and not on one with a move" {
  var preview = Preview(slow_tea)
  screen = preview.press("\rh\r n")
  expect missing(screen, ["Cue 3 of 5", "2 steps to the cue", skip_key]) == [skip_key]
  expect preview.press("n") == screen

  halfway = preview.press(right)
  expect missing(halfway, ["1  · YOU[ ]", "1 step to the cue"]) == []
  expect preview.press("n") == halfway
  expect missing(preview.press(right), ["Cue 4 of 5", skip_key]) == []
}

test "n does nothing on a line whose move she has already made" {
  var preview = Preview(study + "cue 3 (Dawn)\nmove Ann to B2")
  screen = preview.press(begin + right)
  expect not screen.contains(skip_key) and preview.press("n") == screen
}

test "n does nothing off book, until she turns help on" {
  var preview = Preview(slow_tea)
  screen = preview.press("\rhh\r")
  expect missing(screen, ["Cue 1 of 5", "3 steps to the cue", skip_key]) == [skip_key]
  expect preview.press("n") == screen
  _ = preview.press("     " + right + right + "     ")
  expect preview.summary()[0] == "One: learned in 1 walk"

  expect preview.press("p \rhn").contains("Cue 3 of 5")
  _ = preview.press(right + right + "n")
  expect preview.summary()[0] == "One: ready to try off book, after 2 walks"
}

test "off book, a line with a move looks just like one without, whatever n does" {
  (window, keys) = (each((50, 20), (80, 24), (100, 24)), each("\rhh\r", begin + "hh"))
  var still = Preview(study + "cue 3 (Dawn)")
  var moving = Preview(study + "cue 3 (Dawn)\nmove Ann to B2")
  still.resize(window)
  moving.resize(window)
  for key in [keys, "n", "\rn"] { expect still.press(key) == moving.press(key) }
  screen = still.wait(2)
  expect screen == moving.wait(2) and screen.contains("1 step to the cue")
}

test "n does nothing outside a walk" {
  var preview = Preview(study + "cue 1 Ann: Well.\nmove Ben to C1")
  for key in ["", "\r", "\r", "\r  ", "x"] {
    screen = preview.press(key)
    expect not screen.contains(skip_key) and preview.press("n") == screen
  }
}

test "a skip ends a hold" {
  var preview = Preview(slow_tea)
  _ = preview.press(begin + "\r")
  _ = preview.wait(each(0, 1))
  screen = preview.press("n")
  expect missing(screen, ["Cue 3 of 5", "2 steps to the cue"]) == [] and preview.wait(5) == screen
}

test "n doesn't end a hold on a line with a move" {
  var preview = Preview(study + "cue 9 (Dawn)\nmove Ann to B2")
  _ = preview.press(begin + right + "\rn")
  expect preview.wait(2).contains("6 steps to the cue")
}

test "a note from before a skip stays" {
  var preview = Preview(slow_tea)
  notes = preview.press(begin + up + "n" + right + right + "n")
  expect notes.contains("This passage will come around again · 5 of 5 marks met")
  expect notes.contains("Cue 1, step 1: Nearly walked off the stage.")
  expect notes.count(", step ") == 1
  expect preview.summary()[0] == "One: needs more practice, after 1 walk"
}

test "the others make their moves as she skips, in any part" {
  var preview = Preview(slow_tea)
  expect missing(preview.press(down + begin + "n"), ["Cue 2 of 5", "Go to C2"]) == []
  notes = preview.press(left + left + "n")
  expect notes.contains("A clean walk · 5 of 5 marks met")
  expect_stage(notes, [" ·  · Ann ·  · ", " ·  · YOU ·  · "])
}

test "marks that she skips while she's off them are missed, and the walk counts then" {
  var preview = Preview(slow_tea)
  screen = preview.press(begin + right + "n")
  expect missing(screen, ["Cue 3 of 5", "✗ Missed your mark, A1.", "1  · YOU[ ]"]) == []
  expect preview.summary()[0] == "One: needs more practice, after 1 walk"
  expect preview.press(right + " n").contains("come around again · 3 of 5 marks met")
  expect preview.summary()[0] == "One: needs more practice, after 1 walk"
}

test "choosing a note shows its moment" {
  var preview = Preview(two_passages)
  first = preview.press(begin + down + " " + right)
  expect first.contains("Ben: Come in.") and first.contains("3 YOU ·  ·  · Ben")
  second = preview.press(down)
  expect second.contains("Ann: Thank you.") and second.contains("3  · YOU ·  · Ben")
}

test "a passage can be set aside as she walks it, or from its notes" {
  var preview = Preview(two_passages)
  ending = preview.press(begin + "x x")
  expect ending.contains("Arrival: set aside") and ending.contains("Parting: set aside")
}

test "a passage that she has just learned can't be set aside" {
  var preview = Preview(two_passages)
  clean = preview.press(begin + right + "  \rx" + right + "  ")
  expect clean.contains("A clean walk") and not clean.contains("set aside")
  expect preview.press("x") == clean
}

test "a clean walk with help comes around, and then starts off book" {
  var preview = Preview(tea)
  _ = preview.press("\r")
  for keys in [right + right, down] {
    notes = preview.press("\r" + keys)
    expect notes.contains("Now try it off book") and notes.contains("2 passages to go")
  }

  screen = preview.press("\r")
  expect screen.contains("Off book") and not screen.contains("[ ]") and not screen.contains("•")
  learned = preview.press(right + right)
  expect learned.contains("1 passage to go") and not learned.contains("Now try")
  expect preview.summary()
    == ["One: learned in 2 walks", "Two: ready to try off book, after 1 walk"]
}

test "a walk isn't off book if she has had help, even before her first step" {
  var preview = Preview(tea)
  expect preview.press(begin + "hh" + right + right + "\r").contains("Off book")
  expect preview.press("hhh").contains("Off book")
  _ = preview.press(down)
  expect preview.summary()
    == ["One: ready to try off book, after 1 walk", "Two: ready to try off book, after 1 walk"]
}

test "help in a passage that was ready lasts for that walk only, even after a note" {
  var preview = Preview(study + "cue 2 (Dawn)")
  expect preview.press(begin + "  \r").contains("Off book")
  with_mark = preview.press(each("hh" + up, up + "hh"))
  expect with_mark.contains("Stay at A2") and not with_mark.contains("next:")
  expect preview.press(" \r").contains("next: stand")
}

test "a walk counts from its first note, and only once" {
  var preview = Preview(study + "cue 4 (Dawn)")
  _ = preview.press(begin + " ")
  expect preview.summary() == ["Opening: not walked yet"]
  for _ in 0..3 {
    expect not preview.press(up).contains("Opening, again")
    expect preview.summary() == ["Opening: needs more practice, after 1 walk"]
  }
}

test "a learned passage that she leaves or sets aside stays learned, unless she had a note" {
  (keys, listed) = each(
    (right + "p", "[ ] One: learned in 1 walk"),
    (right + "xp", "[ ] One: learned in 1 walk"),
    (up + "p", "[x] One: needs more practice, after 2 walks"),
    (up + "xp", "[ ] One: set aside"),
    ("h" + right + right + "p", "[x] One: ready to try off book, after 2 walks"),
  )
  var preview = Preview(tea)
  _ = preview.press("\rhh\r" + right + right + "p \r")
  expect checklist(preview.press(keys)) == [listed, "[x] Two: not walked yet"]
}

test "going back to the list ends a hold" {
  var preview = Preview(study + "cue 9 (Dawn)")
  _ = preview.press(begin + "\rp\r")
  expect preview.wait(3).contains("9 steps to the cue")
}

test "every screen has room to say that progress isn't being saved" {
  var preview = Preview(study + "cue 1 Ann: Well.\nmove Ben to C1")
  preview.is_saving = false
  preview.resize((50, 20))
  for (keys, phrase) in [
    ("", "Too long"),
    ("\r", "Which part"),
    ("\r", "Your usual help"),
    ("\r", "2 YOU"),
    ("  ", "Now try it off book"),
    ("x", "Opening: set aside"),
  ] {
    expect missing(preview.press(keys), [phrase, not_saving, "q quit"]) == []
  }
}

test "no run of keys breaks the screen, at any size" (choices: List<u8>, columns: u8, rows: u8) {
  keys = [up, down, left, right, " ", " ", "\r", "\r", "x", "h", "p", "a", "\t", "n"]
  var preview = Preview(two_passages)
  least = each((0, 0), (min_columns, min_rows))
  preview.resize((least.0 + columns % 100, least.1 + rows % 30))
  for choice in choices.first_items(40) {
    _ = preview.press(keys[choice % keys.size])
    _ = preview.wait(choice % 3)
    if preview.app.screen is :walking(walk) { expect preview.app.practice.queue[0] == walk.passage }
    if preview.app.screen is :finished { expect preview.app.practice.queue.is_empty() }
  }
}

const arrows: List<((Int, Int), Text)> = [
  ((0, 0), " "),
  ((-1, 0), left),
  ((1, 0), right),
  ((0, -1), up),
  ((0, 1), down),
]

fn expect_as_modeled(screen: Str, rehearsal: Rehearsal) {
  expect missing(screen, rehearsal.phrases()) == []
  expect screen.contains(skip_key) == rehearsal.can_skip()
  if not rehearsal.is_walking() { return }
  lines = screen.lines()
  expect lines[lines.size - 7].trim_prefix("│").trim_suffix("│").trim() == rehearsal.last_step()
  expect_stage(screen, rehearsal.drawn())
}

// The model doesn't draw her way, so this returns the key that takes it away, if it's shown.
fn hide_way(edit rehearsal: Rehearsal) -> Text {
  if not rehearsal.has_full_help() { return "" }
  rehearsal.change_help()
  "h"
}

// Goes back to the list, and changes some ticks, leaving one at least.
fn choose_again(edit preview: Preview, edit rehearsal: Rehearsal, edit rng: random.Rng) {
  var ticks = rehearsal.ticks()
  rows = checklist(preview.press("p"))
  expect rows.map(row => row.starts_with("[x]")) == ticks
  expect rows.map(row => copy row[4..]) == rehearsal.summary()
  kept = rng.below(ticks.size)
  for i in 0..ticks.size {
    is_wanted = i == kept or rng.below(2) == 0
    _ = preview.press(if is_wanted == ticks[i] { down } else { " " + down })
    ticks[i] = is_wanted
  }

  rehearsal.practise(ticks)
}

test "every screen of a random rehearsal agrees with a plain model" (seed: u64) {
  set_time_limit(120s)
  var rng = random.new(seed)
  script = Script.new(edit rng)
  role = rng.below(model.cast.size)
  var preview = Preview(script.text), rehearsal = Rehearsal(script, role)
  preview.resize((170, 24))
  if not script.long_moves.is_empty() { expect preview.press("").contains("Before you start") }
  if preview.app.screen is :report(_) { _ = preview.press("\r") }

  var key = down.repeat(role) + begin
  while not rehearsal.is_finished() {
    rehearsal.start_walk()
    expect_as_modeled(preview.press(key + hide_way(edit rehearsal)), rehearsal)

    // She mostly keeps to the director's route, so that some walks are clean.
    while rehearsal.is_walking() and rng.below(40) > 0 {
      if rng.below(20) == 0 {
        rehearsal.change_help()
        expect_as_modeled(preview.press("h" + hide_way(edit rehearsal)), rehearsal)
      }

      if rng.below(6) == 0 {
        rehearsal.skip(preview.plan)
        expect_as_modeled(preview.press("n"), rehearsal)
        expect preview.summary() == rehearsal.summary()
        continue
      }

      offset = if rng.below(8) > 0 {
        rehearsal.planned_step(preview.plan)
      } else {
        arrows[rng.below(5)].0
      }

      (_, arrow) = arrows.first_where(each => each.0 == offset) else panic("a leap")
      rehearsal.take_step(preview.plan, offset)
      expect_as_modeled(preview.press(arrow), rehearsal)
      expect preview.summary() == rehearsal.summary()
    }

    if not rehearsal.is_walking() {
      for i, rows in rehearsal.drawn_at_notes() {
        expect_stage(preview.press(if i == 0 { "" } else { down }), rows)
      }
    }

    if rng.below(8) == 0 {
      choose_again(edit preview, edit rehearsal, edit rng)
      key = "\r"
      continue
    }

    key = if rehearsal.is_walking() or (rehearsal.will_come_around() and rng.below(4) == 0) {
      "x"
    } else {
      "\r"
    }

    if key == "x" { rehearsal.set_aside() }
  }

  expect missing(preview.press(key), rehearsal.summary().map(outcome => "{outcome} ")) == []
}

test "a cue has a dot for each step only if it has 30 at most" {
  (steps, dots) = each((30, 30), (31, 0))
  var preview = Preview(knock.replace("cue 1", "cue {steps}"))
  preview.resize((120, 24))
  screen = preview.press(begin)
  expect screen.count("○") == dots and screen.contains("{steps} steps to the cue")
  expect screen.contains("○  {steps} steps") == (dots > 0)
}
