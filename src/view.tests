// A Session runs the view with no terminal.
import random
import ./model { Rehearsal, Script }
import ./samples { checklist, planned, sample_scene, slow_tea, study, tea, two_passages }

// The program, at 80 by 24.
type Sitting {
  plan: Plan,
  app: App,
  session: ui.Session,
  window: (Size, Size) = (80, 24),
  is_saving: Bool = true,
}

fn Sitting.new(scene: Str) -> Sitting {
  plan = planned(scene)
  Sitting { app: App.new(plan), plan, session: ui.Session.new((80, 24)) }
}

fn Sitting.resize(edit self, window: (Size, Size)) {
  @window = window
  @session.resize(window)
}

// Returns the text on the screen after these keys are typed.
fn Sitting.press(edit self, keys: Str) -> Text {
  @session.send_keys(keys)
  @session
    .render((edit provider) => with ui.View = edit provider {
      show(@plan, edit @app, @window, @is_saving)
    })
    .text()
}

fn Sitting.wait(edit self, beats: Size) -> Text {
  for _ in 0..beats {
    _ = @press("")
    @session.advance(hold_pace)
  }

  @press("")
}

fn Sitting.summary(self) -> List<Text> {
  passages = @plan.scene.passages
  List.filled_by(passages.size, i => wording.summary(passages[i], @app.practice.progress[i]))
}

const up = "\x1b[A"
const down = "\x1b[B"
const right = "\x1b[C"
const left = "\x1b[D"
const page_up = "\x1b[5~"
const page_down = "\x1b[6~"

// Takes the selected part, and starts on the passages that are ticked.
const begin = "\r\r"

// Goes down a list, and returns those of `wanted` that come into view, in the order that they do.
fn Sitting.scroll_through(edit self, wanted: [Text]) -> List<Text> {
  var seen = List<Text>(), screen = @press("")
  for _ in 0..=2 * wanted.size {
    for line in screen.lines() {
      if wanted.first_where(text => line.contains(text)) is some(text) { seen.push_unique(text) }
    }

    screen = @press(down)
  }

  seen
}

test "she picks her part beside the opening positions" {
  var sitting = Sitting(study + "cue 1 (Dawn)")
  screen = sitting.press("")
  expect screen.contains("Study") and screen.contains("Which part is yours?")
  expect screen.contains("2 YOU · ░T░") and screen.contains("· Ben")
  expect sitting.press(down).contains("2 Ann · ░T░")
}

test "a long move is reported before anything else" {
  var sitting = Sitting(study + "cue 2 Ann: Well.\nmove Ben to B1")
  screen = sitting.press("")
  expect screen.contains("line 7     Too long: Ben needs 3 steps from E1 to B1, and has 2.")
  expect not screen.contains("Which part")
  expect sitting.press("\r").contains("Which part")
}

test "every long move is shown, in order, however far she has to scroll" {
  count = each(2, 3, 40)
  var cues = "", expected = List<Text>()
  for i in 0..count {
    (from, to) = if i % 2 == 0 { ("E1", "B1") } else { ("B1", "E1") }
    cues.add("passage Part {i}\ncue 2 (Dusk)\nmove Ben to {to}\n")
    place = "line {8 + 3 * i}".pad_end(10)
    expected.push("{place} Too long: Ben needs 3 steps from {from} to {to}, and has 2.")
  }

  var sitting = Sitting(study + cues)
  expect sitting.press("").contains("Before you start: {count} things")
  expect sitting.scroll_through(expected) == expected
}

test "a long move is shown among the other warnings, whoever makes it" {
  cues = "seat the stalls at A6\ncue 1 Ann: Well.\nmove Ben to A3\ncue 9 (Dusk)\nmove Ann to A3"
  expected: List<Text> = [
    "line 8     Too long: Ben needs 6 steps from E1 to A3, and has 1.",
    "line 8     Sightline: Ben hides the speaker from the stalls, at A3 on",
    "line 10    Collision: Ann runs into Ben at A3 on step 1.",
  ]

  var sitting = Sitting(study + cues)
  expect sitting.scroll_through(expected) == expected
}

test "each key is a step, for her and for the others" {
  var sitting = Sitting(two_passages)
  screen = sitting.press(begin)
  expect screen.contains("Ben: Come in.") and screen.contains("○○  2 steps to the cue")
  expect screen.contains("Go to B2")
  expect sitting.press(right).contains("2  · YOU░T░ · Ben")

  at_cue = sitting.press(" ")
  expect at_cue.contains("✓ On your mark.") and at_cue.contains("Ann: Thank you.")
  expect at_cue.contains("Stay at B2")
}

test "she can read on to the end of a long speech, where her cue is" {
  speech = "To be, or not to be, that is the question. ".repeat(7) + "Soft you now!"
  var sitting = Sitting(study + "cue 9 Ben: {speech}")
  expect sitting.press(begin).contains("Cue 1 of 1 · Page Down for more")
  screen = sitting.press(page_down)
  expect screen.contains("now!") and screen.contains("9 steps to the cue")
}

test "she's told of more when only the scrollbar's column makes a speech too long" {
  var sitting = Sitting(study + "cue 1 Ben: " + List.filled_by(44, i => "w{i}.").join(" "))
  sitting.resize((78, 24))
  screen = sitting.press(begin)
  expect not screen.contains("w43.") and screen.contains("Page Down for more")
}

test "every word of every line can be read, however long" (first: u8, second: u8, extra: u8) {
  lines = [first, second].map(count => List.filled_by(count + 1, i => "w{i}."))
  cues = lines.map(words => "cue 1 Ben: {words.join(" ")}\n").join("")
  var sitting = Sitting(study + cues)
  sitting.resize((50 + extra % 80, 24))
  for i, words in lines {
    var seen = "", screen = sitting.press(if i == 0 { begin } else { " " })
    expect screen.contains("Page Down for more") == not screen.contains("w{words.size - 1}.")
    while not seen.ends_with(screen) {
      seen.add(screen)
      screen = sitting.press(page_down)
    }

    expect words.filter(word => not seen.contains(word)) == []
  }
}

test "the steps to the cue are shown beside a long direction" {
  var sitting = Sitting(study + "place the tea table at A3\ncue 24 (Dusk)\nmove Ann to A3")
  screen = sitting.press(begin)
  expect screen.contains("24 steps to the cue") and screen.contains("Go to the tea table (A3)")
}

test "she always sees when her cue is, where to go and how" (steps: u8, length: u8, extra: u8) {
  place = "far ".repeat(length % 16) + "door"
  count = Int(steps % 40) + 2
  var sitting = Sitting(study + "place {place} at A3\ncue {count} (Dusk)\nmove Ann to A3")
  sitting.resize((60 + extra % 40, 24))
  for (key, left_to_go, next) in [(begin, count, "↓"), (down, count - 1, "stand")] {
    screen = sitting.press(key)
    expect screen.contains("{left_to_go.with_noun("step", "steps")} to the cue")
    expect not screen.contains("○") or screen.count("○") == left_to_go
    expect screen.contains("Go to") and screen.count("far") == length % 16
    above_keys = screen.cut_text("←↑↓→").0
    expect ["door", "(A3)", "next:", next].all(word => above_keys.contains(word))
  }
}

// The rows of the legend that aren't blank.
fn legend(screen: Str) -> List<Text> {
  screen.lines()
    .filter_map(line => line.cut_last_text("││").1)
    .map(row => copy row.trim_suffix("│").trim())
    .filter(row => not row.is_empty())
}

// These roles stand in a row.
fn lined_up(names: [Text]) -> Text {
  var scene = "|{".".repeat(names.size)}\n".repeat(2)
  for i, name in names { scene.add("role {name} at {square.column_name(i)}1\n") }
  scene
}

const dozen: List<Text> = [
  "Ann", "Bob", "Cyd", "Dee", "Eve", "Fay", "Gus", "Hal", "Ida", "Mr Pym", "Mrs Pym", "Lee",
]

test "a legend that's too short for the cast has the speaker, and the numbered figures" {
  // With no move, she has n among her keys, which then take a second row.
  (move, height) = each(("\nmove Ann to A2", 24), ("", 25))
  var sitting = Sitting(lined_up(dozen) + "cue 2 Lee: Hello" + move)
  sitting.resize((80, height))
  expect legend(sitting.press(begin)) == [
    "YOU Ann",
    "Lee Lee speaks",
    "10  Mr Pym",
    "11  Mrs Pym",
    "Bob Bob",
    "Cyd Cyd",
    "Dee Dee",
    "Eve Eve",
    "Fay Fay",
    "and 3 more",
    "[ ] your mark",
    "•  a way there",
    "×  hides the speaker",
  ]
}

test "the legend gives up a row to the keys when n is among them" {
  var sitting = Sitting(lined_up(dozen) + "cue 2 Lee: Hello")
  expect legend(sitting.press(begin))[7..10] == ["Eve Eve", "and 4 more", "[ ] your mark"]
}

test "the legend accounts for any cast, at any height and with any help" (seed: u64) {
  var rng = random.new(seed), pool = dozen + ["YOUTH", "Guard 2", "Max", "Ned", "Oz", "Pat"]
  rng.shuffle(edit pool)
  names = pool[..1 + rng.below(pool.size)]
  (you, speaker) = (names[rng.below(names.size)], names[rng.below(names.size)])
  has_both_pyms = names.has("Mr Pym") and names.has("Mrs Pym")
  var by_need: List<Text> = [you]
  by_need.push_unique(speaker)
  for name in names {
    if name == "YOUTH" or (has_both_pyms and name.ends_with("Pym")) { by_need.push_unique(name) }
  }

  for name in names { by_need.push_unique(name) }

  var sitting = Sitting(lined_up(names) + "cue 1 {speaker}: Hello")
  sitting.resize((80, 20 + rng.below(12)))
  _ = sitting.press(down.repeat(names.find(you) else panic("she's in the cast")))

  // She sees it with each kind of help, and then beside her note for walking off the stage.
  for key in [begin, "h", "h", up] {
    screen = sitting.press(key)
    signs = ["your mark", "a way there", "hides the speaker"].filter(sign => screen.contains(sign))
    rows = legend(screen).filter(row => not signs.any(sign => row.ends_with(sign)))
    room = screen.count("││") - signs.size
    listed = rows.map(row => {
      copy (names.first_where(name => row.trim_suffix(" speaks").ends_with(" {name}")) else row)
    })

    if names.size <= room {
      expect listed == names
    } else {
      expect listed == by_need[..room - 1] + ["and {names.size - (room - 1)} more"]
    }
  }
}

test "she can take any part" {
  var sitting = Sitting(two_passages)
  expect sitting.press(down + begin).contains("You are Ben")
  expect sitting.press(down + down + " ").contains("A clean walk · 2 of 2 marks met")
}

test "a missed mark is noted, and its passage comes around again" {
  var sitting = Sitting(two_passages)
  expect sitting.press(begin + right + up).contains("✗ Missed your mark, B2.")
  notes = sitting.press(down)
  expect notes.contains("This passage will come around again · 1 of 2 marks met")
  expect notes.contains("Cue 1, step 2: Missed your mark, B2.")

  expect sitting.press("\r").contains("Parting")
  expect sitting.press(down + "\r").contains("Arrival, again")
  _ = sitting.press(right + left + right + "\r" + down + "\r" + right + "  \r")
  ending = sitting.press(right + "  \r")
  expect ending.contains("Arrival: learned in 4 walks")
    and ending.contains("Parting: learned in 2 walks")
}

test "any one kind of note brings a passage around, however often she has walked it" {
  (keys, note, marks_met) = each(
    (" " + down, "step 2: Missed your mark, B2.", 0),
    (left + right, "step 1: Collided with Cy.", 1),
    (right + left, "step 1: Hid Ben from the stalls.", 1),
    (up + " ", "step 1: Walked into the furniture at B1.", 1),
  )
  set = "|.T.\n|...\n|...\nseat the stalls at C5\n"
  cast = "role Ann at B2\nrole Ben at C1\nrole Cy at A2\n"
  var sitting = Sitting(set + cast + "cue 2 Ben: Well.")
  _ = sitting.press("\r")
  for _ in 0..12 {
    screen = sitting.press("\r" + keys)
    expect screen.contains("This passage will come around again · {marks_met} of 1 mark met")
    expect screen.contains(note) and screen.count("Cue 1, step") == 1
  }

  expect sitting.press("\r  \r  \r").contains("Opening: learned in 14 walks")
}

test "a collision is shown as it happens, and is in the notes" {
  var sitting = Sitting(study + "cue 6 (Dusk)")
  expect sitting.press(begin + up).contains("✗ Walked into the wall at A1.")
  _ = sitting.press(right + up + right + right + right)
  screen = sitting.press(down)
  expect screen.contains(">!<")
  expect screen.contains("Cue 1, step 6: Collided with Ben.")
  expect screen.contains("Cue 1, step 6: Missed your mark, A2.")
}

test "every note is listed, however far she has to scroll" {
  var sitting = Sitting(study + "cue 12 (Dusk)")
  _ = sitting.press(begin + up.repeat(12))
  expected = List.filled_by(12, i => "Cue 1, step {i + 1}: Walked into the wall at A1.")
  expect sitting.scroll_through(expected) == expected
}

// She steps off her mark, and hides Ben from each of these seats.
fn after_hiding_from(seats: [Text]) -> Sitting {
  var scene: Text = study
  for i, seat in seats { scene.add("seat {seat} at E{5 + i}\n") }
  var sitting = Sitting(scene + "role Cy at D2\ncue 1 Ben: Well.")
  _ = sitting.press(down + down + begin + right)
  sitting
}

test "a missed mark is listed after a step that hid the speaker from many seats" {
  var sitting = after_hiding_from(List.filled_by(12, i => "the middle of row {i + 1}"))
  expect sitting.press(down.repeat(12)).contains("Cue 1, step 1: Missed your mark, D2.")
}

test "every fault of a step can be read, however many it has" (count: u8, extra: u8) {
  seats = List.filled_by(count % 40, i => "seat_{i}")
  var sitting = after_hiding_from(seats)
  sitting.resize((50 + extra % 50, 24))
  var seen = sitting.press("")
  for _ in 0..=seats.size { seen.add(sitting.press(down)) }
  expect seats.filter(seat => not seen.contains("{seat}.")) == [] and seen.contains("D2.")
}

test "the sightlines to a speaker are drawn, and stepping into one is noted" {
  var sitting = Sitting(study + "seat the stalls at E5\ncue 6 Ben: Well.")
  expect sitting.press(begin + down).contains("3 YOU ·  ·  ·  ×")
  expect sitting.press(right.repeat(4)).contains("✗ Hid Ben from the stalls.")
}

// With a wall at A2, Bob is shut in behind a slanting wall.
fn box_set(second_row: Str) -> Sitting {
  set = "|.#..\n|{second_row}\n|....\n|....\nseat the right aisle at F6\n"
  Sitting(set + "role Ann at C3\nrole Bob at A1\ncue 2 Bob: Is anyone in?")
}

test "she can't hide someone who's behind a slanting wall" {
  var sitting = box_set("#...")
  expect sitting.press("").contains("Which part")
  expect not sitting.press(begin).replace("×  hides the speaker", "").contains("×")
  expect sitting.press("  ").contains("A clean walk")
}

test "she can hide someone who's seen past the corner of one wall" {
  var sitting = box_set(each("....", "T..."))
  expect sitting.press("").contains("Ann hides the speaker from the right aisle, at C3")
  notes = sitting.press("\r" + begin + "  ")
  for step in 1..=2 {
    expect notes.contains("step {step}: Hid Bob from the right aisle.")
  }
}

test "a slanting wall blocks a sightline that meets it at any angle" {
  set = "|..#..\n|.#...\nseat the box at G3\n"
  var sitting = Sitting(set + "role Ann at D2\nrole Bob at A1\ncue 1 Bob: Hello")
  expect sitting.press("").contains("Which part")
  expect sitting.press(begin + " ").contains("A clean walk")
}

test "she can be shown her way, or just her mark, or nothing" {
  var sitting = Sitting(study + "cue 4 Ben: Well.\nmove Ann to C3")
  with_route = sitting.press(begin)
  expect with_route.contains("3  ·  • [ ]") and with_route.contains("Go to C3 · next: →")

  with_mark = sitting.press("h")
  expect with_mark.contains("3  ·  · [ ]") and not with_mark.contains("next:")

  off_book = sitting.press("h")
  expect not off_book.contains("[ ]") and not off_book.contains("C3")
  expect sitting.press("h") == with_route
}

test "the way is found again when she strays, even if it's too late" {
  var sitting = Sitting(study + "cue 3 Ben: Well.\nmove Ann to B2")
  expect sitting.press(begin + down).contains("next: ")
  expect sitting.press(right).contains("next: ↑")

  var late = Sitting(study + "cue 2 Ben: Well.\nmove Ann to C3\nmove Ben to E2\ncue 1 (Dusk)")
  expect late.press("\r" + begin + "   ").contains("Go to C3 · next: →")
}

test "after a missed mark she's told to go to it, and to stay only once she's there" {
  cues = "cue 2 Bob: Go\nmove Ann to C1\ncue 3 Bob: Stay"
  var sitting = Sitting("|.....\n|.....\nrole Ann at A1\nrole Bob at E2\n" + cues)
  expect sitting.press(begin + "  ").contains("Go to C1")
  expect sitting.press(right + right).contains("Stay at C1")
}

// The key that "next:" asks for.
fn key_shown(screen: Str) -> Text? {
  shown = [("stand", " "), ("←", left), ("→", right), ("↑", up), ("↓", down)]
  (_, key) = try shown.first_where(pair => screen.contains("next: {pair.0}"))
  key
}

test "once she's late, she's shown a way around someone, and not through him" {
  cast = "role Ann at A1\nrole Bob at C1\n"
  var sitting = Sitting("|.....\n|.....\n{cast}cue 6 Bob: Well?\nmove Ann to E1")
  var screen = sitting.press(begin + " ")
  expect screen.count("•") == 5 + 1  // one on each square before her mark, and one in the legend
  for _ in 0..5 {
    screen = sitting.press(key_shown(screen) else panic("she's shown no way"))
  }

  expect screen.contains("Missed your mark, E1.") and screen.count("Cue 1, step") == 1
}

test "if no way avoids someone, she's shown the shortest" {
  cues = "cue 9 (They change places.)\nmove Ann to C1\nmove Bob to A1"
  var sitting = Sitting("|...\n|#.#\nrole Ann at A1\nrole Bob at C1\n" + cues)
  expect sitting.press("").contains("Collision: Ann runs into Bob at B1 on step 1.")
  screen = sitting.press("\r" + begin)
  expect screen.contains("1 YOU • Bob") and screen.contains("next: →") and screen.count("•") == 2
}

test "whichever part she takes, pressing the keys that she's shown earns no notes" {
  var sitting = Sitting(sample_scene)
  var screen = sitting.press(down.repeat(each(0..3)) + begin)
  var by_heart = ""
  for _ in 0..3 {
    while key_shown(screen) is some(key) {
      by_heart.add(key)
      screen = sitting.press(key)
    }

    expect screen.contains("A clean walk")
    by_heart.add("\r")
    screen = sitting.press("\r")
  }

  expect sitting.press(by_heart).count("learned in 2 walks") == 3
}

test "she's shown when to wait, and then when to go" {
  doorway = "|#.##\n|....\nrole Ann at B1\nrole Ben at D2\n"
  var sitting = Sitting(doorway + "cue 3 (Dusk)\nmove Ann to B2\nmove Ben to A2")
  expect sitting.press(begin + " ").contains("next: stand")
  expect sitting.press(" ").contains("next: ↓")
}

test "Enter holds her position as far as the cue, and no farther" {
  var sitting = Sitting(study + "cue 3 (Dawn)\ncue 5 (Noon)")
  _ = sitting.press(begin + "\r")
  expect sitting.wait(1).contains("2 steps to the cue")
  screen = sitting.wait(9)
  expect screen.contains("✓ On your mark.") and screen.contains("5 steps to the cue")
}

test "a hold lasts to the end of a long line" {
  var sitting = Sitting(study + "cue 45 (Dawn)\ncue 5 (Noon)")
  _ = sitting.press(begin + "\r")
  expect sitting.wait(44).contains(" 1 step to the cue")
  screen = sitting.wait(9)
  expect screen.contains("✓ On your mark.") and screen.contains("○○○○○  5 steps to the cue")
}

test "a step of her own ends a hold" {
  var sitting = Sitting(study + "cue 9 (Dawn)")
  _ = sitting.press(begin + "\r")
  _ = sitting.wait(2)
  _ = sitting.press(down)
  expect sitting.wait(9).contains("6 steps to the cue")
}

const skip_key = "n next move"

// Returns those of `phrases` that aren't on the screen.
fn missing(screen: Str, phrases: [Text]) -> List<Text> {
  phrases.filter(phrase => not screen.contains(phrase))
}

test "n skips to her next move, and then to the end of the walk, but no farther" {
  var sitting = Sitting(slow_tea)
  screen = sitting.press(begin + "n")
  expect missing(screen, ["Cue 3 of 5", "○○  2 steps to the cue", "Go to C1"]) == []
  expect_stage(screen, ["YOU • [ ] ·  · ", " ·  · Bob ·  · "])

  notes = sitting.press(right + right + "n")
  expect missing(notes, ["A clean walk · 5 of 5 marks met", "Now try it off book"]) == []
  expect sitting.press("n") == notes and sitting.press("\r").contains("Bob: Sit.")
  expect sitting.summary()[0] == "One: ready to try off book, after 1 walk"
}

test "n works from partway through a line, and not on one with a move" {
  var sitting = Sitting(slow_tea)
  screen = sitting.press("\rh\r n")
  expect missing(screen, ["Cue 3 of 5", "2 steps to the cue", skip_key]) == [skip_key]
  expect sitting.press("n") == screen

  halfway = sitting.press(right)
  expect missing(halfway, ["1  · YOU[ ]", "1 step to the cue"]) == []
  expect sitting.press("n") == halfway
  expect missing(sitting.press(right), ["Cue 4 of 5", skip_key]) == []
}

test "n does nothing on a line whose move she has already made" {
  var sitting = Sitting(study + "cue 3 (Dawn)\nmove Ann to B2")
  screen = sitting.press(begin + right)
  expect not screen.contains(skip_key) and sitting.press("n") == screen
}

test "n does nothing off book, until she turns help on" {
  var sitting = Sitting(slow_tea)
  screen = sitting.press("\rhh\r")
  expect missing(screen, ["Cue 1 of 5", "3 steps to the cue", skip_key]) == [skip_key]
  expect sitting.press("n") == screen
  _ = sitting.press("     " + right + right + "     ")
  expect sitting.summary()[0] == "One: learned in 1 walk"

  expect sitting.press("p \rhn").contains("Cue 3 of 5")
  _ = sitting.press(right + right + "n")
  expect sitting.summary()[0] == "One: ready to try off book, after 2 walks"
}

test "off book, a line with a move looks just like one without, whatever n does" {
  (window, keys) = (each((50, 20), (80, 24), (100, 24)), each("\rhh\r", begin + "hh"))
  var still = Sitting(study + "cue 3 (Dawn)")
  var moving = Sitting(study + "cue 3 (Dawn)\nmove Ann to B2")
  still.resize(window)
  moving.resize(window)
  for key in [keys, "n", "\rn"] { expect still.press(key) == moving.press(key) }
  screen = still.wait(2)
  expect screen == moving.wait(2) and screen.contains("1 step to the cue")
}

test "n does nothing outside a walk" {
  var sitting = Sitting(study + "cue 1 Ann: Well.\nmove Ben to C1")
  for key in ["", "\r", "\r", "\r  ", "x"] {
    screen = sitting.press(key)
    expect not screen.contains(skip_key) and sitting.press("n") == screen
  }
}

test "a skip ends a hold" {
  var sitting = Sitting(slow_tea)
  _ = sitting.press(begin + "\r")
  _ = sitting.wait(each(0, 1))
  screen = sitting.press("n")
  expect missing(screen, ["Cue 3 of 5", "2 steps to the cue"]) == [] and sitting.wait(5) == screen
}

test "n doesn't end a hold on a line with a move" {
  var sitting = Sitting(study + "cue 9 (Dawn)\nmove Ann to B2")
  _ = sitting.press(begin + right + "\rn")
  expect sitting.wait(2).contains("6 steps to the cue")
}

test "a note from before a skip stays" {
  var sitting = Sitting(slow_tea)
  notes = sitting.press(begin + up + "n" + right + right + "n")
  expect notes.contains("This passage will come around again · 5 of 5 marks met")
  expect notes.contains("Cue 1, step 1: Nearly walked off the stage.")
  expect notes.count(", step ") == 1
  expect sitting.summary()[0] == "One: needs more practice, after 1 walk"
}

test "the others make their moves as she skips, in any part" {
  var sitting = Sitting(slow_tea)
  expect missing(sitting.press(down + begin + "n"), ["Cue 2 of 5", "Go to C2"]) == []
  notes = sitting.press(left + left + "n")
  expect notes.contains("A clean walk · 5 of 5 marks met")
  expect_stage(notes, [" ·  · Ann ·  · ", " ·  · YOU ·  · "])
}

test "marks that she skips while she's off them are missed, and the walk counts then" {
  var sitting = Sitting(slow_tea)
  screen = sitting.press(begin + right + "n")
  expect missing(screen, ["Cue 3 of 5", "✗ Missed your mark, A1.", "1  · YOU[ ]"]) == []
  expect sitting.summary()[0] == "One: needs more practice, after 1 walk"
  expect sitting.press(right + " n").contains("come around again · 3 of 5 marks met")
  expect sitting.summary()[0] == "One: needs more practice, after 1 walk"
}

test "choosing a note shows its moment" {
  var sitting = Sitting(two_passages)
  first = sitting.press(begin + down + " " + right)
  expect first.contains("Ben: Come in.") and first.contains("3 YOU ·  ·  · Ben")
  second = sitting.press(down)
  expect second.contains("Ann: Thank you.") and second.contains("3  · YOU ·  · Ben")
}

test "a passage can be set aside as she walks it, or from its notes" {
  var sitting = Sitting(two_passages)
  ending = sitting.press(begin + "x x")
  expect ending.contains("Arrival: set aside") and ending.contains("Parting: set aside")
}

test "a passage that she has just learned can't be set aside" {
  var sitting = Sitting(two_passages)
  clean = sitting.press(begin + right + "  \rx" + right + "  ")
  expect clean.contains("A clean walk") and not clean.contains("set aside")
  expect sitting.press("x") == clean
}

test "a clean walk with help comes around, and then starts off book" {
  var sitting = Sitting(tea)
  _ = sitting.press("\r")
  for keys in [right + right, down] {
    notes = sitting.press("\r" + keys)
    expect notes.contains("Now try it off book") and notes.contains("2 passages to go")
  }

  screen = sitting.press("\r")
  expect screen.contains("Off book") and not screen.contains("[ ]") and not screen.contains("•")
  learned = sitting.press(right + right)
  expect learned.contains("1 passage to go") and not learned.contains("Now try")
  expect sitting.summary()
    == ["One: learned in 2 walks", "Two: ready to try off book, after 1 walk"]
}

test "a walk isn't off book if she has had help, even before her first step" {
  var sitting = Sitting(tea)
  expect sitting.press(begin + "hh" + right + right + "\r").contains("Off book")
  expect sitting.press("hhh").contains("Off book")
  _ = sitting.press(down)
  expect sitting.summary()
    == ["One: ready to try off book, after 1 walk", "Two: ready to try off book, after 1 walk"]
}

test "help in a passage that was ready lasts for that walk only, even after a note" {
  var sitting = Sitting(study + "cue 2 (Dawn)")
  expect sitting.press(begin + "  \r").contains("Off book")
  with_mark = sitting.press(each("hh" + up, up + "hh"))
  expect with_mark.contains("Stay at A2") and not with_mark.contains("next:")
  expect sitting.press(" \r").contains("next: stand")
}

test "a walk counts from its first note, and only once" {
  var sitting = Sitting(study + "cue 4 (Dawn)")
  _ = sitting.press(begin + " ")
  expect sitting.summary() == ["Opening: not walked yet"]
  for _ in 0..3 {
    expect not sitting.press(up).contains("Opening, again")
    expect sitting.summary() == ["Opening: needs more practice, after 1 walk"]
  }
}

test "she practises just the passages that she ticks" {
  var sitting = Sitting(tea)
  expect checklist(sitting.press("\r")) == ["[x] One: not walked yet", "[x] Two: not walked yet"]
  expect checklist(sitting.press("a" + down + " "))
    == ["[ ] One: not walked yet", "[x] Two: not walked yet"]
  screen = sitting.press("\r")
  expect screen.contains("1  ·  · YOU") and screen.contains("1 passage to go")
  ending = sitting.press("x")
  expect ending.contains("One: not walked yet") and ending.contains("Two: set aside")
  expect checklist(sitting.press("p")) == ["[x] One: not walked yet", "[ ] Two: set aside"]
  expect checklist(sitting.press(" ")) == ["[ ] One: not walked yet", "[ ] Two: set aside"]
}

test "a clears every tick or else ticks all, and Enter needs a tick" {
  var sitting = Sitting(tea)
  cleared = sitting.press("\r a")
  expect cleared.count("[ ]") == 2 and sitting.press("\r") == cleared
  expect sitting.press("a").count("[x]") == 2
}

test "the list shows her usual help, and h changes it" {
  var sitting = Sitting(tea)
  for (key, level) in [("\r", "full"), ("h", "just your mark"), ("h", "off book")] {
    expect sitting.press(key).contains("Your usual help: {level}")
  }

  expect sitting.press("\r" + right + right + "\rhp").contains("Your usual help: full")
  expect sitting.summary() == ["One: learned in 1 walk", "Two: not walked yet"]
}

test "a learned passage that she leaves or sets aside stays learned, unless she had a note" {
  (keys, listed) = each(
    (right + "p", "[ ] One: learned in 1 walk"),
    (right + "xp", "[ ] One: learned in 1 walk"),
    (up + "p", "[x] One: needs more practice, after 2 walks"),
    (up + "xp", "[ ] One: set aside"),
    ("h" + right + right + "p", "[x] One: ready to try off book, after 2 walks"),
  )
  var sitting = Sitting(tea)
  _ = sitting.press("\rhh\r" + right + right + "p \r")
  expect checklist(sitting.press(keys)) == [listed, "[x] Two: not walked yet"]
}

test "going back to the list ends a hold" {
  var sitting = Sitting(study + "cue 9 (Dawn)")
  _ = sitting.press(begin + "\rp\r")
  expect sitting.wait(3).contains("9 steps to the cue")
}

test "every title and standing in a long list can be read at 50 by 20" (length: u8) {
  titles = List.filled_by(40, i => "far ".repeat((Int(length) + i) % 20) + "part_{i}")
  var sitting = Sitting(study + titles.map(title => "passage {title}\ncue 1 (Dusk)\n").join(""))
  sitting.resize((50, 20))
  first = sitting.press(begin + " \r".repeat(40) + "p")
  var screen = first
  for i in 0..40 {
    below = screen.cut_text("part_{i}:").1 else ""
    expect below.cut('[').0.contains("ready to try off book, after 1 walk")
    screen = sitting.press(down)
  }

  for _ in 0..40 { screen = sitting.press(page_up) }
  expect screen == first
}

test "the page keys reach a late passage" {
  var sitting =
    Sitting(study + List.filled_by(80, i => "passage P{i + 1}\ncue 1 (Dusk)\n").join(""))
  _ = sitting.press("\ra")
  screen = sitting.press(page_down.repeat(5) + " \r")
  expect screen.contains(" P80 ") and screen.contains("1 passage to go")
}

test "every key is named in full, at any width" {
  var sitting = Sitting(tea)
  sitting.resize((each(50..=80), 20))
  list = sitting.press("\r")
  for phrase in ["space tick", "a clear all", "h help", "enter practise", "q quit", "your mark)"] {
    expect list.contains(phrase)
  }

  walking = sitting.press("\r")
  for phrase in ["space stand", "enter hold", "h less help", "x set aside", "p list", "q quit"] {
    expect walking.contains(phrase)
  }
}

test "every key is named in full when n is among them, saving or not" {
  var sitting = Sitting(slow_tea)
  sitting.resize((each(50..=92), each(20, 24)))
  sitting.is_saving = each(true, false)
  screen = sitting.press(begin)
  expect missing(screen, ["←↑↓→ step", "space stand", "enter hold", skip_key]) == []
  expect missing(screen, ["h less help", "x set aside", "p list", "q quit"]) == []
  expect screen.contains("Progress isn't being saved") == not sitting.is_saving
}

test "every screen has room to say that progress isn't being saved" {
  var sitting = Sitting(study + "cue 1 Ann: Well.\nmove Ben to C1")
  sitting.is_saving = false
  sitting.resize((50, 20))
  for (keys, phrase) in [
    ("", "Too long"),
    ("\r", "Which part"),
    ("\r", "Your usual help"),
    ("\r", "2 YOU"),
    ("  ", "Now try it off book"),
    ("x", "Opening: set aside"),
  ] {
    screen = sitting.press(keys)
    expect [phrase, "Progress isn't being saved", "q quit"].all(each => screen.contains(each))
  }
}

const request = "Make the window at least 50 by 20"

// The words on a screen, however they're wrapped.
fn words_on(screen: Str) -> Text { screen.words().list().join(" ") }

test "a window that's too small asks for a larger one, and her keys do nothing there" {
  var sitting = Sitting(sample_scene)
  _ = sitting.press(begin + right)
  for size in [(49, 24), (80, 19), (40, 12), (12, 8)] {
    sitting.resize(size)
    for key in ["", up, down, left, right, " ", "\r", "h", "x", "p", "n"] {
      expect words_on(sitting.press(key)) == "{request} q quits"
    }
  }

  sitting.resize((50, 20))
  screen = sitting.wait(5)
  expect sitting.app.screen is :walking(walk)
    and walk.square.name() == "C1"
    and walk.notes.is_empty()
  expect ["1 ███ · YOU", "next:", "3 steps to the cue"].all(phrase => screen.contains(phrase))
}

test "she can't skip while the window is too small" {
  var sitting = Sitting(slow_tea)
  screen = sitting.press(begin)
  sitting.resize((49, 24))
  _ = sitting.press("n")
  sitting.resize((80, 24))
  expect sitting.press("") == screen
}

test "q quits from a window that's too small" {
  var sitting = Sitting(sample_scene)
  sitting.resize((40, 12))
  _ = sitting.press("q")
  expect sitting.session.has_quit()
}

test "a hold waits while the window is too small" {
  var sitting = Sitting(study + "cue 9 (Dawn)")
  _ = sitting.press(begin + "\r")
  expect sitting.wait(2).contains("7 steps to the cue")

  // Its next step falls due just as the window shrinks.
  sitting.session.advance(hold_pace)
  sitting.resize((40, 12))
  _ = sitting.press(down)
  _ = sitting.wait(20)
  sitting.resize((80, 24))
  expect sitting.press("").contains("7 steps to the cue")
  expect sitting.wait(3).contains("4 steps to the cue")
}

// Its report, its cast, its speech and her notes on it are all long enough to scroll.
fn long_winded() -> Text {
  speech = List.filled_by(150, i => "w{i}.").join(" ")
  var scene = lined_up(dozen + List.filled_by(12, i => "Guard {i}")) + "cue 9 Bob: {speech}\n"
  for i in 0..30 {
    scene.add("passage Part {i}\ncue 1 (Dusk)\nmove Ann to {["D2", "A2"][i % 2]}\n")
  }

  scene
}

test "whatever she does in a small window, she's then just where she was" (seed: u64) {
  set_time_limit(120s)
  var rng = random.new(seed), steady = Sitting(long_winded()), shrunk = Sitting(long_winded())
  keys: List<Text> =
    [up, up, down, down, page_down, left, right] + [" ", "\r", "\r", "x", "h", "p", "a", "\t", "n"]
  large = (50 + rng.below(3) * rng.below(20), 20 + rng.below(3) * rng.below(5))
  steady.resize(large)
  shrunk.resize(large)
  for _ in 0..12 {
    typed = keys[rng.below(keys.size)].repeat(if rng.below(3) == 0 { rng.below(30) } else { 1 })
    _ = steady.press(typed)
    _ = shrunk.press(typed)

    is_narrow = rng.below(2) == 0
    shrunk.resize(
      (rng.below(if is_narrow { 50 } else { 99 }), rng.below(if is_narrow { 40 } else { 20 }))
    )
    _ = shrunk.press(keys[rng.below(keys.size)])
    _ = shrunk.wait(rng.below(3))
    shrunk.resize(large)
    screen = shrunk.press("")
    expect screen == steady.press("") and not screen.contains(request)
    if shrunk.app.screen is :walking(_) {
      expect screen.contains("to the cue") and screen.count("YOU") + screen.count(">!<") >= 2
    }
  }
}

test "no run of keys breaks the screen, at any size" (choices: List<u8>, columns: u8, rows: u8) {
  keys = [up, down, left, right, " ", " ", "\r", "\r", "x", "h", "p", "a", "\t", "n"]
  var sitting = Sitting(two_passages)
  least = each((0, 0), (min_columns, min_rows))
  sitting.resize((least.0 + columns % 100, least.1 + rows % 30))
  for choice in choices.first_items(40) {
    _ = sitting.press(keys[choice % keys.size])
    _ = sitting.wait(choice % 3)
    if sitting.app.screen is :walking(walk) { expect sitting.app.practice.queue[0] == walk.passage }
    if sitting.app.screen is :finished { expect sitting.app.practice.queue.is_empty() }
  }
}

const arrows: List<((Int, Int), Text)> = [
  ((0, 0), " "),
  ((-1, 0), left),
  ((1, 0), right),
  ((0, -1), up),
  ((0, 1), down),
]

fn expect_as_modeled(screen: Str, rehearsal: Rehearsal) {
  for phrase in rehearsal.phrases() { expect screen.contains(phrase) }
  expect screen.contains(skip_key) == rehearsal.can_skip()
  if not rehearsal.is_walking() { return }
  lines = screen.lines()
  expect lines[lines.size - 7].trim_prefix("│").trim_suffix("│").trim() == rehearsal.last_step()
  expect_stage(screen, rehearsal.drawn())
}

fn expect_stage(screen: Str, rows: [Text]) {
  for i, row in rows { expect screen.lines()[3 + i].starts_with("│  {i + 1} {row}") }
}

// The model doesn't draw her way, so this returns the key that takes it away, if it's shown.
fn hide_way(edit rehearsal: Rehearsal) -> Text {
  if not rehearsal.has_full_help() { return "" }
  rehearsal.change_help()
  "h"
}

// Goes back to the list, and changes some ticks, leaving one at least.
fn choose_again(edit sitting: Sitting, edit rehearsal: Rehearsal, edit rng: random.Rng) {
  var ticks = rehearsal.ticks()
  rows = checklist(sitting.press("p"))
  expect rows.map(row => row.starts_with("[x]")) == ticks
  expect rows.map(row => copy row[4..]) == rehearsal.summary()
  kept = rng.below(ticks.size)
  for i in 0..ticks.size {
    is_wanted = i == kept or rng.below(2) == 0
    _ = sitting.press(if is_wanted == ticks[i] { down } else { " " + down })
    ticks[i] = is_wanted
  }

  rehearsal.practise(ticks)
}

test "every screen of a random rehearsal agrees with a plain model" (seed: u64) {
  set_time_limit(120s)
  var rng = random.new(seed)
  script = Script.new(edit rng)
  role = rng.below(model.cast.size)
  var sitting = Sitting(script.text), rehearsal = Rehearsal(script, role)
  sitting.resize((170, 24))
  if not script.long_moves.is_empty() { expect sitting.press("").contains("Before you start") }
  if sitting.app.screen is :report(_) { _ = sitting.press("\r") }

  var key = down.repeat(role) + begin
  while not rehearsal.is_finished() {
    rehearsal.start_walk()
    expect_as_modeled(sitting.press(key + hide_way(edit rehearsal)), rehearsal)

    // She mostly keeps to the director's route, so that some walks are clean.
    while rehearsal.is_walking() and rng.below(40) > 0 {
      if rng.below(20) == 0 {
        rehearsal.change_help()
        expect_as_modeled(sitting.press("h" + hide_way(edit rehearsal)), rehearsal)
      }

      if rng.below(6) == 0 {
        rehearsal.skip(sitting.plan)
        expect_as_modeled(sitting.press("n"), rehearsal)
        expect sitting.summary() == rehearsal.summary()
        continue
      }

      offset = if rng.below(8) > 0 {
        rehearsal.planned_step(sitting.plan)
      } else {
        arrows[rng.below(5)].0
      }

      (_, arrow) = arrows.first_where(each => each.0 == offset) else panic("a leap")
      rehearsal.take_step(sitting.plan, offset)
      expect_as_modeled(sitting.press(arrow), rehearsal)
      expect sitting.summary() == rehearsal.summary()
    }

    if not rehearsal.is_walking() {
      for i, rows in rehearsal.drawn_at_notes() {
        expect_stage(sitting.press(if i == 0 { "" } else { down }), rows)
      }
    }

    if rng.below(8) == 0 {
      choose_again(edit sitting, edit rehearsal, edit rng)
      key = "\r"
      continue
    }

    key = if rehearsal.is_walking() or (rehearsal.will_come_around() and rng.below(4) == 0) {
      "x"
    } else {
      "\r"
    }

    if key == "x" { rehearsal.set_aside() }
  }

  ending = sitting.press(key)
  for outcome in rehearsal.summary() { expect ending.contains("{outcome} ") }
}
