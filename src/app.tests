// The rules of practice, as she meets them at the keys.
import ./console { begin, checklist, down, expect_stage, left, missing, right, skip_key, up }
import ./preview { Preview }
import ./samples { slow_tea, study, tea, two_passages }

// Coming around again

test "a missed mark is noted, and its passage comes around again" {
  var preview = Preview(two_passages)
  expect preview.press(begin + right + up).contains("✗ Missed your mark, B2.")
  notes = preview.press(down)
  expect notes.contains("This passage will come around again · 1 of 2 marks met")
  expect notes.contains("Cue 1, step 2: Missed your mark, B2.")

  expect preview.press("\r").contains("Parting")
  expect preview.press(down + "\r").contains("Arrival, again")
  _ = preview.press(right + left + right + "\r" + down + "\r" + right + "  \r")
  ending = preview.press(right + "  \r")
  expect ending.contains("Arrival: learned in 4 walks")
    and ending.contains("Parting: learned in 2 walks")
}

test "any one kind of note brings a passage around, however often she has walked it" {
  (keys, note, marks_met) = each(
    (" " + down, "step 2: Missed your mark, B2.", 0),
    (left + right, "step 1: Collided with Cy.", 1),
    (right + left, "step 1: Hid Ben from the stalls.", 1),
    (up + " ", "step 1: Walked into the furniture at B1.", 1),
  )
  set = "|.T.\n|...\n|...\nseat the stalls at C5\n"
  cast = "role Ann at B2\nrole Ben at C1\nrole Cy at A2\n"
  var preview = Preview(set + cast + "cue 2 Ben: Well.")
  _ = preview.press("\r")
  for _ in 0..12 {
    screen = preview.press("\r" + keys)
    expect screen.contains("This passage will come around again · {marks_met} of 1 mark met")
    expect screen.contains(note) and screen.count("Cue 1, step") == 1
  }

  expect preview.press("\r  \r  \r").contains("Opening: learned in 14 walks")
}

test "a walk counts from its first note, and only once" {
  var preview = Preview(study + "cue 4 (Dawn)")
  _ = preview.press(begin + " ")
  expect preview.summary() == ["Opening: not walked yet"]
  for _ in 0..3 {
    expect not preview.press(up).contains("Opening, again")
    expect preview.summary() == ["Opening: needs more practice, after 1 walk"]
  }
}

// Help, and learning off book

test "a clean walk with help comes around, and then starts off book" {
  var preview = Preview(tea)
  _ = preview.press("\r")
  for keys in [right + right, down] {
    notes = preview.press("\r" + keys)
    expect notes.contains("Now try it off book") and notes.contains("2 passages to go")
  }

  screen = preview.press("\r")
  expect screen.contains("Off book") and not screen.contains("[ ]") and not screen.contains("•")
  learned = preview.press(right + right)
  expect learned.contains("1 passage to go") and not learned.contains("Now try")
  expect preview.summary()
    == ["One: learned in 2 walks", "Two: ready to try off book, after 1 walk"]
}

test "a walk isn't off book if she has had help, even before her first step" {
  var preview = Preview(tea)
  expect preview.press(begin + "hh" + right + right + "\r").contains("Off book")
  expect preview.press("hhh").contains("Off book")
  _ = preview.press(down)
  expect preview.summary()
    == ["One: ready to try off book, after 1 walk", "Two: ready to try off book, after 1 walk"]
}

test "help in a passage that was ready lasts for that walk only, even after a note" {
  var preview = Preview(study + "cue 2 (Dawn)")
  expect preview.press(begin + "  \r").contains("Off book")
  with_mark = preview.press(each("hh" + up, up + "hh"))
  expect with_mark.contains("Stay at A2") and not with_mark.contains("next:")
  expect preview.press(" \r").contains("next: stand")
}

// Setting aside

test "a passage can be set aside as she walks it, or from its notes" {
  var preview = Preview(two_passages)
  ending = preview.press(begin + "x x")
  expect ending.contains("Arrival: set aside") and ending.contains("Parting: set aside")
}

test "a passage that she has just learned can't be set aside" {
  var preview = Preview(two_passages)
  clean = preview.press(begin + right + "  \rx" + right + "  ")
  expect clean.contains("A clean walk") and not clean.contains("set aside")
  expect preview.press("x") == clean
}

test "a learned passage that she leaves or sets aside stays learned, unless she had a note" {
  (keys, listed) = each(
    (right + "p", "[ ] One: learned in 1 walk"),
    (right + "xp", "[ ] One: learned in 1 walk"),
    (up + "p", "[x] One: needs more practice, after 2 walks"),
    (up + "xp", "[ ] One: set aside"),
    ("h" + right + right + "p", "[x] One: ready to try off book, after 2 walks"),
  )
  var preview = Preview(tea)
  _ = preview.press("\rhh\r" + right + right + "p \r")
  expect checklist(preview.press(keys)) == [listed, "[x] Two: not walked yet"]
}

// Holding

test "Enter holds her position as far as the cue, and no farther" {
  var preview = Preview(study + "cue 3 (Dawn)\ncue 5 (Noon)")
  _ = preview.press(begin + "\r")
  expect preview.wait(1).contains("2 steps to the cue")
  screen = preview.wait(9)
  expect screen.contains("✓ On your mark.") and screen.contains("5 steps to the cue")
}

test "a hold lasts to the end of a long line" {
  var preview = Preview(study + "cue 45 (Dawn)\ncue 5 (Noon)")
  _ = preview.press(begin + "\r")
  expect preview.wait(44).contains(" 1 step to the cue")
  screen = preview.wait(9)
  expect screen.contains("✓ On your mark.") and screen.contains("○○○○○  5 steps to the cue")
}

test "a step of her own ends a hold" {
  var preview = Preview(study + "cue 9 (Dawn)")
  _ = preview.press(begin + "\r")
  _ = preview.wait(2)
  _ = preview.press(down)
  expect preview.wait(9).contains("6 steps to the cue")
}

test "going back to the list ends a hold" {
  var preview = Preview(study + "cue 9 (Dawn)")
  _ = preview.press(begin + "\rp\r")
  expect preview.wait(3).contains("9 steps to the cue")
}

// Skipping

test "n skips to her next move, and then to the end of the walk, but no farther" {
  var preview = Preview(slow_tea)
  screen = preview.press(begin + "n")
  expect missing(screen, ["Cue 3 of 5", "○○  2 steps to the cue", "Go to C1"]) == []
  expect_stage(screen, ["YOU • [ ] ·  · ", " ·  · Bob ·  · "])

  notes = preview.press(right + right + "n")
  expect missing(notes, ["A clean walk · 5 of 5 marks met", "Now try it off book"]) == []
  expect preview.press("n") == notes and preview.press("\r").contains("Bob: Sit.")
  expect preview.summary()[0] == "One: ready to try off book, after 1 walk"
}

test "n works from partway through a line, and not on one with a move" {
  var preview = Preview(slow_tea)
  screen = preview.press("\rh\r n")
  expect missing(screen, ["Cue 3 of 5", "2 steps to the cue", skip_key]) == [skip_key]
  expect preview.press("n") == screen

  halfway = preview.press(right)
  expect missing(halfway, ["1  · YOU[ ]", "1 step to the cue"]) == []
  expect preview.press("n") == halfway
  expect missing(preview.press(right), ["Cue 4 of 5", skip_key]) == []
}

test "n does nothing on a line whose move she has already made" {
  var preview = Preview(study + "cue 3 (Dawn)\nmove Ann to B2")
  screen = preview.press(begin + right)
  expect not screen.contains(skip_key) and preview.press("n") == screen
}

test "n does nothing off book, until she turns help on" {
  var preview = Preview(slow_tea)
  screen = preview.press("\rhh\r")
  expect missing(screen, ["Cue 1 of 5", "3 steps to the cue", skip_key]) == [skip_key]
  expect preview.press("n") == screen
  _ = preview.press("     " + right + right + "     ")
  expect preview.summary()[0] == "One: learned in 1 walk"

  expect preview.press("p \rhn").contains("Cue 3 of 5")
  _ = preview.press(right + right + "n")
  expect preview.summary()[0] == "One: ready to try off book, after 2 walks"
}

test "off book, a line with a move looks just like one without, whatever n does" {
  (window, keys) = (each((50, 20), (80, 24), (100, 24)), each("\rhh\r", begin + "hh"))
  var still = Preview(study + "cue 3 (Dawn)")
  var moving = Preview(study + "cue 3 (Dawn)\nmove Ann to B2")
  still.resize(window)
  moving.resize(window)
  for key in [keys, "n", "\rn"] { expect still.press(key) == moving.press(key) }
  screen = still.wait(2)
  expect screen == moving.wait(2) and screen.contains("1 step to the cue")
}

test "n does nothing outside a walk" {
  var preview = Preview(study + "cue 1 Ann: Well.\nmove Ben to C1")
  for key in ["", "\r", "\r", "\r  ", "x"] {
    screen = preview.press(key)
    expect not screen.contains(skip_key) and preview.press("n") == screen
  }
}

test "a skip ends a hold" {
  var preview = Preview(slow_tea)
  _ = preview.press(begin + "\r")
  _ = preview.wait(each(0, 1))
  screen = preview.press("n")
  expect missing(screen, ["Cue 3 of 5", "2 steps to the cue"]) == [] and preview.wait(5) == screen
}

test "n doesn't end a hold on a line with a move" {
  var preview = Preview(study + "cue 9 (Dawn)\nmove Ann to B2")
  _ = preview.press(begin + right + "\rn")
  expect preview.wait(2).contains("6 steps to the cue")
}

test "a note from before a skip stays" {
  var preview = Preview(slow_tea)
  notes = preview.press(begin + up + "n" + right + right + "n")
  expect notes.contains("This passage will come around again · 5 of 5 marks met")
  expect notes.contains("Cue 1, step 1: Nearly walked off the stage.")
  expect notes.count(", step ") == 1
  expect preview.summary()[0] == "One: needs more practice, after 1 walk"
}

test "the others make their moves as she skips, in any part" {
  var preview = Preview(slow_tea)
  expect missing(preview.press(down + begin + "n"), ["Cue 2 of 5", "Go to C2"]) == []
  notes = preview.press(left + left + "n")
  expect notes.contains("A clean walk · 5 of 5 marks met")
  expect_stage(notes, [" ·  · Ann ·  · ", " ·  · YOU ·  · "])
}

test "marks that she skips while she's off them are missed, and the walk counts then" {
  var preview = Preview(slow_tea)
  screen = preview.press(begin + right + "n")
  expect missing(screen, ["Cue 3 of 5", "✗ Missed your mark, A1.", "1  · YOU[ ]"]) == []
  expect preview.summary()[0] == "One: needs more practice, after 1 walk"
  expect preview.press(right + " n").contains("come around again · 3 of 5 marks met")
  expect preview.summary()[0] == "One: needs more practice, after 1 walk"
}
