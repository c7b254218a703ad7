import ./console { begin, checklist, down, page_down, page_up, right }
import ./preview { Preview }
import ./samples { study, tea, two_passages }

// The report

test "a long move is reported before anything else" {
  var preview = Preview(study + "cue 2 Ann: Well.\nmove Ben to B1")
  screen = preview.press("")
  expect screen.contains("line 7     Too long: Ben needs 3 steps from E1 to B1, and has 2.")
  expect not screen.contains("Which part")
  expect preview.press("\r").contains("Which part")
}

test "every long move is shown, in order, however far she has to scroll" {
  count = each(2, 3, 40)
  var cues = "", expected = List<Text>()
  for i in 0..count {
    (from, to) = if i % 2 == 0 { ("E1", "B1") } else { ("B1", "E1") }
    cues.add("passage Part {i}\ncue 2 (Dusk)\nmove Ben to {to}\n")
    place = "line {8 + 3 * i}".pad_end(10)
    expected.push("{place} Too long: Ben needs 3 steps from {from} to {to}, and has 2.")
  }

  var preview = Preview(study + cues)
  expect preview.press("").contains("Before you start: {count} things")
  expect preview.scroll_through(expected) == expected
}

test "a long move is shown among the other warnings, whoever makes it" {
  cues = "seat the stalls at A6\ncue 1 Ann: Well.\nmove Ben to A3\ncue 9 (Dusk)\nmove Ann to A3"
  expected: List<Text> = [
    "line 8     Too long: Ben needs 6 steps from E1 to A3, and has 1.",
    "line 8     Sightline: Ben hides the speaker from the stalls, at A3 on",
    "line 10    Collision: Ann runs into Ben at A3 on step 1.",
  ]

  var preview = Preview(study + cues)
  expect preview.scroll_through(expected) == expected
}

// Picking a part

test "she picks her part beside the opening positions" {
  var preview = Preview(study + "cue 1 (Dawn)")
  screen = preview.press("")
  expect screen.contains("Study") and screen.contains("Which part is yours?")
  expect screen.contains("2 YOU · ░T░") and screen.contains("· Ben")
  expect preview.press(down).contains("2 Ann · ░T░")
}

test "she can take any part" {
  var preview = Preview(two_passages)
  expect preview.press(down + begin).contains("You are Ben")
  expect preview.press(down + down + " ").contains("A clean walk · 2 of 2 marks met")
}

// Choosing passages

test "she practises just the passages that she ticks" {
  var preview = Preview(tea)
  expect checklist(preview.press("\r")) == ["[x] One: not walked yet", "[x] Two: not walked yet"]
  expect checklist(preview.press("a" + down + " "))
    == ["[ ] One: not walked yet", "[x] Two: not walked yet"]
  screen = preview.press("\r")
  expect screen.contains("1  ·  · YOU") and screen.contains("1 passage to go")
  ending = preview.press("x")
  expect ending.contains("One: not walked yet") and ending.contains("Two: set aside")
  expect checklist(preview.press("p")) == ["[x] One: not walked yet", "[ ] Two: set aside"]
  expect checklist(preview.press(" ")) == ["[ ] One: not walked yet", "[ ] Two: set aside"]
}

test "a clears every tick or else ticks all, and Enter needs a tick" {
  var preview = Preview(tea)
  cleared = preview.press("\r a")
  expect cleared.count("[ ]") == 2 and preview.press("\r") == cleared
  expect preview.press("a").count("[x]") == 2
}

test "the list shows her usual help, and h changes it" {
  var preview = Preview(tea)
  for (key, level) in [("\r", "full"), ("h", "just your mark"), ("h", "off book")] {
    expect preview.press(key).contains("Your usual help: {level}")
  }

  expect preview.press("\r" + right + right + "\rhp").contains("Your usual help: full")
  expect preview.summary() == ["One: learned in 1 walk", "Two: not walked yet"]
}

test "every title and standing in a long list can be read at 50 by 20" (length: u8) {
  titles = List.filled_by(40, i => "far ".repeat((Int(length) + i) % 20) + "part_{i}")
  var preview = Preview(study + titles.map(title => "passage {title}\ncue 1 (Dusk)\n").join(""))
  preview.resize((50, 20))
  first = preview.press(begin + " \r".repeat(40) + "p")
  var screen = first
  for i in 0..40 {
    below = screen.cut_text("part_{i}:").1 else ""
    expect below.cut('[').0.contains("ready to try off book, after 1 walk")
    screen = preview.press(down)
  }

  for _ in 0..40 { screen = preview.press(page_up) }
  expect screen == first
}

test "the page keys reach a late passage" {
  var preview =
    Preview(study + List.filled_by(80, i => "passage P{i + 1}\ncue 1 (Dusk)\n").join(""))
  _ = preview.press("\ra")
  screen = preview.press(page_down.repeat(5) + " \r")
  expect screen.contains(" P80 ") and screen.contains("1 passage to go")
}
