import random
import ./console { begin, down, up }
import ./preview { Preview }
import ./samples { dozen, lined_up }

// The rows of the legend that aren't blank.
fn legend_rows(screen: Str) -> List<Text> {
  screen.lines()
    .filter_map(line => line.cut_last_text("││").1)
    .map(row => copy row.trim_suffix("│").trim())
    .filter(row => not row.is_empty())
}

test "a legend that's too short for the cast has the speaker, and the numbered figures" {
  // With no move, she has n among her keys, which then take a second row.
  (move, height) = each(("\nmove Ann to A2", 24), ("", 25))
  var preview = Preview(lined_up(dozen) + "cue 2 Lee: Hello" + move)
  preview.resize((80, height))
  expect legend_rows(preview.press(begin)) == [
    "YOU Ann",
    "Lee Lee speaks",
    "10  Mr Pym",
    "11  Mrs Pym",
    "Bob Bob",
    "Cyd Cyd",
    "Dee Dee",
    "Eve Eve",
    "Fay Fay",
    "and 3 more",
    "[ ] your mark",
    "•  a way there",
    "×  hides the speaker",
  ]
}

test "the legend gives up a row to the keys when n is among them" {
  var preview = Preview(lined_up(dozen) + "cue 2 Lee: Hello")
  expect legend_rows(preview.press(begin))[7..10] == ["Eve Eve", "and 4 more", "[ ] your mark"]
}

test "the legend accounts for any cast, at any height and with any help" (seed: u64) {
  var rng = random.new(seed), pool = dozen + ["YOUTH", "Guard 2", "Max", "Ned", "Oz", "Pat"]
  rng.shuffle(edit pool)
  names = pool[..1 + rng.below(pool.size)]
  (you, speaker) = (names[rng.below(names.size)], names[rng.below(names.size)])
  has_both_pyms = names.has("Mr Pym") and names.has("Mrs Pym")
  var by_need: List<Text> = [you]
  by_need.push_unique(speaker)
  for name in names {
    if name == "YOUTH" or (has_both_pyms and name.ends_with("Pym")) { by_need.push_unique(name) }
  }

  for name in names { by_need.push_unique(name) }

  var preview = Preview(lined_up(names) + "cue 1 {speaker}: Hello")
  preview.resize((80, 20 + rng.below(12)))
  _ = preview.press(down.repeat(names.find(you) else panic("she's in the cast")))

  // She sees it with each kind of help, and then beside her note for walking off the stage.
  for key in [begin, "h", "h", up] {
    screen = preview.press(key)
    signs = ["your mark", "a way there", "hides the speaker"].filter(sign => screen.contains(sign))
    rows = legend_rows(screen).filter(row => not signs.any(sign => row.ends_with(sign)))
    room = screen.count("││") - signs.size
    listed = rows.map(row => {
      copy (names.first_where(name => row.trim_suffix(" speaks").ends_with(" {name}")) else row)
    })

    if names.size <= room {
      expect listed == names
    } else {
      expect listed == by_need[..room - 1] + ["and {names.size - (room - 1)} more"]
    }
  }
}
