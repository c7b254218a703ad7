import ./console { begin, missing, not_saving, skip_key }
import ./preview { Preview }
import ./samples { knock, slow_tea, tea }

// How many rows the names of the keys take, at the foot of a walk or the list.
fn key_rows(screen: Str) -> Size {
  screen.lines().count(line => line.contains("space ") or line.contains("q quit"))
}

test "every key is named in full, at any width" {
  var preview = Preview(tea)
  preview.resize((each(50..=80), 20))
  list = preview.press("\r")
  expect missing(list, ["space tick", "a clear all", "your mark)"]) == []
  expect missing(list, ["h help", "enter practise", "q quit"]) == []

  walking = preview.press("\r")
  expect missing(walking, ["space stand", "enter hold"]) == []
  expect missing(walking, ["h less help", "x set aside", "p list", "q quit"]) == []
}

test "every key is named in full when n is among them, saving or not" {
  var preview = Preview(slow_tea)
  preview.resize((each(50..=92), each(20, 24)))
  preview.is_saving = each(true, false)
  screen = preview.press(begin)
  expect missing(screen, ["←↑↓→ step", "space stand", "enter hold", skip_key]) == []
  expect missing(screen, ["h less help", "x set aside", "p list", "q quit"]) == []
  expect screen.contains(not_saving) == not preview.is_saving
}

test "the keys take a second row when those of a walk with full help don't fit in one" {
  (move, keys, width) = each(
    ("", begin, 89),
    ("", begin + "h", 89),
    ("", begin + "hh", 76),
    ("move Ann to B1", begin, 76),
    ("", "\r", 76),
  )
  var preview = Preview(knock + move)
  preview.resize((width, 24))
  screen = preview.press(keys)
  expect key_rows(screen) == 1 and screen.contains(skip_key) == (width == 89)
  preview.resize((width - 1, 24))
  expect key_rows(preview.press("")) == 2
}

test "in a walk h is named for what it changes to, and in the list it's always help" {
  var preview = Preview(knock)
  for (key, name) in [(begin, "less help"), ("h", "off book"), ("h", "help"), ("h", "less help")] {
    expect preview.press(key).contains("h {name}  x set aside")
  }

  for key in ["p", "h", "h"] { expect preview.press(key).contains("h help  enter practise") }
}
