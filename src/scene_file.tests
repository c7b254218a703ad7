import ./square { Square }

fn at(name: Str) -> Square { Square.from_name(name) else panic("that isn't a square") }

// Returns what's wrong with a file, after the number of its line.
fn mistake_in(text: Str) -> Text {
  _ = read(text) catch e {
    return if e.line_number is some(number) { "{number}: {e.message}" } else { e.message }
  }

  "nothing"
}

test "a set is read from its drawing" {
  scene = read("# A comment\r\nTitle  The   Will\r\n\r\n  |#.T|\r\n  | ...\r\n")
  expect scene.title == "The Will"
  expect (scene.stage.columns, scene.stage.rows) == (4, 2)
  expect ["A1", "B1", "C1", "D1", "A2", "D2"].map(name => scene.stage.tile(at(name)))
    == [:wall, :floor, :furniture('T'), :outside, :outside, :floor]
}

test "a mistake in the set is reported with its line" {
  expect mistake_in("|..\n|.?")
    == "2: a set is drawn with dots, #, letters and spaces, but not \"?\""
  expect mistake_in("|..\nexit left") == "2: a line can't begin with \"exit\""
  expect mistake_in(each("", "|##|")) == "the scene has no set with a floor to walk on"
}

test "any text is read or refused" (text: Text) { _ = mistake_in(text) }
