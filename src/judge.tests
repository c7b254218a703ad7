import ./samples { at, planned, walked }

// Ann's faults on each step that has any, after that step's number.
fn noted(scene: Str, steps: Str) -> List<(Size, List<Fault>)> {
  walked(planned(scene), steps).notes.map(note => (note.step, note.faults))
}

const corridor = "|....\nrole Ann at A1\nrole Ben at D1\ncue 9 (Dusk)\n"

test "walking into someone who's standing is a collision" {
  expect noted(corridor, ">>><") == [(3, [:collided(1)])]
}

test "so is standing in someone's way" {
  expect noted(corridor + "move Ben to B1", ">.<") == [(2, [:collided(1)])]
}

test "two people can't walk through each other" {
  expect noted(corridor + "move Ben to B1", ">>") == [(2, [:collided(1)])]
}

test "following on someone's heels isn't a collision" {
  expect noted("|....\nrole Ann at A1\nrole Ben at B1\ncue 9 (Dusk)\nmove Ben to D1", ">>")
    .is_empty()
}

test "the set and the edge of the stage stop her, and cost her the step" {
  scene = "|#.T\nrole Ann at B1\ncue 4 (Dusk)"
  expect noted(scene, "<>^.") == [
    (1, [:bumped(at("A1"))]),
    (2, [:bumped(at("C1"))]),
    (3, [:bumped(Square { column: 1, row: -1 })]),
  ]
  expect walked(planned(scene), "<>^.").marks_met == 1
}

const hall = """
  |.....
  |.....
  |.....
  seat the stalls at C5
  seat the box at E5
  role Ann at B3
  role Ben at C1

  """

test "crossing in front of a speaker hides him from each seat in turn" {
  expect noted(hall + "cue 9 Ben: Well.", ">>>") == [(1, [:hid_speaker(0)]), (2, [:hid_speaker(1)])]
}

test "a speaker is hidden where he is on that step" {
  expect noted(hall + "cue 9 Ben: Well.\nmove Ben to A1", "..")
    == [(1, [:hid_speaker(0)]), (2, [:hid_speaker(0)])]
}

test "she isn't blamed for standing before someone who isn't speaking" {
  expect noted(hall + each("cue 9 (Dusk)", "cue 9 Ann: Well."), ">>>").is_empty()
}

test "she isn't blamed for standing behind a speaker, or where no listed seat looks" {
  expect noted(hall.replace("Ben at C1", "Ben at C2") + "cue 9 Ben: Well.", "^^>>>").is_empty()
  expect noted("|..\n|..\nrole Ann at B2\nrole Ben at A1\ncue 9 Ben: Well.", "<.").is_empty()
}
