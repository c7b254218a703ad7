import ./samples { at, planned, walked }

// Ann's faults on each step that has any, after that step's number.
fn noted(scene: Str, steps: Str) -> List<(Size, List<Fault>)> {
  walked(planned(scene), steps).notes.map(note => (note.step, note.faults))
}

const corridor = "|....\nrole Ann at A1\nrole Ben at D1\ncue 9 (Dusk)\n"

test "walking into someone who's standing is a collision" {
  expect noted(corridor, ">>><") == [(3, [:collided(1)])]
}

test "so is standing in someone's way" {
  expect noted(corridor + "move Ben to B1", ">.<") == [(2, [:collided(1)])]
}

test "two people can't walk through each other" {
  expect noted(corridor + "move Ben to B1", ">>") == [(2, [:collided(1)])]
}

test "following on someone's heels isn't a collision" {
  expect noted("|....\nrole Ann at A1\nrole Ben at B1\ncue 9 (Dusk)\nmove Ben to D1", ">>")
    .is_empty()
}

test "the set and the edge of the stage stop her, and cost her the step" {
  scene = "|#.T\nrole Ann at B1\ncue 4 (Dusk)"
  expect noted(scene, "<>^.") == [
    (1, [:bumped(at("A1"))]),
    (2, [:bumped(at("C1"))]),
    (3, [:bumped(Square { column: 1, row: -1 })]),
  ]
  expect walked(planned(scene), "<>^.").marks_met == 1
}
