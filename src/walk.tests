import ./samples { at, planned, walked }

const study = """
  |....T
  |.....
  |.....
  role Ann at A1
  role Ben at A3
  cue 3 Ben: Come in.
    move Ann to C1
    move Ben to C3
  cue 1 Ann: Thank you.

  """

test "a mark is met whether she's early or just in time" {
  plan = planned(study)
  walk = walked(plan, each(">>..", ".>>.", ">.>."))
  expect walk.is_over(plan) and walk.marks_met == 2 and walk.notes.is_empty()
}

test "a mark that she reaches and leaves before its cue is missed" {
  walk = walked(planned(study), ">>>")
  expect walk.marks_met == 0
  expect walk.notes == [Note { cue: 0, step: 3, square: at("D1"), faults: [:missed_mark] }]
}

test "a mark that she reaches a step late is missed, but counts for the next line" {
  walk = walked(planned(study), "..>>")
  expect walk.marks_met == 1 and walk.notes.map(note => note.cue) == [0]
}

test "she has to stay on her mark through a line with no move" {
  walk = walked(planned(study), ">>.v")
  expect walk.marks_met == 1 and walk.notes.map(note => note.cue) == [1]
}

test "the others make their moves whatever she does" (steps: [Step; 4]) {
  plan = planned(study)
  var walk = Walk(plan, 0, 0)
  for i, step in steps {
    walk.take_step(plan, step)
    expect walk.figures(plan) == [walk.square, at(if i == 0 { "B3" } else { "C3" })]
  }
}

test "a later passage starts from the director's positions" {
  plan = planned(study + "passage Two\ncue 1 (Dusk)")
  expect Walk(plan, 0, 1).figures(plan) == [at("C1"), at("C3")]
}

test "a long move is given the steps that it needs" {
  plan = planned("|....\nrole Ann at A1\ncue 1 (Dawn)\nmove Ann to D1")
  expect not walked(plan, ">>").is_over(plan) and walked(plan, ">>>").marks_met == 1
}
