import random
import ./model { Script }
import ./samples { at, planned, walked }

const welcome = """
  |....T
  |.....
  |.....
  role Ann at A1
  role Ben at A3
  cue 3 Ben: Come in.
    move Ann to C1
    move Ben to C3
  cue 1 Ann: Thank you.

  """

test "a mark is met whether she's early or just in time" {
  plan = planned(welcome)
  walk = walked(plan, each(">>..", ".>>.", ">.>."))
  expect walk.is_over(plan) and walk.marks_met == 2 and walk.notes.is_empty()
}

test "a mark that she reaches and leaves before its cue is missed" {
  walk = walked(planned(welcome), ">>>")
  expect walk.marks_met == 0
  expect walk.notes == [Note { cue: 0, step: 3, square: at("D1"), faults: [:missed_mark] }]
}

test "a mark that she reaches a step late is missed, but counts for the next line" {
  walk = walked(planned(welcome), "..>>")
  expect walk.marks_met == 1 and walk.notes.map(note => note.cue) == [0]
}

test "she has to stay on her mark through a line with no move" {
  walk = walked(planned(welcome), ">>.v")
  expect walk.marks_met == 1 and walk.notes.map(note => note.cue) == [1]
}

test "the others make their moves whatever she does" (steps: [Step; 4]) {
  plan = planned(welcome)
  var walk = Walk(plan, 0, 0)
  for i, step in steps {
    walk.take_step(plan, step)
    expect walk.figures(plan) == [walk.square, at(if i == 0 { "B3" } else { "C3" })]
  }
}

test "a later passage starts from the director's positions" {
  plan = planned(welcome + "passage Two\ncue 1 (Dusk)")
  expect Walk(plan, 0, 1).figures(plan) == [at("C1"), at("C3")]
}

test "a long move is given the steps that it needs" {
  plan = planned("|....\nrole Ann at A1\ncue 1 (Dawn)\nmove Ann to D1")
  expect not walked(plan, ">>").is_over(plan) and walked(plan, ">>>").marks_met == 1
}

// Ann has a move only on the third line. Ben crosses the front of the stage, and then comes back.
const crossing = """
  |.....
  |.....
  role Ann at B1
  role Ben at A2
  cue 6 Ben: Anyone home?
    move Ben to E2
  cue 2 Ben: No one.
    move Ann to B1
  cue 2 Ben: There you are.
    move Ann to C1
  cue 1 Ben: Goodbye.
    move Ben to A2

  """

fn skipped(plan: Plan, steps: Str) -> Walk {
  var walk = walked(plan, steps)
  walk.skip_to_move(plan)
  walk
}

test "a skip stops at the start of her next move, and a move to where she is isn't one" {
  plan = planned(crossing)
  walk = skipped(plan, ".".repeat(each(0..8)))
  expect (walk.cue, walk.step, walk.marks_met) == (2, 0, 2) and walk.notes.is_empty()
  expect walk.figures(plan) == [at("B1"), at("E2")]
}

test "nothing is skipped on a line with a move, even once she has made it" {
  plan = planned(crossing)
  steps = "........" + each("", ">")
  expect skipped(plan, steps) == walked(plan, steps)
}

test "a skip with no move left ends the walk, even on a stretched line" {
  plan = planned(crossing)
  walk = skipped(plan, "........>.")
  expect walk.is_over(plan) and walk.marks_met == 4 and walk.notes.is_empty()
}

test "a skip off her mark misses it on each line" {
  walk = skipped(planned(crossing), "<")
  expect (walk.cue, walk.square, walk.marks_met) == (2, at("A1"), 0)
  expect walk.notes == [
    Note { cue: 0, step: 6, square: at("A1"), faults: [:missed_mark] },
    Note { cue: 1, step: 2, square: at("A1"), faults: [:missed_mark] },
  ]
}

test "a skip notes someone who walks into her, and each step on which she hides him" {
  plan = planned(
    "|.\n|.\n|.\nseat the stalls at A6\nrole Ann at A2\nrole Ben at A3\n"
      + "cue 4 Ben: Excuse me.\nmove Ben to A1"
  )
  walk = skipped(plan, "")
  expect walk.marks_met == 1 and walk == walked(plan, "....")
  expect walk.notes.map(note => note.faults[0])
    == [:collided(1), :hid_speaker(0), :hid_speaker(0), :hid_speaker(0)]
}

test "a line of a trillion steps is skipped at once" {
  walk = skipped(planned(crossing.replace("cue 6", "cue 1000000000000")), "")
  expect (walk.cue, walk.step, walk.marks_met) == (2, 0, 2) and walk.notes.is_empty()
}

test "from anywhere in a random scene, a skip is the same as standing for each step" (seed: u64) {
  var rng = random.new(seed)
  plan = planned(Script.new(edit rng).text)
  role = rng.below(model.cast.size)
  for passage, stagings in plan.passages {
    var walk = Walk(plan, role, passage)
    while not walk.is_over(plan) {
      var stood = copy walk, skipper = copy walk
      while stagings.get(stood.cue) is some(staging)
          and staging.position(role, 0) == staging.cue.marks[role] {
        stood.take_step(plan, :stay)
      }

      skipper.skip_to_move(plan)
      expect skipper == stood
      walk.take_step(plan, if rng.below(2) == 0 { :stay } else { Step.all[rng.below(5)] })
    }
  }
}
