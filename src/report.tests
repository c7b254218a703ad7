import random
import ./model { Script }
import ./samples { planned }
import ./scene_file { Mistake }

const office = "|.T..\n|....\n|....\nplace desk at C1\nrole Ann at A1\nrole Ben at A3\n"

fn reported(cues: Str) -> List<Text> {
  warnings(planned(office + cues)).map(warning => "{warning.line_number}: {warning.message}")
}

test "a move that just fits isn't reported" {
  expect reported("cue 4 Ann: Well.\nmove Ann to desk").is_empty()
}

test "a move that's too long only because of the furniture is reported" {
  expect reported("cue 3 Ann: Well.\nmove Ann to desk")
    == ["7: Too long: Ann needs 4 steps from A1 to desk (C1), and has 3. Practice allows 4."]
}

test "every long move is reported, from where the cue before left that role" {
  cues = "cue 1 (Dawn)\nmove Ben to B3\npassage Two\ncue 1 (Noon)\nmove Ben to D3\nmove Ann to desk"
  expect reported(cues) == [
    "10: Too long: Ann needs 4 steps from A1 to desk (C1), and has 1. Practice allows 4.",
    "10: Too long: Ben needs 2 steps from B3 to D3, and has 1. Practice allows 4.",
  ]
}

test "a mark that can't be reached at all is a mistake in the file" {
  expect planned("|.#.\nrole Ann at A1\ncue 9 (Dawn)\nmove Ann to C1") fails Mistake {
    line_number: 3,
    message: "the set leaves Ann no way to C1",
  }
}

test "a move that someone standing in the way makes too long is reported" {
  expect reported("cue 2 (Dawn)\nmove Ann to A2\nmove Ben to B2\ncue 3 (Noon)\nmove Ann to C2")
    == ["10: Collision: Ann runs into Ben at B2 on step 1."]
}

test "two people on one mark are reported once" {
  expect reported("cue 9 (Dawn)\nmove Ann to A3")
    == ["7: Collision: Ann runs into Ben at A3 on step 2."]
}

test "a mark that hides the speaker is reported" {
  expect reported("seat the stalls at A6\ncue 9 Ann: Well.")
    == ["8: Sightline: Ben hides the speaker from the stalls, at A3 on step 1."]
}

test "however many passages there are, each starts from where the one before left off" {
  corridor = "|.........\nrole Ann at A1\n"
  var shuffles = ""
  for square in ["B1", "C1", "D1", "E1", "F1", "G1"] {
    shuffles.add("passage To {square}\ncue 1 (Dusk)\nmove Ann to {square}\n")
  }

  found = warnings(planned(corridor + shuffles + "passage Back\ncue 1 (Dawn)\nmove Ann to A1"))
  expect found.map(warning => warning.message)
    == ["Too long: Ann needs 6 steps from G1 to A1, and has 1. Practice allows 6."]
}

test "a random scene reports just the long moves and clashes that a plain model finds" (seed: u64) {
  var rng = random.new(seed)
  script = Script.new(edit rng)
  plan = planned(script.text)
  found = warnings(plan).map(warning => "{warning.line_number}: {warning.message}")
  expect found.filter(warning => warning.contains("Too long")) == script.long_moves
  expect found.filter(warning => not warning.contains("Too long")) == script.clashes(plan)
}
