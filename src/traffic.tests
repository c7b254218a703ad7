import random
import ./model { Script }
import ./samples { at, planned }
import ./sightline { hides }

// The squares of a role's route on the first cue.
fn way(scene: Str, role: Size) -> Text {
  planned(scene).passages[0][0].routes[role].squares.map(square => square.name()).join(" ")
}

const room = "|...\n|...\n|...\n"

test "someone with steps to spare goes around someone who's standing" {
  scene = room
    + "role Ann at A1\nrole Ben at B1\ncue {each(4, 70_000_000_000_000_000)} (Dusk)\nmove Ann to C1"
  expect way(scene, 0) == "A1 A2 B2 C2 C1" and way(scene, 1) == "B1"
}

test "with none to spare, the mark comes first" {
  expect way(room + "role Ann at A1\nrole Ben at B1\ncue 3 (Dusk)\nmove Ann to C1", 0) == "A1 B1 C1"
}

test "someone whose mark is in a doorway lets another through first" {
  scene =
    "|#.##\n|....\nrole Ann at B1\nrole Ben at D2\ncue 3 (Dusk)\nmove Ann to B2\nmove Ben to A2"
  expect way(scene, 0) == "B1 B1 B1 B2" and way(scene, 1) == "D2 C2 B2 A2"
}

test "people pass behind a speaker, and not in front" {
  scene =
    room + "seat the stalls at B6\nrole Ann at A3\nrole Ben at B2\ncue 6 Ben: Well.\nmove Ann to C3"
  expect way(scene, 0) == "A3 A2 A1 B1 C1 C2 C3"
}

test "nobody goes out of their way for a speaker who's behind a slanting wall" {
  set = "|.#..\n|#...\n|....\n|....\nseat the aisle at F6\nrole Ann at B3\nrole Ben at A1\n"
  expect way(set + "cue 9 Ben: Well.\nmove Ann to D3", 0) == "B3 C3 D3"
}

test "a speaker passes in front of someone who's standing, and not behind" {
  scene =
    room + "seat the stalls at B6\nrole Ann at B2\nrole Ben at A1\ncue 6 Ben: Well.\nmove Ben to C1"
  expect way(scene, 1) == "A1 A2 A3 B3 C3 C2 C1"
}

test "if a speaker has to be hidden, people still don't collide" {
  scene = "|...\n|...\nseat the stalls at B6\nrole Ann at A1\nrole Ben at B1\ncue 4 Ben: Well.\nmove Ann to C1"
  expect way(scene, 0) == "A1 A2 B2 C2 C1"
}

test "when two people's ways cross, it's the speaker who has right of way" {
  cast = "role Ann at A2\nrole Ben at B1\n"
  moves = "move Ann to C2\nmove Ben to B3"
  expect way(room + cast + "cue 3 Ann: Well.\n" + moves, 0) == "A2 B2 C2"
  expect way(room + cast + "cue 3 Ben: Well.\n" + moves, 1) == "B1 B2 B3"
}

test "once she's late, she waits for someone to pass" {
  cast = "role Ann at B1\nrole Ben at A2\n"
  plan = planned("|#.#\n|...\n|#.#\n{cast}cue 2 (Dusk)\nmove Ann to B3\nmove Ben to C2")
  shown = advice(plan.scene, plan.passages[0][0], 0, at("B1"), 0)
  expect shown.squares == [at("B1"), at("B1"), at("B2"), at("B3")]
}

test "in the end, nobody with a move can do better alone" (seed: u64) {
  var rng = random.new(seed)
  plan = planned(Script.new(edit rng).text)
  for staging in plan.passages.flat_map(passage => passage) {
    for role, need in staging.needs {
      if need > 0 { expect better_route(plan.scene, staging, role) is none }
    }
  }
}

test "wherever she strays to, her way is clear if any is, and late only if it has to be" (
  seed: u64,
) {
  var rng = random.new(seed)
  script = Script.new(edit rng)
  plan = planned(script.text)
  passage = rng.below(plan.passages.size)
  for cue, staging in plan.passages[passage] {
    (role, taken) = (rng.below(model.cast.size), rng.below(staging.steps))
    mark = staging.cue.marks[role]
    for square in plan.scene.stage.floor {
      from = (square.column, square.row)
      crossing = script.crossing(plan, passage, cue, role, from, taken)
      shown = advice(plan.scene, staging, role, square, taken)
      if crossing.soonest() is some(soonest) {
        expect crossing.is_clear(shown.squares.map(each => (each.column, each.row)))
        expect shown.steps() <= max(staging.steps - taken, soonest)
      } else {
        expect shown.steps() == model.fewest_steps(from, (mark.column, mark.row))
      }
    }
  }
}

// Tries each kind of way in turn, and asks the judge about every step, however long that takes.
fn plain_advice(scene: Scene, staging: Staging, role: Size, from: Square, taken: Size) -> Route? {
  (to, settled_step) = (staging.cue.marks[role], staging.settled_step())
  for (last_step, is_fussy) in [
    (staging.steps, true),
    (staging.steps, false),
    (Size.largest(), false),
  ] {
    errand = Errand { from, to, first_step: taken, last_step, settled_step }
    found = quickest(scene.stage, errand, (number, before, after) => {
      faults =
        judge.faults(scene, staging, Stride { role, number, from: before, aim: after, to: after })
      is_hidden = staging.cue.speaker == role
        and List.filled_by(staging.routes.size, other => other).any(other => {
          square = staging.position(other, number)
          other != role and scene.seats.any(seat => hides(scene.stage, seat.square, after, square))
        })

      if is_fussy {
        faults.is_empty() and not is_hidden
      } else {
        not faults.any(fault => fault is :collided(_))
      }
    })

    if found is not none { return found }
  }

  shortest(scene.stage, from, to)
}

test "wherever she strays to, she's shown just the way that a plain search finds" (seed: u64) {
  var rng = random.new(seed)
  plan = planned(Script.new(edit rng).text)
  for staging in plan.passages[rng.below(plan.passages.size)] {
    (role, taken) = (rng.below(model.cast.size), rng.below(staging.steps))
    for square in plan.scene.stage.floor {
      expect advice(plan.scene, staging, role, square, taken)
        == plain_advice(plan.scene, staging, role, square, taken)
    }
  }
}
