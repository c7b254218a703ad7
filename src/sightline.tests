import random
import ./model
import ./samples { at, planned }
import ./stage { Tile }

fn crossed(seat: Str, speaker: Str) -> Text {
  var names = List<Text>()
  for row in 0..8 {
    for column in 0..8 {
      square = Square { column, row }
      if crosses(at(seat), at(speaker), square) { names.push(square.name()) }
    }
  }

  names.join(" ")
}

test "a sightline runs from the seat to the speaker, and no farther" {
  expect crossed("C5", "C2") == "C2 C3 C4 C5"
  expect crossed("A3", "C3") == "A3 B3 C3"
  expect crossed("A3", "B1") == "B1 A2 B2 A3"
}

test "a sightline that only touches a square's corner isn't blocked there" {
  expect crossed("A4", "D1") == "D1 C2 B3 A4"
  expect crossed("A4", "B1") == "B1 B2 A3 A4"
}

test "a seat at the far end of the numbers doesn't overflow" {
  expect crosses(at("B70000000000000000"), at("C1"), at("C2"))
  expect not crosses(at("ZZZZZZZZZZZ70000000000000000"), at("C1"), at("A8"))
}

test "she can't hide a speaker whom a wall hides already, but furniture hides nobody" {
  stage = planned("|..\n|#T\n|..\nrole Ann at A1\ncue 1 (Dusk)").scene.stage
  expect not hides(stage, at("A5"), at("A1"), at("A3"))
  expect hides(stage, at("B5"), at("B1"), at("B3"))
}

test "a sightline that touches two walls, each at a corner of its own, is open" {
  stage = planned("|.#.\n|...\n|.#.\n|....\nrole Ann at A1\ncue 1 (Dusk)").scene.stage
  expect hides(stage, at("F6"), at("A1"), at("D4"))
}

test "among any walls, and from any side, she hides just whom a plain model says" (seed: u64) {
  var rng = random.new(seed), stage = Stage.new()
  for _ in 0..6 {
    stage.add_row(List.filled_by(6, _ => if rng.below(4) == 0 { Tile.wall } else { Tile.floor }))
  }

  walls = stage.walls.keys().map(wall => (wall.column, wall.row))
  seat = Square { column: rng.below(8), row: rng.below(8) }
  for speaker in stage.floor {
    for square in stage.floor {
      expect hides(stage, seat, speaker, square) == model.hides_among(
        walls,
        (seat.column, seat.row),
        (speaker.column, speaker.row),
        (square.column, square.row),
      )
    }
  }
}
