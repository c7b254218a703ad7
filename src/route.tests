import ./samples { at }
import ./stage { Tile }

fn stage_of(rows: [Str]) -> Stage {
  var stage = Stage.new()
  for row in rows {
    stage.add_row(row.char_list().filter_map(symbol => Tile.drawn_as(symbol)))
  }

  stage
}

fn names(route: Route?) -> Text {
  route.map(found => found.squares.map(s => s.name()).join(" ")) else "none"
}

test "a route goes around the furniture" {
  expect names(shortest(stage_of([".T.", "..."]), at("A1"), at("C1"))) == "A1 A2 B2 C2 C1"
}

test "an open stage is crossed on the diagonal" {
  expect names(shortest(stage_of(["...", "...", "..."]), at("A1"), at("C3"))) == "A1 B1 B2 C2 C3"
}

test "there's no route through a wall, or between two corners" {
  expect shortest(stage_of([".#", "T."]), at("A1"), at("B2")) is none
}

test "someone who has arrived stays there" {
  route = Route { squares: [at("A1"), at("B1")] }
  expect [0, 1, 9].map(step => route.at(step).name()) == ["A1", "B1", "B1"]
}

// The fewest steps across a 4 by 3 stage, found by spreading out from `from` a step at a time.
fn fewest_steps(is_floor: [Bool], from: Int, to: Int) -> Int? {
  var reached: List<Int> = [from]
  for steps in 0..12 {
    if reached.has(to) { return steps }
    reached = List.filled_by(12, i => i).filter(i => {
      is_floor[i] and reached.any(j => (i % 4 - j % 4).abs() + (i / 4 - j / 4).abs() <= 1)
    })
  }

  none
}

test "on every 4 by 3 stage, a route has the fewest steps there can be" {
  for layout in 0..1 << 12 {
    is_floor = List.filled_by(12, i => ((layout >> i) & 1) == 1)
    var stage = Stage.new()
    for row in is_floor.chunks(4) {
      stage.add_row(row.map(is_open => if is_open { Tile.floor } else { Tile.wall }))
    }

    for (from, to) in [(0, 11), (1, 2), (4, 7), (5, 3), (9, 1), (6, 6)] {
      if not (is_floor[from] and is_floor[to]) { continue }
      route = shortest(
        stage,
        Square { column: from % 4, row: from / 4 },
        Square { column: to % 4, row: to / 4 },
      )
      expect route.map(found => Int(found.steps())) == fewest_steps(is_floor, from, to)
    }
  }
}
