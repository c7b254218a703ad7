// Ways across the stage.
import ./square { Square, Step }
import ./stage { Stage }

// Where someone is at the start, and after each step. After its last square they stand still.
pub data Route { squares: List<Square> } where squares.size > 0

pub fn Route.steps(self) -> Size { @squares.size - 1 }

pub fn Route.at(self, step: Size) -> Square { @squares[min(step, @steps())] }

pub fn Route.end(self) -> Square { @squares[@steps()] }

pub spec fn leads(stage: Stage, route: Route, from: Square, to: Square) -> Bool {
  route.squares[0] == from
    and route.squares[route.squares.size - 1] == to
    and every i in 1..route.squares.size {
      stage.floor.has(route.squares[i]) and is_one_step(route.squares[i - 1], route.squares[i])
    }
}

pub spec fn is_one_step(a: Square, b: Square) -> Bool {
  (a.column - b.column).abs() + (a.row - b.row).abs() <= 1
}

// A route around the set with the fewest steps, or none if the set leaves no way through.
pub fn shortest(stage: Stage, from: Square, to: Square) -> Route? {
  claim if result is some(route) { leads(stage, route, from, to) }

  distances = distances_to(stage, to, from)
  var squares: List<Square> = [from], here = from
  while here != to {
    invariant squares.size > 0 and squares[0] == from and squares[squares.size - 1] == here
    invariant every i in 1..squares.size {
      stage.floor.has(squares[i]) and is_one_step(squares[i - 1], squares[i])
    }

    distance = try distances.get(here)
    closer = Step.all
      .map(step => here.after(step))
      .filter(next => stage.floor.has(next) and distances.get(next) == distance - 1)

    // People cross on the diagonal, so close the wider gap first.
    here = closer.min_by(next => max((next.column - to.column).abs(), (next.row - to.row).abs()))
      else panic("a square with a distance has a neighbor that's closer")
    squares.push(here)
  }

  Route { squares }
}

// Searches breadth first, and stops once it has reached `farthest`.
fn distances_to(stage: Stage, goal: Square, farthest: Square) -> Map<Square, Int> {
  var distances = Map.of_pairs([(goal, 0)]), queue = Deque<(Square, Int)>()
  queue.push_back((goal, 0))
  while not distances.has(farthest) {
    (square, distance) = queue.pop_front() else break
    for step in Step.all {
      next = square.after(step)
      if stage.floor.has(next) and not distances.has(next) {
        distances[next] = distance + 1
        queue.push_back((next, distance + 1))
      }
    }
  }

  distances
}
