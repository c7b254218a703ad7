// Ways across the stage.
import ./square { Square, Step }
import ./stage { Stage }

// Where someone is at the start, and after each step. After its last square they stand still.
pub data Route { squares: List<Square> } where squares.size > 0

pub fn Route.steps(self) -> Size { @squares.size - 1 }

pub fn Route.at(self, step: Size) -> Square {
  claim result == (@squares.get(step) else @squares[@squares.size - 1])

  @squares[min(step, @steps())]
}

pub fn Route.end(self) -> Square { @squares[@steps()] }

pub spec fn leads(stage: Stage, route: Route, from: Square, to: Square) -> Bool {
  route.squares[0] == from
    and route.squares[route.squares.size - 1] == to
    and every i in 1..route.squares.size {
      stage.floor.has(route.squares[i]) and is_one_step(route.squares[i - 1], route.squares[i])
    }
}

pub spec fn is_one_step(a: Square, b: Square) -> Bool {
  (a.column - b.column).abs() + (a.row - b.row).abs() <= 1
}

// Some route gets there in `steps` steps or fewer.
pub spec fn can_walk(stage: Stage, from: Square, to: Square, steps: Int) -> Bool {
  any route: Route {
    leads(stage, route, from, to) and route.squares.size - 1 <= steps
  }
}

// A route around the set with the fewest steps, or none if the set leaves no way through.
pub fn shortest(stage: Stage, from: Square, to: Square) -> Route? {
  claim if result is some(route) { leads(stage, route, from, to) }
  claim if result is some(route) { not can_walk(stage, from, to, route.steps() - 1) }
  claim if result is none and stage.floor.has(from) {
    every route: Route { not leads(stage, route, from, to) }
  }

  distances = distances_to(stage, to, from)

  // No route is shorter than the distance that was found, and the loop takes just that many steps.
  prove every route: Route {
    if leads(stage, route, from, to) and (stage.floor.has(from) or from == to) {
      distances.get(from) is some(distance) and distance <= route.squares.size - 1
    }
  } by {
    is_no_shortcut(stage, distances, route, from, to, 0)
  }

  var squares: List<Square> = [from], here = from
  while here != to {
    invariant squares.size > 0 and squares[0] == from and squares[squares.size - 1] == here
    invariant every i in 1..squares.size {
      stage.floor.has(squares[i]) and is_one_step(squares[i - 1], squares[i])
    }

    invariant here == from and squares.size == 1
      or distances.has(from) and distances.get(here) == distances[from] - (squares.size - 1)

    distance = try distances.get(here)
    closer = Step.all
      .map(step => here.after(step))
      .filter(next => stage.floor.has(next) and distances.get(next) == distance - 1)

    // People cross on the diagonal, so close the wider gap first.
    here = closer.min_by(next => max((next.column - to.column).abs(), (next.row - to.row).abs()))
      else panic("a square with a distance has a neighbor that's closer")
    squares.push(here)
  }

  Route { squares }
}

// Searches breadth first, and stops once it has reached `farthest`.
fn distances_to(stage: Stage, goal: Square, farthest: Square) -> Map<Square, Int> {
  claim result.get(goal) == 0
  claim every square, _ in result { square == goal or stage.floor.has(square) }
  claim is_searched(stage, result, farthest)

  var distances = Map.of_pairs([(goal, 0)]), queue = Deque<(Square, Int)>()
  queue.push_back((goal, 0))
  spec var level = 0  // the distance of the latest square to leave the queue
  while not distances.has(farthest) {
    invariant distances.get(goal) == 0
    invariant every known, _ in distances { known == goal or stage.floor.has(known) }
    invariant is_in_order(queue.items(), level)

    // Every square that has been found is either waiting its turn or has had it.
    invariant every known, steps in distances {
      steps <= level + 1
        and (queue.items().has((known, steps)) or has_spread(stage, distances, known, steps))
    }

    (square, distance) = queue.pop_front() else break
    spec level = distance
    for done, step in Step.all {
      invariant distances.get(goal) == 0
      invariant every known, _ in distances { known == goal or stage.floor.has(known) }
      invariant is_in_order(queue.items(), level)
      invariant every known, steps in distances {
        steps <= level + 1
          and ((known, steps) == (square, distance)
            or queue.items().has((known, steps))
            or has_spread(stage, distances, known, steps))
      }

      invariant every earlier in Step.all[..done] {
        if stage.floor.has(square.after(earlier)) { distances.has(square.after(earlier)) }
      }

      next = square.after(step)
      if stage.floor.has(next) and not distances.has(next) {
        distances[next] = distance + 1
        queue.push_back((next, distance + 1))
      }
    }
  }

  distances
}

// The nearest squares come first, and each is at `level` or one step beyond it.
spec fn is_in_order(queue: [(Square, Int)], level: Int) -> Bool {
  every i in 0..queue.size {
    level <= queue[i].1 <= level + 1 and every j in i..queue.size { queue[i].1 <= queue[j].1 }
  }
}

// Each floor square beside this one has been found, at most one step farther off.
spec fn has_spread(
  stage: Stage,
  distances: Map<Square, Int>,
  square: Square,
  distance: Int,
) -> Bool {
  every next in stage.floor {
    if is_one_step(square, next) { distances.get(next) is some(steps) and steps <= distance + 1 }
  }
}

// The search has spread from every square that could lead to `farthest` any sooner.
spec fn is_searched(stage: Stage, distances: Map<Square, Int>, farthest: Square) -> Bool {
  every square, distance in distances {
    if not distances.has(farthest) or distance + 1 < distances[farthest] {
      has_spread(stage, distances, square, distance)
    }
  }
}

// No route beats the search from its square at `index` on, unless the search had stopped by then.
proof fn is_no_shortcut(
  stage: Stage,
  distances: Map<Square, Int>,
  route: Route,
  from: Square,
  to: Square,
  index: Int,
) {
  require distances.get(to) == 0 and is_searched(stage, distances, from)
  require leads(stage, route, from, to) and (stage.floor.has(from) or from == to)
  require 0 <= index < route.squares.size

  spec left = route.squares.size - 1 - index
  claim (distances.get(route.squares[index]) is some(steps) and steps <= left)
    or (distances.has(from) and distances[from] <= left)

  decreases route.squares.size - index

  if index + 1 < route.squares.size { is_no_shortcut(stage, distances, route, from, to, index + 1) }
}

// A crossing that starts once `first_step` steps of a cue have gone by, and is due to end by
// `last_step`. Nobody else moves after `settled_step`.
pub data Errand { from: Square, to: Square, first_step: Size, last_step: Size, settled_step: Size }

// `walked` counts the steps that weren't spent waiting. `previous` is the position of the visit
// before, among those that the search has made.
data Visit { square: Square, step: Size, walked: Size, previous: Size? }

// The quickest route on which `is_allowed(step, from, to)` holds of every step, including those
// spent waiting on the way or standing at the end. This is an A* search over squares and times.
pub fn quickest(
  stage: Stage,
  errand: Errand,
  is_allowed: fn(Size, Square, Square) -> Bool,
) -> Route? {
  claim if result is some(route) {
    leads(stage, route, errand.from, errand.to)
      and (route.steps() == 0 or errand.first_step + route.steps() <= errand.last_step)
  }

  if not is_allowed(errand.last_step, errand.to, errand.to) { return none }
  var frontier = Heap<Visit>(), visited = List<Visit>(), seen = Set<(Square, Size)>()
  start = Visit { square: errand.from, step: errand.first_step, walked: 0, previous: none }
  frontier.push(start, (a, b) => errand.rank(a) < errand.rank(b))
  loop {
    invariant is_trail(stage, errand, visited)
    invariant every waiting in frontier.items() { follows(stage, errand, visited, waiting) }

    visit = try frontier.pop((a, b) => errand.rank(a) < errand.rank(b))

    // Once the others have settled, one time is like another, which keeps a long cue cheap.
    if not seen.add((visit.square, min(visit.step, errand.settled_step))) { continue }
    visited.push(visit)
    if visit.square == errand.to and errand.can_stay(visit.step, is_allowed) {
      return retrace(proof_only(stage), proof_only(errand), visited)
    }

    for step in Step.all {
      square = visit.square.after(step)
      is_in_time = visit.step + 1 + square.steps_to(errand.to) <= errand.last_step
      if is_in_time
          and stage.floor.has(square)
          and is_allowed(visit.step + 1, visit.square, square) {
        walked = visit.walked + visit.square.steps_to(square)
        next = Visit { square, step: visit.step + 1, walked, previous: visited.size - 1 }
        frontier.push(next, (a, b) => errand.rank(a) < errand.rank(b))
      }
    }
  }
}

// The visit that could arrive soonest comes first. Then comes the one with the least walking, so
// that people wait and don't pace about, and then the nearest.
fn Errand.rank(self, visit: Visit) -> (Int, Int, Int) {
  distance = visit.square.steps_to(@to)
  (visit.step + distance, visit.walked + distance, distance)
}

fn Errand.can_stay(self, arrival: Size, is_allowed: fn(Size, Square, Square) -> Bool) -> Bool {
  for step in arrival + 1..=min(@last_step, max(arrival, @settled_step) + 1) {
    if not is_allowed(step, @to, @to) { return false }
  }

  true
}

// This visit is the errand's start, or one step over the floor from an earlier visit, and in time.
spec fn follows(stage: Stage, errand: Errand, earlier: [Visit], visit: Visit) -> Bool {
  index = visit.previous else return visit.square == errand.from and visit.step == errand.first_step
  index < earlier.size
    and stage.floor.has(visit.square)
    and is_one_step(earlier[index].square, visit.square)
    and visit.step == earlier[index].step + 1
    and visit.step <= errand.last_step
}

spec fn is_trail(stage: Stage, errand: Errand, visited: [Visit]) -> Bool {
  every visit in visited { follows(stage, errand, visited, visit) }
}

// The route to the last of these visits.
fn retrace(stage: ProofOnly<Stage>, errand: ProofOnly<Errand>, visited: [Visit]) -> Route {
  proved require visited.size > 0 and is_trail(stage, errand, visited)
  spec last = visited[visited.size - 1]
  claim leads(stage, result, errand.from, last.square)
  claim errand.first_step + result.steps() == last.step

  var visit = visited[visited.size - 1], squares: List<Square> = [visit.square]
  while visit.previous is some(index) {
    invariant follows(stage, errand, visited, visit)
    invariant squares.size > 0
      and squares[0] == last.square
      and squares[squares.size - 1] == visit.square
    invariant visit.step + squares.size - 1 == last.step
    invariant every i in 1..squares.size {
      stage.floor.has(squares[i - 1]) and is_one_step(squares[i], squares[i - 1])
    }

    visit = visited[index]
    squares.push(visit.square)
  }

  Route { squares: squares.reversed() }
}
