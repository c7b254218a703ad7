// How the cast gets through one cue, step by step.
import ./route { Route, can_walk, leads, shortest }
import ./scene { Cue, Steps }
import ./square { Square }
import ./stage { Stage }

// `needs` has the fewest steps in which each role could reach its mark. `steps` is how long the cue
// lasts in practice, which is more than it was allotted only if a move is too long.
pub type Staging {
  pub readonly cue: Cue,
  pub readonly needs: List<Size>,
  pub readonly steps: Steps,
  pub readonly routes: List<Route>,
}
  claim @routes.size == @cue.marks.size and @needs.size == @cue.marks.size
  // Everyone has arrived by the cue.
  claim every role, route in @routes { route.steps() <= @steps and route.end() == @cue.marks[role] }
  // A cue is stretched as far as its longest move needs, and no farther.
  claim @steps >= @cue.steps and every need in @needs { need <= @steps }
  claim @steps == @cue.steps or @needs.has(@steps)

// Each role walks over the floor from its square in `starts` to its mark, and is said to need just
// as many steps as the shortest way around the set takes.
pub spec fn is_staged(staging: Staging, stage: Stage, starts: [Square]) -> Bool {
  starts.size == staging.routes.size and every role, start in starts {
    mark = staging.cue.marks[role]
    leads(stage, staging.routes[role], start, mark)
      and can_walk(stage, start, mark, staging.needs[role])
      and not can_walk(stage, start, mark, staging.needs[role] - 1)
  }
}

pub spec fn Staging.starts(self) -> [Square] { @routes.map(route => route.squares[0]) }

// The set leaves this role no way to its mark, however many steps it has.
pub data WalledOff { role: Size }

// Someone starts off the floor, or has no route at all to their mark.
pub spec fn is_walled_off(stage: Stage, starts: [Square], cue: Cue) -> Bool {
  starts.size == cue.marks.size and any role, start in starts {
    not stage.floor.has(start)
      or every route: Route { not leads(stage, route, start, cue.marks[role]) }
  }
}

// Sends each role by a shortest route, from its square in `starts`.
pub fn Staging.direct(stage: Stage, starts: [Square], cue: Cue) -> Staging {
  require starts.size == cue.marks.size
  claim if succeeds { result.cue == cue and is_staged(result, stage, starts) }
  claim if succeeds {
    every role, route in result.routes { route.steps() == result.needs[role] }
  }

  // A cue is refused only if someone has no way to their mark.
  claim if fails WalledOff { role } and stage.floor.has(starts[role]) {
    every route: Route { not leads(stage, route, starts[role], cue.marks[role]) }
  }

  var routes = List<Route>(), steps = cue.steps
  for role, start in starts {
    route = shortest(stage, start, cue.marks[role]) else fail WalledOff { role }
    steps = max(steps, route.steps())
    routes.push(route)
  }

  Staging { cue, needs: routes.map(route => route.steps()), steps, routes }
}

// Whether this cue gives a role a move. One to where it already is doesn't count.
pub fn Staging.has_move(self, role: Size) -> Bool { @needs[role] > 0 }

// plan.too_long_means_no_way_in_time proves that this is just when no route fits the cue.
pub fn Staging.is_too_long(self, role: Size) -> Bool { @needs[role] > @cue.steps }

// Where a role is after `step` steps of this cue.
pub fn Staging.position(self, role: Size, step: Size) -> Square {
  claim if step == @steps { result == @cue.marks[role] }

  @routes[role].at(step)
}

// The step after which nobody moves.
pub fn Staging.settled_step(self) -> Size {
  claim every route in @routes { route.steps() <= result }

  @routes.map(route => route.steps()).max() else 0
}

// A detour starts where the role does, and goes over the floor to its mark in time for the cue.
pub fn Staging.reroute(edit self, stage: ProofOnly<Stage>, role: Size, take route: Route) {
  require role < @routes.size
  proved require leads(stage, route, @routes[role].squares[0], @cue.marks[role])
  proved require route.steps() <= @steps
  claim self == Staging { ..old self, routes: (old @routes).with_item_at(role, route) }

  @routes[role] = route
}
