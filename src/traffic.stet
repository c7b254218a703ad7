// The director only says where people end up. This finds them ways there that keep them out of each
// other's way, and out of the sightlines, as a cast would.
import ./judge { Stride }
import ./route { Errand, Route, leads, quickest, shortest }
import ./scene { Scene }
import ./sightline { hides_from_any_seat }
import ./square { Square }
import ./staging { Staging, is_staged }

// What a route has to avoid.
type Care =
  | collisions
  | everything  // hiding the speaker too, or if this is the speaker, being hidden

// The answers of `is_hiding` so far. A search asks about the same squares at step after step, and
// each answer takes a look from every seat.
type Hidings = Map<(Square, Square), Bool>

// Reroutes whoever has a move and is in trouble, until nobody can do better alone. That ends, since
// each change leaves fewer collisions, or as many and fewer steps on which a speaker is hidden.
pub fn untangle(scene: Scene, edit staging: Staging) {
  proved require is_staged(staging, scene.stage, staging.starts())
  claim is_staged(staging, scene.stage, (old staging).starts()) and staging.cue == old staging.cue

  // The speaker comes last, so that it's the others who give way if they can.
  movers = List
    .filled_by(staging.routes.size, role => role)
    .filter(role => staging.has_move(role))
    .sorted_by(role => staging.cue.speaker == role)
  var has_changed = true
  while has_changed {
    has_changed = false
    for role in movers {
      if better_route(scene, staging, role) is some(better) {
        staging.reroute(proof_only(scene.stage), role, better)
        has_changed = true
      }
    }
  }
}

fn better_route(scene: Scene, staging: Staging, role: Size) -> Route? {
  claim if result is some(route) {
    leads(scene.stage, route, staging.routes[role].squares[0], staging.cue.marks[role])
      and route.steps() <= staging.steps
  }

  var known = Hidings()
  for care in [Care.everything, Care.collisions] {
    if strides(staging, role).all(stride => is_clear(scene, staging, stride, care, edit known)) {
      return none
    }

    move = errand_from(staging, role, staging.position(role, 0), 0)
    if clear_route(scene, staging, role, move, care) is some(found) { return found }
  }

  none
}

// The best way for a role to its mark, from wherever it is once `steps_taken` have gone by. It's
// late sooner than collide, and is just the shortest only if every way collides.
pub fn advice(
  scene: Scene,
  staging: Staging,
  role: Size,
  square: Square,
  steps_taken: Size,
) -> Route {
  claim leads(scene.stage, result, square, staging.cue.marks[role])

  in_time = errand_from(staging, role, square, steps_taken)
  however_late = Errand { ..in_time, last_step: Size.largest() }

  // A search that fails has tried every square at every step. So the least demanding comes first,
  // and the others are made only if it shows that they could succeed.
  soonest = clear_route(scene, staging, role, however_late, :collisions) else {
    return shortest(scene.stage, square, staging.cue.marks[role])
      else panic("she walked here from a square that leads to her mark")
  }

  if steps_taken + soonest.steps() > staging.steps { return soonest }
  clear_route(scene, staging, role, in_time, :everything)
    else clear_route(scene, staging, role, in_time, :collisions)
    else soonest
}

// A role's steps on its planned route, as far as the first on which everyone stands still.
pub fn strides(staging: Staging, role: Size) -> List<Stride> {
  List.filled_by(min(staging.steps, staging.settled_step() + 1), done => {
    to = staging.position(role, done + 1)
    Stride { role, number: done + 1, from: staging.position(role, done), aim: to, to }
  })
}

// A role's crossing from `start` to its mark, in time for the cue.
fn errand_from(staging: Staging, role: Size, start: Square, first_step: Size) -> Errand {
  Errand {
    from: start,
    to: staging.cue.marks[role],
    first_step,
    last_step: staging.steps,
    settled_step: staging.settled_step(),
  }
}

// After the cue, the others count as staying on their marks.
fn clear_route(scene: Scene, staging: Staging, role: Size, errand: Errand, care: Care) -> Route? {
  claim if result is some(route) {
    leads(scene.stage, route, errand.from, errand.to)
      and (route.steps() == 0 or errand.first_step + route.steps() <= errand.last_step)
  }

  var known = Hidings()
  quickest(scene.stage, errand, (number, from, to) => {
    is_clear(scene, staging, Stride { role, number, from, aim: to, to }, care, edit known)
  })
}

fn is_clear(
  scene: Scene,
  staging: Staging,
  stride: Stride,
  care: Care,
  edit known: Hidings,
) -> Bool {
  for other in 0..staging.routes.size {
    if judge.collides(staging, stride, other) { return false }
  }

  if care is :collisions { return true }
  speaker = staging.cue.speaker else return true
  if speaker != stride.role {
    return not is_hiding(scene, staging.position(speaker, stride.number), stride.to, edit known)
  }

  for other, route in staging.routes {
    if other != speaker and is_hiding(scene, stride.to, route.at(stride.number), edit known) {
      return false
    }
  }

  true
}

fn is_hiding(scene: Scene, speaker: Square, square: Square, edit known: Hidings) -> Bool {
  known.get_or_insert_by((speaker, square), () => hides_from_any_seat(scene, speaker, square))
}
