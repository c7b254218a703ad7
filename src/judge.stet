// What can go wrong on one step.
import ./scene { Scene }
import ./sightline { hides }
import ./square { Square }
import ./staging { Staging }

pub type Fault =
  | missed_mark
  | bumped(Square)     // part of the set, or the edge of the stage
  | collided(Size)     // with this role
  | hid_speaker(Size)  // from this seat

// One step by one role. `number` counts the steps of a cue from 1. `aim` is where she tried to go,
// which differs from `to` if the set stopped her.
pub data Stride { role: Size, number: Size, from: Square, aim: Square, to: Square }
  where number >= 1

// Two people collide if they end a step on one square, or if they walk through each other.
pub fn collides(staging: Staging, stride: Stride, other: Size) -> Bool {
  require other < staging.routes.size
  claim {
    route = staging.routes[other]
    is_swap = (stride.from, stride.to) == (route.at(stride.number), route.at(stride.number - 1))
    result == (other != stride.role and (stride.to == route.at(stride.number) or is_swap))
  }

  was = staging.position(other, stride.number - 1)
  now = staging.position(other, stride.number)
  other != stride.role and (stride.to == now or (stride.to == was and stride.from == now))
}

fn hides_speaker(scene: Scene, staging: Staging, stride: Stride, seat: Square) -> Bool {
  speaker = staging.cue.speaker else return false
  speaker != stride.role
    and hides(scene.stage, seat, staging.position(speaker, stride.number), stride.to)
}

pub fn faults(scene: Scene, staging: Staging, stride: Stride) -> List<Fault> {
  claim result.has(:missed_mark)
    == (stride.number == staging.steps and stride.to != staging.cue.marks[stride.role])
  claim every square: Square {
    result.has(:bumped(square)) == (square == stride.aim and stride.to != stride.aim)
  }

  claim every other: Size {
    result.has(:collided(other))
      == (other < staging.routes.size and collides(staging, stride, other))
  }

  // She's blamed for hiding exactly when someone else is speaking, and she's on the line to them
  // from a listed seat.
  claim every seat: Size {
    result.has(:hid_speaker(seat))
      == (seat < scene.seats.size
        and staging.cue.speaker is some(speaker)
        and speaker != stride.role
        and staging.routes.get(speaker) is some(route)
        and hides(scene.stage, scene.seats[seat].square, route.at(stride.number), stride.to))
  }

  var found = List<Fault>()
  if stride.to != stride.aim { found.push(:bumped(stride.aim)) }
  for other in 0..staging.routes.size {
    if collides(staging, stride, other) { found.push(:collided(other)) }
  }

  for index, seat in scene.seats {
    if hides_speaker(scene, staging, stride, seat.square) { found.push(:hid_speaker(index)) }
  }

  is_cue = stride.number == staging.steps
  if is_cue and stride.to != staging.cue.marks[stride.role] { found.push(:missed_mark) }
  found
}
