// What's wrong with the director's notes, which is reported before practice starts.
import ./judge { Fault, Stride }
import ./plan { Plan }
import ./scene { Scene }
import ./staging { Staging }
import ./traffic

// `line_number` is that of the cue in the scene's file.
pub data Warning { line_number: Int, message: Text }

pub spec fn calls_too_long(warning: Warning) -> Bool { warning.message.starts_with("Too long") }

pub fn warnings(plan: Plan) -> List<Warning> {
  // No long move is left out.
  claim every passage in plan.passages {
    every staging in passage {
      every role in 0..staging.routes.size {
        if staging.is_too_long(role) { result.has(long_move(plan.scene, staging, role)) }
      }
    }
  }

  // Nothing else is called too long.
  claim every warning in result {
    if calls_too_long(warning) {
      any passage in plan.passages {
        any staging in passage {
          any role in 0..staging.routes.size {
            staging.is_too_long(role) and warning == long_move(plan.scene, staging, role)
          }
        }
      }
    }
  }

  var found = List<Warning>()
  for passage in plan.passages {
    for staging in passage {
      for role in 0..staging.routes.size {
        if staging.is_too_long(role) { found.push(long_move(plan.scene, staging, role)) }
        found.append(clashes(plan.scene, staging, role))
      }
    }
  }

  found
}

fn long_move(scene: Scene, staging: Staging, role: Size) -> Warning {
  claim calls_too_long(result) and result.line_number == staging.cue.line_number

  from = scene.describe(staging.position(role, 0))
  to = scene.describe(staging.cue.marks[role])
  message =
    "Too long: {scene.cast[role].name} needs {staging.needs[role]} steps from {from} to {to}, "
      + "and has {staging.cue.steps}. Practice allows {staging.steps}."
  Warning { line_number: staging.cue.line_number, message }
}

// The faults that a role makes on the best route that was found for it, each where it first
// happens.
fn clashes(scene: Scene, staging: Staging, role: Size) -> List<Warning> {
  claim every warning in result { not calls_too_long(warning) }

  var seen = List<Fault>(), found = List<Warning>()
  for stride in traffic.strides(staging, role) {
    for fault in judge.faults(scene, staging, stride) {
      if seen.has(fault) { continue }
      seen.push(fault)
      if clash_message(scene, stride, fault) is some(message) {
        found.push(Warning { line_number: staging.cue.line_number, message })
      }
    }
  }

  found
}

fn clash_message(scene: Scene, stride: Stride, fault: Fault) -> Text? {
  claim if result is some(message) { not message.starts_with("Too long") }

  name = scene.cast[stride.role].name
  moment = "at {scene.describe(stride.to)} on step {stride.number}"
  match fault {
    // It takes two to collide, and one report will do.
    :collided(other) if other < stride.role => none
    :collided(other) => "Collision: {name} runs into {scene.cast[other].name} {moment}."
    :hid_speaker(seat) =>
      "Sightline: {name} hides the speaker from {scene.seats[seat].name}, {moment}."
    :missed_mark | :bumped(_) => panic("a planned route keeps to the floor, and ends on its mark")
  }
}
