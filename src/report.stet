// What's wrong with the director's notes, which is reported before practice starts.
import ./plan { Plan }
import ./scene { Scene }
import ./staging { Staging }

// `line_number` is that of the cue in the scene's file.
pub data Warning { line_number: Int, message: Text }

pub fn warnings(plan: Plan) -> List<Warning> {
  var found = List<Warning>()
  for passage in plan.passages {
    for staging in passage {
      for role in 0..staging.routes.size {
        if staging.is_too_long(role) { found.push(long_move(plan.scene, staging, role)) }
      }
    }
  }

  found
}

fn long_move(scene: Scene, staging: Staging, role: Size) -> Warning {
  from = scene.describe(staging.position(role, 0))
  to = scene.describe(staging.cue.marks[role])
  message =
    "Too long: {scene.cast[role].name} needs {staging.needs[role]} steps from {from} to {to}, "
      + "and has {staging.cue.steps}. Practice allows {staging.steps}."
  Warning { line_number: staging.cue.line_number, message }
}
