// A scene with every move worked out.
import ./traffic
import ./scene { Scene }
import ./scene_file { Mistake }
import ./staging { Staging }

// `passages` has a Staging for each cue of each of the scene's passages.
pub type Plan { pub readonly scene: Scene, pub readonly passages: List<List<Staging>> }

pub fn Plan.of(take scene: Scene) -> Plan {
  var passages = List<List<Staging>>(), starts = scene.cast.map(role => role.start)
  for passage in scene.passages {
    var stagings = List<Staging>()
    for cue in passage.cues {
      var staging = Staging.direct(scene.stage, starts, cue) catch e {
        name = scene.cast[e.role].name
        message = "the set leaves {name} no way to {scene.describe(cue.marks[e.role])}"
        fail Mistake { line_number: cue.line_number, message }
      }

      traffic.untangle(scene, edit staging)
      stagings.push(staging)
      starts = cue.marks
    }

    passages.push(stagings)
  }

  Plan { scene, passages }
}
