// A scene with every move worked out.
import ./traffic
import ./route { can_walk }
import ./scene { Scene }
import ./scene_file { Mistake }
import ./square { Square }
import ./staging { Staging, is_staged, is_walled_off }

// `passages` has a Staging for each cue of each of the scene's passages.
pub type Plan { pub readonly scene: Scene, pub readonly passages: List<List<Staging>> }
  claim @passages.size == @scene.passages.size
  claim every passage, stagings in @passages {
    stagings.size == @scene.passages[passage].cues.size and is_planned(@scene, passage, stagings)
  }

// These stage a passage's cues in order, each from where the cue before left everyone.
pub spec fn is_planned(scene: Scene, passage: Int, stagings: [Staging]) -> Bool {
  0 <= passage < scene.passages.size
    and stagings.size <= scene.passages[passage].cues.size
    and every cue, staging in stagings {
      staging.cue == scene.passages[passage].cues[cue]
        and is_staged(staging, scene.stage, positions_before(scene, passage, cue))
    }
}

// Where the director has everyone as a cue begins: on their marks for the cue before, whichever
// passage that's in, or else where the scene opens.
pub spec fn positions_before(scene: Scene, passage: Int, cue: Int) -> [Square] {
  decreases passage

  if scene.passages.get(passage)?.cues.get(cue - 1) is some(before) { return before.marks }
  earlier = scene.passages.get(passage - 1) else return scene.cast.map(role => role.start)
  positions_before(scene, passage - 1, earlier.cues.size)
}

pub fn Plan.of(take scene: Scene) -> Plan {
  claim if succeeds { identical(result.scene, scene) }

  // A scene is refused only if someone has no way to a mark.
  claim if fails {
    any index, passage in scene.passages {
      any number, cue in passage.cues {
        is_walled_off(scene.stage, positions_before(scene, index, number), cue)
      }
    }
  }

  var passages = List<List<Staging>>(), starts = scene.cast.map(role => role.start)
  for index, passage in scene.passages {
    var stagings = List<Staging>()
    for number, cue in passage.cues {
      invariant stagings.size == number and starts == positions_before(scene, index, number)
      invariant is_planned(scene, index, stagings)

      var staging = Staging.direct(scene.stage, starts, cue) catch e {
        name = scene.cast[e.role].name
        message = "the set leaves {name} no way to {scene.describe(cue.marks[e.role])}"
        fail Mistake { line_number: cue.line_number, message }
      }

      traffic.untangle(scene, edit staging)
      stagings.push(staging)
      starts = cue.marks
    }

    passages.push(stagings)
  }

  Plan { scene, passages }
}

// In a finished plan, detours and all, a move is too long exactly when the scene as it's written
// leaves no way to make it in its allotted steps.
pub proof fn too_long_means_no_way_in_time(plan: Plan, passage: Size, cue: Size, role: Size) {
  require passage < plan.passages.size and cue < plan.passages[passage].size

  spec written = plan.scene.passages[passage].cues[cue]

  require role < written.marks.size

  spec start = positions_before(plan.scene, passage, cue)[role]
  claim plan.passages[passage][cue].is_too_long(role)
    == not can_walk(plan.scene.stage, start, written.marks[role], written.steps)
}
