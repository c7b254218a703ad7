// What the actor is told about her walks.
import ./judge { Fault }
import ./plan { Plan }
import ./progress { Progress }
import ./scene { Cue, Passage, Scene }
import ./staging { Staging }
import ./walk { Note, Walk }

pub const not_saving = "Progress isn't being saved"

pub fn script_line(scene: Scene, cue: Cue) -> Text {
  if cue.speaker is some(role) { "{scene.cast[role].name}: {cue.words}" } else { cue.words }
}

// Where the director wants her on this cue.
pub fn instruction(scene: Scene, staging: Staging, walk: Walk) -> Text {
  mark = staging.cue.marks[walk.role]
  verb = if staging.has_move(walk.role) or walk.square != mark { "Go to" } else { "Stay at" }
  "{verb} {scene.describe(mark)}"
}

pub fn note(plan: Plan, walk: Walk, given: Note) -> Text {
  staging = plan.passages[walk.passage][given.cue]
  given.faults.map(each => fault(plan.scene, staging, walk.role, each)).join(" ")
}

fn fault(scene: Scene, staging: Staging, role: Size, what: Fault) -> Text {
  match what {
    :missed_mark => "Missed your mark, {scene.describe(staging.cue.marks[role])}."
    :collided(other) => "Collided with {scene.cast[other].name}."
    :hid_speaker(seat) => {
      speaker = staging.cue.speaker else panic("only a speaker can be hidden")
      "Hid {scene.cast[speaker].name} from {scene.seats[seat].name}."
    }
    :bumped(square) => match scene.stage.tile(square) {
      :wall => "Walked into the wall at {square.name()}."
      :furniture(_) => "Walked into the furniture at {square.name()}."
      :outside => "Nearly walked off the stage."
      :floor => panic("the floor never stops her")
    }
  }
}

pub fn summary(passage: Passage, so_far: Progress) -> Text { "{passage.title}: {standing(so_far)}" }

pub fn standing(so_far: Progress) -> Text {
  walks = so_far.walks.with_noun("walk", "walks")
  match so_far.standing {
    :unwalked => "not walked yet"
    :troublesome => "needs more practice, after {walks}"
    :ready => "ready to try off book, after {walks}"
    :learned => "learned in {walks}"
    :set_aside => "set aside"
    :changed => "changed by the director"
  }
}
