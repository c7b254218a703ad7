// These check whole plans, for small crowded scenes, against the rules as an onlooker would put
// them.
import ./report
import ./samples { at, planned, sample_scene }
import ./square { Square, Step }
import ./walk { Walk }

type Place = Int where 0 <= it < 10
type Few = Int where 1 <= it <= 6

data Direction { steps: Few, speaker: Bool?, marks: [Place; 3] }

const floor = ["A1", "B1", "C1", "D1", "A2", "C2", "A3", "B3", "C3", "D3"]

fn crowded(direction: Direction) -> Plan {
  line = match direction.speaker {
    some(true) => "R0: Well."
    some(false) => "R1: Well."
    none => "(Dusk)"
  }

  var text = "|....\n|.T.#\n|....\nseat left at A6\nseat right at D5\n"
  text.add("role R0 at A1\nrole R1 at C2\nrole R2 at D3\ncue {direction.steps} {line}\n")
  for role, place in direction.marks { text.add("move R{role} to {floor[place]}\n") }
  planned(text)
}

// Every position that R0 can be in at the cue without having been given a note.
fn clean_endings(plan: Plan) -> List<Walk> { endings(plan, walk => walk.notes.is_empty()) }

fn endings(plan: Plan, is_good: fn(Walk) -> Bool) -> List<Walk> {
  var walks: List<Walk> = [Walk(plan, 0, 0)]
  for _ in 0..plan.passages[0][0].steps {
    var next = Map<Square, Walk>()
    for walk in walks {
      for step in Step.all {
        var trial = copy walk
        trial.take_step(plan, step)
        if is_good(trial) { next[trial.square] = trial }
      }
    }

    walks = next.values()
  }

  walks
}

test "everyone walks from their start to their mark, a square at a time on the floor" (
  direction: Direction,
) {
  staging = crowded(direction).passages[0][0]
  for role, start in ["A1", "C2", "D3"] {
    expect staging.position(role, 0) == at(start)
    expect staging.position(role, staging.steps) == at(floor[direction.marks[role]])
    for step in 1..=staging.steps {
      (was, now) = (staging.position(role, step - 1), staging.position(role, step))
      expect floor.has(now.name())
        and (was.column - now.column).abs() + (was.row - now.row).abs() <= 1
    }
  }
}

test "she's warned of a clash only if she can't avoid it, and always if she can't" (
  direction: Direction,
) {
  plan = crowded(direction)
  is_warned = report.warnings(plan).any(warning => {
    warning.message.starts_with("Collision: R0") or warning.message.starts_with("Sightline: R0")
  })

  // With no move she's meant to stand still, so she's warned even if she could dodge.
  has_move = direction.marks[0] != 0
  if is_warned and has_move { expect clean_endings(plan).is_empty() }
  if not is_warned { expect not clean_endings(plan).is_empty() }
}

fn advised_walk(plan: Plan, role: Size, passage: Size) -> Walk {
  var walk = Walk(plan, role, passage)
  while not walk.is_over(plan) {
    next = traffic.advice(plan.scene, walk.staging(plan), role, walk.square, walk.step).at(1)
    step = Step.all.first_where(each => walk.square.after(each) == next) else panic("a leap")
    walk.take_step(plan, step)
  }

  walk
}

fn at_worst_hides(walk: Walk) -> Bool {
  walk.notes.all(note => note.faults.all(fault => fault is :hid_speaker(_)))
}

test "following the advice earns no notes, if any way does" (direction: Direction) {
  plan = crowded(direction)
  walk = advised_walk(plan, 0, 0)
  expect walk.notes.is_empty() == not clean_endings(plan).is_empty()

  // She's late only if she can't be in time without a collision.
  if not endings(plan, at_worst_hides).is_empty() {
    expect walk.marks_met == 1 and at_worst_hides(walk)
  }
}

test "the sample scene has nothing to report, and each part can be walked cleanly" {
  plan = planned(sample_scene)
  expect report.warnings(plan).is_empty()
  expect advised_walk(plan, each(0..3), each(0..3)).notes.is_empty()
}
