// The actor's way through one passage, and the notes that she's given on it.
import ./judge { Fault, Stride }
import ./plan { Plan, positions_before }
import ./route { is_one_step }
import ./sightline { hides }
import ./square { Square, Step }
import ./staging { Staging }

// All that went wrong on one step, which left her on `square`.
pub data Note { cue: Size, step: Size, square: Square, faults: List<Fault> }

// `cue` counts the passage's cues that have gone by, and `step` the steps taken toward the next.
pub type Walk {
  pub readonly role: Size,
  pub readonly passage: Size,
  pub readonly square: Square,
  pub readonly cue: Size = 0,
  pub readonly step: Size = 0,
  pub readonly marks_met: Size = 0,
  pub readonly notes: List<Note> = [],
}
  // Each cue that has gone by is either a mark met or a note, so a clean walk has met them all.
  claim @marks_met + @notes.count(note => note.faults.has(:missed_mark)) == @cue

// She starts where the director has her as the passage opens.
pub fn Walk.new(plan: Plan, role: Size, passage: Size) -> Walk {
  claim result == Walk { role, passage, square: result.square }
  claim positions_before(plan.scene, passage, 0).get(role) == result.square

  Walk { role, passage, square: plan.passages[passage][0].position(role, 0) }
}

pub fn Walk.is_over(self, plan: Plan) -> Bool {
  claim result == (@cue == plan.scene.passages[@passage].cues.size)

  @cue == plan.passages[@passage].size
}

// Takes her step, and the scene advances by one with her.
pub fn Walk.take_step(edit self, plan: Plan, step: Step) {
  require @passage < plan.passages.size and @cue < plan.passages[@passage].size
  require @role < plan.passages[@passage][@cue].cue.marks.size
  spec current = plan.passages[old @passage][old @cue]
  spec is_cue = old @step + 1 == current.steps

  claim @role == old @role and @passage == old @passage

  // A mark is met exactly when she's on it at its cue.
  claim @marks_met
    == old @marks_met + if is_cue and @square == current.cue.marks[@role] { 1 } else { 0 }
  claim (@cue, @step) == if is_cue { (old @cue + 1, 0) } else { (old @cue, old @step + 1) }

  // She moves one square at most, and only onto the floor.
  claim is_one_step(old @square, @square)
  claim @square
    == if plan.scene.stage.floor.has((old @square).after(step)) {
      (old @square).after(step)
    } else {
      old @square
    }

  // She's given the judge's notes on this step, and no others.
  claim {
    from = old @square
    stride = Stride { role: @role, number: old @step + 1, from, aim: from.after(step), to: @square }
    due = judge.faults(plan.scene, current, stride)
    note = Note { cue: old @cue, step: old @step + 1, square: @square, faults: due }
    if due.is_empty() { @notes == old @notes } else { @notes == old @notes + [note] }
  }

  // A skip is made of steps like this one.
  claim if step is :stay and old @step < current.steps {
    @has_stood_since(plan, old self) and every fault: Fault {
      @notes.size > old @notes.size
        or not @is_at_fault_standing(plan, old @cue, old @step + 1, fault)
    }
  }

  staging = plan.passages[@passage][@cue]
  from = @square
  aim = from.after(step)
  if plan.scene.stage.floor.has(aim) { @square = aim }
  @step += 1
  faults =
    judge.faults(plan.scene, staging, Stride { role: @role, number: @step, from, aim, to: @square })
  if not faults.is_empty() {
    @notes.push(Note { cue: @cue, step: @step, square: @square, faults })
  }

  if @step == staging.steps {
    if not faults.has(:missed_mark) { @marks_met += 1 }
    @cue += 1
    @step = 0
  }
}

// Whether the line that's under way gives her a move, even one that she has made already.
pub fn Walk.has_move(self, plan: Plan) -> Bool {
  claim result == @is_moved_on(plan, @cue)

  is_moved = plan.passages[@passage][@cue].has_move(@role)

  // Standing still is a route of no steps.
  spec mark = plan.passages[@passage][@cue].cue.marks[@role]
  prove route.leads(plan.scene.stage, route.Route { squares: [mark] }, mark, mark)
  is_moved
}

// In the scene as it's written, her mark on this line isn't where the director had her before it.
pub spec fn Walk.is_moved_on(self, plan: Plan, cue: Int) -> Bool {
  plan.scene.passages.get(@passage)?.cues.get(cue) is some(line)
    and line.marks.get(@role) != positions_before(plan.scene, @passage, cue).get(@role)
}

// Stands still until a line gives her a move, or the passage ends. She's judged as on any step.
pub fn Walk.skip_to_move(edit self, plan: Plan) {
  require @passage < plan.passages.size and @cue <= plan.passages[@passage].size
  spec lines = plan.passages[old @passage]

  // She skips no step of a line with a move, and stops only at one or at the end.
  claim every cue in old @cue..@cue { not @is_moved_on(plan, cue) }
  claim self == old self or (@cue > old @cue and @step == 0)
  claim @cue == lines.size or @is_moved_on(plan, @cue)

  // A mark that she skips is met exactly when she's on it.
  claim @marks_met
    == old @marks_met + lines[old @cue..@cue].count(line => line.cue.marks[@role] == @square)
  claim @has_stood_since(plan, old self)

  while not @is_over(plan) and not @has_move(plan) { @stand_until_cue(plan) }
}

fn Walk.stand_until_cue(edit self, plan: Plan) {
  require @step < plan.passages[@passage][@cue].steps
  spec mark = plan.passages[old @passage][old @cue].cue.marks[old @role]
  claim (@cue, @step) == (old @cue + 1, 0) and @has_stood_since(plan, old self)
  claim @marks_met == old @marks_met + if @square == mark { 1 } else { 0 }

  staging = plan.passages[@passage][@cue]
  settled_step = staging.settled_step()
  while @step + 1 < staging.steps {
    invariant @cue == old @cue and old @step <= @step < staging.steps
    invariant @marks_met == old @marks_met and @has_stood_since(plan, old self)

    note_count = @notes.size
    @take_step(plan, :stay)

    // Once nobody moves, a step with no note is followed by more of the same, however many.
    if @step >= settled_step and @notes.size == note_count { @step = staging.steps - 1 }
  }

  @take_step(plan, :stay)
}

// She hasn't moved since `earlier`, and has its notes, and then just those that standing has
// earned.
spec fn Walk.has_stood_since(self, plan: Plan, earlier: Walk) -> Bool {
  (@role, @passage, @square) == (earlier.role, earlier.passage, earlier.square)
    and earlier.notes.size <= @notes.size
    and @notes[..earlier.notes.size] == earlier.notes
    and every cue: Size, step: Size, fault: Fault {
      is_since = (cue > earlier.cue or (cue == earlier.cue and step > earlier.step))
        and (cue < @cue or (cue == @cue and step <= @step))
      @has_note(cue, step, fault)
        == (earlier.has_note(cue, step, fault)
          or (is_since and earlier.is_at_fault_standing(plan, cue, step, fault)))
    }
}

spec fn Walk.has_note(self, cue: Size, step: Size, fault: Fault) -> Bool {
  any note in @notes {
    note.cue == cue and note.step == step and note.faults.has(fault)
  }
}

spec fn Walk.is_at_fault_standing(self, plan: Plan, cue: Size, step: Size, fault: Fault) -> Bool {
  line = plan.passages.get(@passage)?.get(cue) else return false
  1 <= step <= line.steps and match fault {
    :missed_mark => step == line.steps and line.cue.marks.get(@role) != @square
    :bumped(_) => false
    :collided(other) => other != @role and line.routes.get(other)?.at(step) == @square
    :hid_speaker(index) => plan.scene.seats.get(index) is some(seat)
      and line.cue.speaker is some(speaker)
      and speaker != @role
      and line.routes.get(speaker) is some(way)
      and hides(plan.scene.stage, seat.square, way.at(step), @square)
  }
}

// The cue that's under way, or the last one once the walk is over.
pub fn Walk.staging(self, plan: Plan) -> read Staging {
  plan.passages[@passage][if @is_over(plan) { @cue - 1 } else { @cue }]
}

// Where everyone is: she where she has walked, and the others where the director has them.
pub fn Walk.figures(self, plan: Plan) -> List<Square> {
  claim result.size == @staging(plan).cue.marks.size
  claim every role, square in result {
    if role == @role {
      square == @square
    } else {
      @is_over(plan) or square == plan.passages[@passage][@cue].routes[role].at(@step)
    }
  }

  // Wherever she has got to, the others are on their marks when a cue comes.
  claim if @cue > 0 and @step == 0 {
    every role, mark in plan.scene.passages[@passage].cues[@cue - 1].marks {
      role == @role or result[role] == mark
    }
  }

  staging = @staging(plan)
  positions(staging, if @is_over(plan) { staging.steps } else { @step }, @role, @square)
}

// Where everyone was when she was given a note.
pub fn Walk.figures_at(self, plan: Plan, note: Note) -> List<Square> {
  positions(plan.passages[@passage][note.cue], note.step, @role, note.square)
}

fn positions(staging: Staging, step: Size, her_role: Size, her_square: Square) -> List<Square> {
  List.filled_by(staging.routes.size, role => {
    if role == her_role { her_square } else { staging.position(role, step) }
  })
}

// The note on the step that she has just taken, if it had one.
pub fn Walk.latest_note(self, plan: Plan) -> Note? {
  note = try @notes.last()
  was_cue = note.step == plan.passages[@passage][note.cue].steps
  position_after = if was_cue { (note.cue + 1, 0) } else { (note.cue, note.step) }
  if position_after == (@cue, @step) { note } else { none }
}
