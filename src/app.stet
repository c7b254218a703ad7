// Which screen the actor is on, and what takes her to the next.
import ./help { Help }
import ./plan { Plan, positions_before }
import ./practice { Practice, is_just_ticked }
import ./progress { Change, Outcome, Progress }
import ./report { Warning }
import ./square { Step }
import ./walk { Walk }

pub type Screen =
  | report(List<Warning>)
  | casting
  | choosing(List<Bool>)  // whether each passage is ticked
  | walking(Walk)
  | notes(Walk)
  | finished

pub type App {
  pub readonly screen: Screen,
  pub readonly practice: Practice,
  pub readonly help: Help = Help.new(),
  pub readonly is_holding: Bool = false,  // standing still until the cue, with no key for each step
  pub selected_role: Size = 0,
  pub selected_passage: Size = 0,
  pub selected_note: Size = 0,
}
  claim not @is_holding or @screen is :walking(_)
  // She walks the passage that's next, it's still to come if she has notes on it, and practice ends
  // only when nothing is left.
  claim match @screen {
    :walking(walk) => @practice.queue.first() == walk.passage
    :notes(walk) => @practice.queue.has(walk.passage) == not is_clean_off_book(walk, @help)
    :finished => @practice.queue.is_empty()
    :report(_) | :casting | :choosing(_) => true
  }
  // Unless she sets it aside or unticks it, a passage leaves practice only by a clean walk off
  // book.
  claim every method except [set_aside] {
    every passage in old @practice.queue {
      @practice.queue.has(passage)
        or (old @screen is :choosing(ticks) and ticks.get(passage) == false)
        or has_ended_cleanly_off_book(@screen, @help, passage)
    }
  }
  // A passage becomes learned only by such a walk.
  claim every method except [catch_up] {
    every passage, so_far in @practice.progress {
      so_far.standing is not :learned
        or (old @practice.progress).get(passage) == so_far
        or has_ended_cleanly_off_book(@screen, @help, passage)
    }
  }

// The walk has had no notes, and no help at any point.
spec fn is_clean_off_book(walk: Walk, help: Help) -> Bool {
  walk.notes.is_empty() and not help.was_shown
}

spec fn has_ended_cleanly_off_book(screen: Screen, help: Help, passage: Int) -> Bool {
  screen is :notes(walk) and walk.passage == passage and is_clean_off_book(walk, help)
}

pub fn App.new(plan: Plan) -> App {
  // If there's anything to report, that comes first.
  claim if not report.warnings(plan).is_empty() { result.screen == :report(report.warnings(plan)) }
  claim result.practice.progress == List.filled(plan.scene.passages.size, Progress {})

  warnings = report.warnings(plan)
  App {
    screen: if warnings.is_empty() { :casting } else { :report(warnings) },
    practice: Practice(plan.passages.size),
  }
}

// Goes on to the next screen, or in a walk, to the next cue.
pub fn App.go_on(edit self, plan: Plan) {
  claim @practice.progress == old @practice.progress
  claim old @screen is :choosing(_) or @practice == old @practice
  claim match old @screen {
    :report(_) => @screen is :casting
    :casting => @is_at_new_list()
    :choosing(ticks) => if ticks.has(true) {
      is_just_ticked(@practice.queue, ticks) and @is_at_next_passage(plan)
    } else {
      self == old self
    }
    :notes(_) => @is_at_next_passage(plan)
    :walking(_) => self == App { ..old self, is_holding: true }
    :finished => @screen is :finished
  }

  @is_holding = @screen is :walking(_)
  match @screen {
    :report(_) => @screen = :casting
    :casting => @open_list()
    :choosing(ticks) => if ticks.has(true) {
      @practice.start(ticks)
      @screen = next_passage(plan, @practice, @selected_role, edit @help)
    }
    :notes(_) => @screen = next_passage(plan, @practice, @selected_role, edit @help)
    :walking(_) | :finished => {}
  }
}

// Lists the passages for her to choose from, leaving any walk that's under way.
pub fn App.open_list(edit self) {
  claim @is_at_new_list() and @practice == old @practice and @help == old @help

  @is_holding = false
  @selected_passage = 0
  @screen = :choosing(@practice.progress.map(so_far => so_far.standing.is_due))
}

// Hands over what she has done since the last call, to be saved.
pub fn App.take_changes(edit self) -> List<Change> {
  claim result == old @practice.changes and @practice.changes.is_empty()
  claim @practice.queue == old @practice.queue and @practice.progress == old @practice.progress
  claim self == App { ..old self, practice: @practice }

  @practice.take_changes()
}

// Takes the standings from the scene's record, which has other sittings' work too. A list that's on
// the screen is opened afresh.
pub fn App.catch_up(edit self, take saved: List<Progress>) {
  require saved.size == @practice.progress.size
  claim @practice.progress == saved and @practice.changes == old @practice.changes
  claim @help == old @help
  claim if old @screen is :choosing(_) { @is_at_new_list() } else { @screen == old @screen }

  @practice.catch_up(saved)
  if @screen is :choosing(_) { @open_list() }
}

// The first passage is selected, and those that are neither learned nor set aside are ticked.
spec fn App.is_at_new_list(self) -> Bool {
  @screen is :choosing(ticks)
    and @selected_passage == 0
    and ticks.size == @practice.progress.size
    and every passage, so_far in @practice.progress {
      ticks[passage] == (so_far.standing is not :learned | :set_aside)
    }
}

// Ticks or unticks the selected passage.
pub fn App.toggle_tick(edit self) {
  claim self == App { ..old self, screen: @screen }

  if edit @screen is :choosing(ticks) { ticks[@selected_passage] = not ticks[@selected_passage] }
}

// Clears every tick, or ticks all if there are none.
pub fn App.toggle_all(edit self) {
  claim self == App { ..old self, screen: @screen }

  if edit @screen is :choosing(ticks) { ticks = List.filled(ticks.size, not ticks.has(true)) }
}

// She's about to walk the first passage in the queue from its start, if there's one left.
spec fn App.is_at_next_passage(self, plan: Plan) -> Bool {
  passage = @practice.queue.first() else return @screen is :finished
  @screen is :walking(walk)
    and (walk.role, walk.passage, walk.cue, walk.step) == (@selected_role, passage, 0, 0)
    and walk.notes.is_empty()
    and positions_before(plan.scene, passage, 0).get(walk.role) == walk.square
    and not @is_holding
    and @help.was_shown == (@help.shown is not :off_book)
    and @help.shown
      == if @practice.progress[passage].standing is :ready | :learned {
        :off_book
      } else {
        @help.usual
      }
}

fn next_passage(plan: Plan, practice: Practice, role: Size, edit help: Help) -> Screen {
  passage = practice.queue.first() else return :finished
  help.start_walk(practice.progress[passage].standing)
  :walking(Walk(plan, role, passage))
}

// The walk as it would be after one more step, for claims.
fn stepped(plan: Plan, take walk: Walk, step: Step) -> Walk {
  walk.take_step(plan, step)
  walk
}

table outcome(has_notes: Bool, had_help: Bool) -> Outcome {
  true  | _     => :noted
  false | true  => :clean_with_help
  false | false => :clean_off_book
}

// A walk counts once: at its first note, or else at its end.
spec fn App.has_counted_step_since(self, earlier: App) -> Bool {
  :walking(before) = earlier.screen else return @practice == earlier.practice
  if @screen is :walking(after) | :notes(after) and before.notes.is_empty() {
    if not after.notes.is_empty() {
      return @practice.follows(earlier.practice, before.passage, :noted)
    }

    if @screen is :notes(_) {
      earned: Outcome = if @help.was_shown { :clean_with_help } else { :clean_off_book }
      return @practice.follows(earlier.practice, before.passage, earned)
    }
  }

  @practice.progress == earlier.practice.progress and @practice.changes == earlier.practice.changes
}

// The walk of the first passage in `queue_before` has got as far as `walk`. If that's its end,
// she's at its notes, and it goes to the back of the queue unless it was clean and off book.
spec fn App.has_advanced_to(self, plan: Plan, walk: Walk, queue_before: [Size]) -> Bool {
  passage = queue_before.first() else return false
  written = plan.scene.passages.get(passage) else return false
  if walk.cue != written.cues.size {
    return @screen == :walking(walk) and @practice.queue == queue_before
  }

  @screen == :notes(walk)
    and @practice.queue
      == queue_before[1..] + if is_clean_off_book(walk, @help) { [] } else { [passage] }
}

pub fn App.take_step(edit self, plan: Plan, step: Step) {
  // She takes the step that she asked for.
  claim if old @screen is :walking(before) {
    @has_advanced_to(plan, stepped(plan, before, step), old @practice.queue)
  } else {
    @screen == old @screen and @practice == old @practice
  }

  claim @has_counted_step_since(old self)
  claim not @is_holding and @help == old @help

  @advance(plan, (edit walk) => walk.take_step(plan, step))
}

// Off book, it's for her to know when she moves.
pub fn App.can_skip(self, plan: Plan) -> Bool {
  claim result
    == (@screen is :walking(walk)
      and @help.shown is :route | :mark
      and not walk.is_moved_on(plan, walk.cue))

  @screen is :walking(walk) and @help.shown is not :off_book and not walk.has_move(plan)
}

// The walk as it would be after a skip, for claims.
fn skipped(plan: Plan, take walk: Walk) -> Walk {
  walk.skip_to_move(plan)
  walk
}

// Goes straight to her next move, or to the end of the walk if she has none left.
pub fn App.skip(edit self, plan: Plan) {
  // It ends any hold, and the walk counts as one with help.
  claim if (old self).can_skip(plan) and old @screen is :walking(before) {
    not @is_holding
      and @help.was_shown
      and @has_advanced_to(plan, skipped(plan, before), old @practice.queue)
  } else {
    self == old self
  }

  claim @has_counted_step_since(old self) and @help == old @help

  // Off book it gives nothing away, and it never earns her "learned".
  claim if @help.shown is :off_book { self == old self }
  claim every passage, so_far in @practice.progress {
    so_far.standing is not :learned or (old @practice.progress).get(passage) == so_far
  }

  if @can_skip(plan) { @advance(plan, (edit walk) => walk.skip_to_move(plan)) }
}

// Ends any hold, takes the walk further, and counts it if that brings its first note or its end.
inline fn App.advance(edit self, plan: Plan, go_further: fn(edit Walk)) {
  @is_holding = false
  if edit @screen is :walking(walk) {
    was_clean = walk.notes.is_empty()
    go_further(edit walk)
    if was_clean and not walk.notes.is_empty() { @practice.count_first_note() }
    if walk.is_over(plan) {
      @practice.finish_walk(outcome(not walk.notes.is_empty(), @help.was_shown))
      @selected_note = 0
      @screen = :notes(walk)
    }
  }
}

// Stands for one step of a hold.
pub fn App.keep_holding(edit self, plan: Plan) {
  // She stays where she is, and the hold lasts until the cue, and no longer.
  claim if old @screen is :walking(before) {
    is_cue = before.step + 1 == plan.passages[before.passage][before.cue].steps
    (@screen is :walking(after) | :notes(after))
      and after == stepped(plan, before, :stay)
      and after.square == before.square
      and @is_holding == not is_cue
  }

  claim @has_counted_step_since(old self) and @help == old @help

  @take_step(plan, :stay)
  @is_holding = @screen is :walking(walk) and walk.step > 0
}

// Takes the passage that's on the screen out of practice.
pub fn App.set_aside(edit self, plan: Plan) {
  claim if old @screen is :walking(walk) | :notes(walk) {
    @practice.queue == (old @practice.queue).filter(passage => passage != walk.passage)
      and @practice.follows(old @practice, walk.passage, :set_aside)
      and @is_at_next_passage(plan)
  } else {
    @screen == old @screen and @practice == old @practice
  }

  if @screen is :walking(walk) | :notes(walk) {
    @practice.set_aside(walk.passage)
    @is_holding = false
    @screen = next_passage(plan, @practice, @selected_role, edit @help)
  }
}

pub fn App.change_help(edit self) {
  claim self == App { ..old self, help: @help }
  claim if @screen is :walking(_) { @help.was_shown }

  if @screen is :walking(_) { @help.change_in_walk() } else { @help.change_usual() }
}
