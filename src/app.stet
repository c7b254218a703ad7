// Which screen the actor is on, and what takes her to the next.
import ./plan { Plan }
import ./practice { Practice }
import ./report { Warning }
import ./square { Step }
import ./walk { Walk }

pub type Screen = report(List<Warning>) | casting | walking(Walk) | notes(Walk) | finished

// How much she's shown of where to go.
pub type Help = route | mark | off_book

pub type App {
  pub readonly screen: Screen,
  pub readonly practice: Practice,
  pub readonly help: Help = :route,
  pub readonly is_holding: Bool = false,  // standing still until the cue, with no key for each step
  pub selected_role: Size = 0,
  pub selected_note: Size = 0,
}

pub fn App.new(plan: Plan) -> App {
  // If there's anything to report, that comes first.
  claim if not report.warnings(plan).is_empty() { result.screen == :report(report.warnings(plan)) }

  warnings = report.warnings(plan)
  App {
    screen: if warnings.is_empty() { :casting } else { :report(warnings) },
    practice: Practice(plan.passages.size),
  }
}

// Goes on to the next screen, or in a walk, to the next cue.
pub fn App.go_on(edit self, plan: Plan) {
  match @screen {
    :report(_) => @screen = :casting
    :casting | :notes(_) => @start_next_passage(plan)
    :walking(_) => @is_holding = true
    :finished => {}
  }
}

fn App.start_next_passage(edit self, plan: Plan) {
  @is_holding = false
  @screen = match @practice.queue.first() {
    some(passage) => :walking(Walk(plan, @selected_role, passage))
    none => :finished
  }
}

pub fn App.take_step(edit self, plan: Plan, step: Step) {
  @is_holding = false
  if edit @screen is :walking(walk) {
    walk.take_step(plan, step)
    if walk.is_over(plan) {
      @practice.finish_walk(has_notes: not walk.notes.is_empty())
      @selected_note = 0
      @screen = :notes(walk)
    }
  }
}

// Stands for one step of a hold.
pub fn App.keep_holding(edit self, plan: Plan) {
  @take_step(plan, :stay)
  @is_holding = @screen is :walking(walk) and walk.step > 0
}

// Takes the passage that's on the screen out of practice.
pub fn App.set_aside(edit self, plan: Plan) {
  if @screen is :walking(walk) | :notes(walk) {
    @practice.set_aside(walk.passage)
    @start_next_passage(plan)
  }
}

pub fn App.change_help(edit self) {
  @help = match @help {
    :route => :mark
    :mark => :off_book
    :off_book => :route
  }
}
