// Which screen the actor is on, and what takes her to the next.
import ./plan { Plan }
import ./practice { Practice }
import ./report { Warning }
import ./square { Step }
import ./walk { Walk }

pub type Screen = report(List<Warning>) | casting | walking(Walk) | notes(Walk) | finished

// How much she's shown of where to go.
pub type Help = route | mark | off_book

pub type App {
  pub readonly screen: Screen,
  pub readonly practice: Practice,
  pub readonly help: Help = :route,
  pub selected_role: Size = 0,
}

pub fn App.new(plan: Plan) -> App {
  // If there's anything to report, that comes first.
  claim if not report.warnings(plan).is_empty() { result.screen == :report(report.warnings(plan)) }

  warnings = report.warnings(plan)
  App {
    screen: if warnings.is_empty() { :casting } else { :report(warnings) },
    practice: Practice(plan.passages.size),
  }
}

// Leaves a screen that she has only had to read or choose from.
pub fn App.go_on(edit self, plan: Plan) {
  match @screen {
    :report(_) => @screen = :casting
    :casting | :notes(_) => @start_next_passage(plan)
    :walking(_) | :finished => {}
  }
}

fn App.start_next_passage(edit self, plan: Plan) {
  @screen = match @practice.queue.first() {
    some(passage) => :walking(Walk(plan, @selected_role, passage))
    none => :finished
  }
}

pub fn App.take_step(edit self, plan: Plan, step: Step) {
  if edit @screen is :walking(walk) {
    walk.take_step(plan, step)
    if walk.is_over(plan) {
      @practice.finish_walk(has_notes: not walk.notes.is_empty())
      @screen = :notes(walk)
    }
  }
}

// Takes the passage that's on the screen out of practice.
pub fn App.set_aside(edit self, plan: Plan) {
  if @screen is :walking(walk) | :notes(walk) {
    @practice.set_aside(walk.passage)
    @start_next_passage(plan)
  }
}

pub fn App.change_help(edit self) {
  @help = match @help {
    :route => :mark
    :mark => :off_book
    :off_book => :route
  }
}
