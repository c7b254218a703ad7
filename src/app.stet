// Which screen the actor is on, and what takes her to the next.
import ./plan { Plan }
import ./report { Warning }

pub type Screen = report(List<Warning>) | casting

pub type App { pub readonly screen: Screen, pub selected_role: Size = 0 }

pub fn App.new(plan: Plan) -> App {
  // If there's anything to report, that comes first.
  claim if not report.warnings(plan).is_empty() { result.screen == :report(report.warnings(plan)) }

  warnings = report.warnings(plan)
  App { screen: if warnings.is_empty() { :casting } else { :report(warnings) } }
}

pub fn App.go_on(edit self) {
  match @screen {
    :report(_) => @screen = :casting
    :casting => {}
  }
}
