// Puts the window together: the screen that she's on, and the keys below it.
import extra/term_ui as ui
import ./app { App }
import ./keys
import ./list_screens
import ./plan { Plan }
import ./small_window
import ./styles { bad }
import ./walk_screens
import ./wording

// This runs again after every key or timer, so change the state only inside a handler.
// `window` is the terminal's columns and rows. `ui.with_size` learns of a new size only after the
// timers have run, by when a hold could have taken a step.
pub fn show(plan: Plan, edit app: App, window: (Size, Size), is_saving: Bool) {
  (columns, rows) = window
  if small_window.is_too_small(columns, rows) {
    small_window.ask_for_room()
    small_window.keep_scrolled(app, (edit unseen, width) => show_screen(plan, edit unseen, width))
  } else {
    show_screen(plan, edit app, columns)
    if not is_saving { ui.label(wording.not_saving, style: bad) }
    keys.handle(plan, edit app)
    keys.show_names(plan, app, columns)
  }
}

fn show_screen(plan: Plan, edit app: App, columns: Size) {
  match app.screen {
    :report(warnings) => list_screens.show_report(plan.scene, warnings)
    :casting => list_screens.show_casting(plan.scene, edit app)
    :choosing(ticks) => list_screens.show_choices(plan.scene, edit app, ticks, columns)
    :walking(walk) => walk_screens.show_walk(plan, app, walk)
    :notes(walk) => walk_screens.show_notes(plan, edit app, walk)
    :finished => list_screens.show_finished(plan.scene, app)
  }
}
