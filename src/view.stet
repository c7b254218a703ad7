// What the screen shows, and what each key does.
import extra/term_ui as ui
import extra/tui { Run, Style }
import ./app { App }
import ./floor_plan { Picture }
import ./plan { Plan }
import ./report { Warning }
import ./scene { Scene }

const side_width = 26

const bold = Style { bold: true }
const faint = Style { dim: true }

// This runs again after every key or timer, so change the state only inside a handler.
pub fn show(plan: Plan, edit app: App) {
  match app.screen {
    :report(warnings) => {
      show_report(plan.scene, warnings)
      if ui.is_pressed(:enter, help: "go on") { app.go_on() }
    }
    :casting => show_casting(plan.scene, edit app)
  }

  if ui.is_pressed(:char('q'), help: "quit") { ui.quit() }
  ui.key_help()
}

fn show_report(scene: Scene, warnings: [Warning]) {
  ui.label(scene.title, style: bold)
  title =
    "Before you start: {warnings.size.with_noun("thing", "things")} to take up with the director"
  ui.panel(title, padding: (1, 0), () => {
    ui.scroll_list("report", warnings.size, i => ui.row(gap: 1, () => {
      ui.label("line {warnings[i].line_number}", style: faint, width: :fixed(10))
      ui.text(warnings[i].message, width: :fill)
    }))
  })
}

fn show_casting(scene: Scene, edit app: App) {
  ui.label(scene.title, style: bold)
  ui.row(height: :fill, () => {
    figures = scene.cast.map(role => role.start)
    show_stage(scene, "The opening positions", Picture { figures, you: app.selected_role })
    ui.panel("Which part is yours?", width: :fixed(side_width), () => {
      app.selected_role = ui.list("cast", scene.cast.size, app.selected_role, role => {
        ui.label(" {scene.cast[role].name}")
      })
    })
  })
}

fn show_stage(scene: Scene, title: Str, picture: Picture) {
  ui.panel(title, width: :fill, () => {
    ui.canvas((edit frame) => floor_plan.draw(edit frame, scene, picture))
  })
}
