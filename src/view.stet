// What the screen shows, and what each key does.
import extra/term_ui as ui
import ./floor_plan
import ./scene { Scene }

pub fn show(scene: Scene) {
  picture = floor_plan.Picture { figures: scene.cast.map(role => role.start), you: 0 }
  ui.panel(scene.title, height: :fill, () => {
    ui.canvas((edit frame) => floor_plan.draw(edit frame, scene, picture))
  })

  if ui.is_pressed(:char('q'), help: "quit") { ui.quit() }
  ui.key_help()
}
