// The screens before and after her walks, each of which is a list: the report, the cast, the
// passages to choose from, and how they stand at the end.
import extra/term_ui as ui
import extra/tui
import ./app { App }
import ./floor_plan { Picture }
import ./help
import ./legend
import ./progress { Progress }
import ./report { Warning }
import ./scene { Passage, Scene }
import ./styles { bold, faint, good, scrollbar_width }
import ./wording

pub fn show_report(scene: Scene, warnings: [Warning]) {
  ui.label(scene.heading(), style: bold)
  title =
    "Before you start: {warnings.size.with_noun("thing", "things")} to take up with the director"
  ui.panel(title, padding: (1, 0), () => {
    ui.scroll_list("report", warnings.size, i => ui.row(gap: 1, () => {
      ui.label("line {warnings[i].line_number}", style: faint, width: :fixed(10))
      ui.text(warnings[i].message, width: :fill)
    }))
  })
}

pub fn show_casting(scene: Scene, edit app: App) {
  ui.label(scene.heading(), style: bold)
  ui.row(height: :fill, () => {
    figures = scene.cast.map(role => role.start)
    floor_plan.show(scene, "The opening positions", Picture { figures, you: app.selected_role })
    ui.panel("Which part is yours?", width: :fixed(legend.width), () => {
      app.selected_role = ui.list("cast", scene.cast.size, app.selected_role, role => {
        ui.label(" {scene.cast[role].name}")
      })
    })
  })
}

pub fn show_choices(scene: Scene, edit app: App, ticks: [Bool], columns: Size) {
  ui.label(scene.heading(), style: bold)
  ui.panel("What will you practise?", () => {
    app.selected_passage = ui.list("choices", ticks.size, app.selected_passage, i => {
      // The panel's border takes a column on each side.
      room = columns - 2 - scrollbar_width
      show_choice(scene.passages[i], app.practice.progress[i], ticks[i], room)
    })
  })

  ui.label("Your usual help: {help_name(app.help.usual)}")
}

table help_name(level: help.Level) -> Str {
  :route    => "full (your way and your mark)"
  :mark     => "just your mark"
  :off_book => "off book"
}

// A standing that doesn't fit beside its title goes below it, in one piece.
fn show_choice(passage: Passage, so_far: Progress, is_ticked: Bool, room: Int) {
  box = if is_ticked { "[x]" } else { "[ ]" }
  summary = wording.summary(passage, so_far)
  fits = tui.display_width("{box} {summary}") <= room
  ui.row(gap: 1, () => {
    ui.label(box)
    ui.text(
      if fits { summary } else { "{passage.title}:\n{wording.standing(so_far)}" },
      width: :fill,
    )
  })
}

pub fn show_finished(scene: Scene, app: App) {
  ui.label(scene.heading(), style: bold)
  ui.panel("That's the end of practice", padding: (1, 0), () => {
    ui.scroll_list("passages", scene.passages.size, i => {
      progress = app.practice.progress[i]
      style = if progress.standing is :learned { good } else { faint }
      ui.text(wording.summary(scene.passages[i], progress), style: style)
    })
  })
}
