// The screen of a walk that's under way, and that of her notes once it's over.
import extra/term_ui as ui
import extra/tui { Run, Style }
import ./app { App }
import ./floor_plan { Picture }
import ./keys
import ./legend
import ./plan { Plan }
import ./staging { Staging }
import ./styles { bad, bold, faint, good, scrollbar_width }
import ./traffic
import ./walk { Note, Walk }
import ./wording

// How many rows of a speech are shown at once.
const line_rows = 3

// A cue with more steps than this isn't given a dot for each.
const max_dots = 30

pub fn show_walk(plan: Plan, app: App, walk: Walk) {
  staging = walk.staging(plan)
  var picture = Picture { figures: walk.figures(plan), you: walk.role }, prompt = "Off book"
  if app.help.shown is not :off_book {
    picture.mark = staging.cue.marks[walk.role]
    picture.watched = staging.cue.speaker
    prompt = wording.instruction(plan.scene, staging, walk)
  }

  if app.help.shown is :route {
    picture.trail = traffic.advice(plan.scene, staging, walk.role, walk.square, walk.step).squares
    prompt.add(" · next: {keys.step_name(walk.square, picture.trail.get(1) else walk.square)}")
  }

  show_heading(plan, app, walk)
  ui.row(height: :fill, () => {
    is_repeat = app.help.standing_before is :troublesome
    title = plan.scene.passages[walk.passage].title + if is_repeat { ", again" } else { "" }
    floor_plan.show(plan.scene, title, picture)
    legend.show(plan.scene, picture, staging.cue.speaker)
  })

  // The panel's border and padding take two columns on each side.
  ui.with_size(height: :fit, (columns, _) => show_cue(plan, walk, prompt, max(columns - 4, 0)))
}

fn show_heading(plan: Plan, app: App, walk: Walk) {
  role = plan.scene.cast[walk.role].name
  to_go = app.practice.queue.size.with_noun("passage", "passages")
  ui.row(gap: 2, () => {
    ui.label(plan.scene.heading(), style: bold, width: :fill)
    ui.label("You are {role} · {to_go} to go", style: faint)
  })
}

// A speech that's too long for its rows scrolls, and each starts at the top.
fn show_cue(plan: Plan, walk: Walk, prompt: Str, columns: Size) {
  staging = walk.staging(plan)
  line = wording.script_line(plan.scene, staging.cue)
  var title = "Cue {walk.cue + 1} of {plan.passages[walk.passage].size}"
  rows = tui.wrap([Run { text: line }], max(columns - scrollbar_width, 0))
  if rows.size > line_rows { title.add(" · Page Down for more") }
  ui.panel(title, padding: (1, 0), () => {
    show_last_step(plan, walk)
    name = "line {staging.cue.line_number}"
    ui.scroll(name, takes_focus: false, height: :fixed(line_rows), () => ui.text(line, style: bold))
    ui.row(gap: 2, () => {
      ui.label(steps_left(staging, walk.step, room: columns - 2 - tui.display_width(prompt)))
      ui.text(prompt, style: Style { color: :yellow }, align: :right, width: :fill)
    })
  })
}

// Says at once how the step that she has just taken went.
fn show_last_step(plan: Plan, walk: Walk) {
  if walk.latest_note(plan) is some(note) {
    ui.label("✗ {wording.note(plan, walk, note)}", style: bad)
  } else if walk.cue > 0 and walk.step == 0 {
    ui.label("✓ On your mark.", style: good)
  } else {
    ui.label("")
  }
}

// The dots are left out unless they all fit in `room` columns.
fn steps_left(staging: Staging, taken: Size, room: Int) -> Text {
  left = staging.steps - taken
  count = "{left.with_noun("step", "steps")} to the cue"
  if staging.steps > min(max_dots, room - 2 - count.size) { return count }
  "{"●".repeat(taken)}{"○".repeat(left)}  {count}"
}

// The stage goes back to the moment of whichever note is selected.
pub fn show_notes(plan: Plan, edit app: App, walk: Walk) {
  // Each fault is listed by itself, since the list shows only the top of an item that's too tall.
  notes = walk.notes.flat_map(note => note.faults.map(fault => Note { ..note, faults: [fault] }))
  var picture = Picture { figures: walk.figures(plan), you: walk.role }
  var stage_title = plan.scene.passages[walk.passage].title
  if notes.get(app.selected_note) is some(note) {
    cue = plan.passages[walk.passage][note.cue].cue
    picture.figures = walk.figures_at(plan, note)
    picture.watched = cue.speaker
    picture.mark = cue.marks[walk.role]
    stage_title = wording.script_line(plan.scene, cue)
  }

  show_heading(plan, app, walk)
  ui.row(height: :fill, () => {
    floor_plan.show(plan.scene, stage_title, picture)
    legend.show(plan.scene, picture, picture.watched)
  })

  verdict = if walk.notes.is_empty() {
    "A clean walk"
  } else {
    "This passage will come around again"
  }

  title = "{verdict} · {walk.marks_met} of {walk.cue.with_noun("mark", "marks")} met"
  ui.panel(title, height: :fixed(7), padding: (1, 0), () => {
    if walk.notes.is_empty() {
      ui.label("✓ No notes.", style: good)
      if app.help.was_shown { ui.label("Now try it off book.", style: bold) }
      return
    }

    app.selected_note = ui.list("notes", notes.size, app.selected_note, i => {
      note = notes[i]
      ui.text("Cue {note.cue + 1}, step {note.step}: {wording.note(plan, walk, note)}")
    })
  })
}
