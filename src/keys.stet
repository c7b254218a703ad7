// What each key does, and how the keys are named at the foot of the screen.
import extra/term_ui as ui
import extra/tui { Key, Run }
import ./app { App }
import ./help
import ./plan { Plan }
import ./square { Square, Step }
import ./styles { bold, faint }

// How long each step takes while she holds her position, so that she can watch the others move.
pub const hold_pace = 200ms

type Action =
  | step(Step)
  | go_on
  | skip
  | toggle_tick
  | toggle_all
  | change_help
  | set_aside
  | open_list
  | quit

// A key works only while it's named. One with no `action` is handled by the list on the screen.
data Binding { key: Key, name: Text, action: Action? }

// A screen's keys. Those in `upper` are named first, in a row of their own if the window is narrow,
// and `ui.key_help` names those in `lower`.
data Keys { upper: List<Binding>, lower: List<Binding>, upper_names: List<Run> }

fn Keys.new(take upper: List<Binding>, take lower: List<Binding>) -> Keys {
  Keys { upper_names: names(upper), upper, lower }
}

const set_aside_key = Binding { key: :char('x'), name: "set aside", action: :set_aside }
const list_key = Binding { key: :char('p'), name: "list", action: :open_list }
const quit_key = Binding { key: :char('q'), name: "quit", action: :quit }
const go_on_key = Binding { key: :enter, name: "go on", action: :go_on }

// These are constants, since the view runs several times for each key.
const opening = Keys([], [go_on_key, quit_key])
const list_with_tick = list_keys(all_name: "clear all")
const list_with_no_tick = list_keys(all_name: "tick all")
const walk_by_help = help.Level.all.map(shown => walk_keys(shown, can_skip: false))
const skippable_walk_by_help = help.Level.all.map(shown => walk_keys(shown, can_skip: true))
const notes_on_queued = Keys([], [go_on_key, set_aside_key, list_key, quit_key])
const notes_on_learned = Keys([], [go_on_key, list_key, quit_key])
const ending = Keys([], [list_key, quit_key])

fn keys_for(plan: Plan, app: App) -> read Keys {
  match app.screen {
    :report(_) | :casting => opening
    :choosing(ticks) if ticks.has(true) => list_with_tick
    :choosing(_) => list_with_no_tick
    :walking(_) if app.can_skip(plan) => skippable_walk_by_help[Int(app.help.shown)]
    :walking(_) => walk_by_help[Int(app.help.shown)]
    :notes(walk) if app.practice.queue.has(walk.passage) => notes_on_queued
    :notes(_) => notes_on_learned
    :finished => ending
  }
}

fn list_keys(all_name: Str) -> Keys {
  Keys(
    upper: [
      Binding { key: :up, name: "choose", action: none },
      Binding { key: :down, name: "choose", action: none },
      Binding { key: :char(' '), name: "tick", action: :toggle_tick },
      Binding { key: :char('a'), name: all_name, action: :toggle_all },
    ],
    lower: [
      Binding { key: :char('h'), name: "help", action: :change_help },
      Binding { key: :enter, name: "practise", action: :go_on },
      quit_key,
    ],
  )
}

fn walk_keys(shown: help.Level, can_skip: Bool) -> Keys {
  var upper = [Step.left, Step.up, Step.down, Step.right, Step.stay].map(step_key)
  upper.push(Binding { key: :enter, name: "hold", action: :go_on })
  if can_skip {
    upper.push(Binding { key: :char('n'), name: "next move", action: :skip })
  }

  help_key = Binding { key: :char('h'), name: change_of_help(shown), action: :change_help }
  Keys(upper, lower: [help_key, set_aside_key, list_key, quit_key])
}

table key_for(step: Step) -> Key {
  :stay  => :char(' ')
  :left  => :left
  :right => :right
  :up    => :up
  :down  => :down
}

fn step_key(step: Step) -> Binding {
  name = if step is :stay { "stand" } else { "step" }
  Binding { key: key_for(step), name, action: :step(step) }
}

table change_of_help(current: help.Level) -> Str {
  :route    => "less help"
  :mark     => "off book"
  :off_book => "help"
}

// Acts on the key that was pressed, or on the next beat of a hold.
pub fn handle(plan: Plan, edit app: App) {
  if pressed(keys_for(plan, app)) is some(action) { perform(plan, edit app, action) }
  if app.is_holding and ui.every("hold", hold_pace) { app.keep_holding(plan) }
}

// This asks about every key, since that's how `ui.key_help` learns of them.
fn pressed(keys: Keys) -> Action? {
  var found: Action? = none
  for binding in keys.upper {
    if binding.action is not none and ui.is_pressed(binding.key) { found = binding.action }
  }

  for binding in keys.lower {
    if ui.is_pressed(binding.key, help: binding.name) { found = binding.action }
  }

  found
}

fn perform(plan: Plan, edit app: App, action: Action) {
  match action {
    :step(step) => app.take_step(plan, step)
    :go_on => app.go_on(plan)
    :skip => app.skip(plan)
    :toggle_tick => app.toggle_tick()
    :toggle_all => app.toggle_all()
    :change_help => app.change_help()
    :set_aside => app.set_aside(plan)
    :open_list => app.open_list()
    :quit => ui.quit()
  }
}

// The list and a walk both go by a walk's keys with h at its longest, so that the rows don't change
// with the name of h.
const row_width = one_row_width(walk_keys(:route, can_skip: false))
const row_width_with_skip = one_row_width(walk_keys(:route, can_skip: true))

fn one_row_width(keys: Keys) -> Int {
  names(keys.upper + keys.lower).sum(run => tui.display_width(run.text)) - gap.size
}

pub fn show_names(plan: Plan, app: App, columns: Size) {
  upper = keys_for(plan, app).upper_names
  needed = if app.can_skip(plan) { row_width_with_skip } else { row_width }
  is_stacked = columns < needed and not upper.is_empty()
  if is_stacked { ui.styled_text(upper, wraps: false) }
  ui.row(() => {
    if not is_stacked { ui.styled_text(upper, wraps: false) }
    ui.key_help()
  })
}

// What comes between two keys' names, here and in `ui.key_help`.
const gap = "  "

// Neighbors that have one name share it, as in "↑↓ choose".
fn names(bindings: [Binding]) -> List<Run> {
  bindings.chunks_by(binding => binding.name[..]).flat_map(group => [
    Run { text: group.map(binding => label(binding.key)).join(""), style: bold },
    Run { text: " {group[0].name}{gap}", style: faint },
  ])
}

fn label(key: Key) -> Text {
  match key {
    :left => "←"
    :up => "↑"
    :down => "↓"
    :right => "→"
    :enter => "enter"
    :char(' ') => "space"
    :char(letter) => "{letter}"
    else => panic("no other key is bound")
  }
}

// How she's told to get from one square of her way to the next.
pub fn step_name(from: Square, to: Square) -> Text {
  step = Step.all.first_where(each => from.after(each) == to) else panic("routes go by steps")
  binding = step_key(step)
  if step is :stay { binding.name } else { label(binding.key) }
}
