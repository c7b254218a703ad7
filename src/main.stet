// walk-your-part SCENE
//
// Reads a scene file, and rehearses it on the terminal until the actor quits.
import cli
import io
import printf
import screen_io { ScreenIo }
import settings
import system
import terminal
import extra/term_ui as ui
import ./app { App }
import ./plan { Plan }
import ./record_file { Damaged, RecordFile }
import ./scene_file
import ./sitting { Sitting }
import ./wording

// Walks you through your moves in the scene that's set down in the text file SCENE.
data Options { file: cli.File }

Options is cli.Cli { file as "SCENE" }

// How long the program has to finish after a signal such as SIGTERM.
const time_to_stop = 5s

// Takes over the terminal, runs the view until it ends, and then puts the terminal back.
fn run_on_screen(plan: Plan, edit sitting: Sitting) -> ui.Ending {
  (ending, received) = terminal.full_screen(time_to_stop, screen => with ScreenIo = screen.io() {
    ui.run(edit sitting, (edit draft, edit provider) => with ui.View = edit provider {
      (columns, rows) = ScreenIo.size()
      draft.show(plan, (Size(columns), Size(rows)))
    })
  })

  // If a signal stopped the program, it exits by that signal once main has returned.
  if received is some(signal) { Signals.exit_with_signal(signal) }
  ending
}

// This leaves her a reminder of what to work on next time.
fn print_progress(plan: Plan, app: App) {
  if app.practice.progress.all(progress => progress.standing is :unwalked) { return }
  for i, progress in app.practice.progress {
    Console.print(printf.replace_control_chars(wording.summary(plan.scene.passages[i], progress)))
  }
}

fn report_mistake(mistake: scene_file.Mistake) -> u8 {
  place = if mistake.line_number is some(number) { "line {number}: " } else { "" }
  io.report(1, "walk-your-part: {system.unquoted_line(place + mistake.message)}")
}

// Returns none if she has no home folder.
fn record_file_for(scene_name: Str) -> RecordFile? {
  folder = settings.path("HOME/.walk-your-part") catch settings.Invalid(_) { none }
  RecordFile(try folder, scene_name)
}

fn main() -> u8 {
  options = cli.read<Options>("walk-your-part") catch e { return cli.report(e) }
  text = io.read_text(options.file.path()) catch e { return io.report(1, "walk-your-part: {e}") }
  plan = Plan.of(scene_file.read(text)) catch e { return report_mistake(e) }
  file = record_file_for(plan.scene.name(options.file.setting().path_text()))
  var sitting = Sitting.open(plan, file) catch e {
    io.print_error(match e {
      Damaged(damaged) => "walk-your-part: this scene's record is damaged: {damaged.path}"
      io.Error(cause) => "walk-your-part: can't read this scene's record: {cause.unquoted()}"
    })

    return 1
  }

  ending = run_on_screen(plan, edit sitting) catch e {
    return io.report(1, "walk-your-part: can't use the terminal: {e}")
  }

  sitting.sync(plan)
  print_progress(plan, sitting.app)
  if not sitting.is_saving { Console.print(wording.not_saving) }
  match ending {
    :quit => 0
    :interrupted => 130  // as a shell reports Ctrl-C
  }
}
