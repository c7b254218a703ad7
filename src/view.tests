// A Session runs the view with no terminal.
import ./samples { planned }

const study = """
  title Study
  |#....
  |..T..
  |.....
  role Ann at A2
  role Ben at E1

  """

// The program, at 80 by 24.
type Sitting { plan: Plan, app: App, session: ui.Session }

fn Sitting.new(scene: Str) -> Sitting {
  plan = planned(scene)
  Sitting { app: App.new(plan), plan, session: ui.Session.new((80, 24)) }
}

// Returns the text on the screen after these keys are typed.
fn Sitting.press(edit self, keys: Str) -> Text {
  @session.send_keys(keys)
  @session.render((edit provider) => with ui.View = edit provider { show(@plan, edit @app) }).text()
}

const down = "\x1b[B"

test "she picks her part beside the opening positions" {
  var sitting = Sitting(study + "cue 1 (Dawn)")
  screen = sitting.press("")
  expect screen.contains("Study") and screen.contains("Which part is yours?")
  expect screen.contains("2 YOU · ░T░") and screen.contains("· Ben")
  expect sitting.press(down).contains("2 Ann · ░T░")
}

test "a long move is reported before anything else" {
  var sitting = Sitting(study + "cue 2 Ann: Well.\nmove Ben to B1")
  screen = sitting.press("")
  expect screen.contains("line 7     Too long: Ben needs 3 steps from E1 to B1, and has 2.")
  expect not screen.contains("Which part")
  expect sitting.press("\r").contains("Which part")
}
