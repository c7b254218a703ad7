// Runs the view with no terminal, at 80 by 24 to begin with. Unlike a Sitting, it saves nothing.
import extra/term_ui as ui
import ./app { App }
import ./console { down }
import ./keys
import ./plan { Plan }
import ./samples { planned }
import ./view
import ./wording

pub data Preview {
  plan: Plan,
  app: App,
  session: ui.Session,
  window: (Size, Size) = (80, 24),
  is_saving: Bool = true,
}

pub fn Preview.new(scene: Str) -> Preview {
  plan = planned(scene)
  Preview { app: App.new(plan), plan, session: ui.Session.new((80, 24)) }
}

pub fn Preview.resize(edit self, window: (Size, Size)) {
  @window = window
  @session.resize(window)
}

// Returns the text on the screen after these keys are typed.
pub fn Preview.press(edit self, typed: Str) -> Text {
  @session.send_keys(typed)
  @session
    .render((edit provider) => with ui.View = edit provider {
      view.show(@plan, edit @app, @window, @is_saving)
    })
    .text()
}

pub fn Preview.wait(edit self, beats: Size) -> Text {
  for _ in 0..beats {
    _ = @press("")
    @session.advance(keys.hold_pace)
  }

  @press("")
}

pub fn Preview.summary(self) -> List<Text> {
  passages = @plan.scene.passages
  List.filled_by(passages.size, i => wording.summary(passages[i], @app.practice.progress[i]))
}

// Goes down a list, and returns those of `wanted` that come into view, in the order that they do.
pub fn Preview.scroll_through(edit self, wanted: [Text]) -> List<Text> {
  var seen = List<Text>(), screen = @press("")
  for _ in 0..=2 * wanted.size {
    for line in screen.lines() {
      if wanted.first_where(text => line.contains(text)) is some(text) { seen.push_unique(text) }
    }

    screen = @press(down)
  }

  seen
}
