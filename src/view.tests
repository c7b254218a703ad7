// A Session runs the view with no terminal.
import ./scene_file

test "the set is drawn with its columns and rows named" {
  scene = scene_file.read("title Study\n|#.T\n|...\nrole Ann at A2\ncue 1 (Dawn)")
  var session = ui.Session.new((40, 10))
  screen = session.render((edit provider) => with ui.View = edit provider { show(scene) }).text()
  expect screen.contains("Study") and screen.contains(" A  B  C")
  expect screen.contains("1 ███ · ░T░") and screen.contains("2 YOU ·  ·")
}
