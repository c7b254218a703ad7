// Runs the real main again and again, on a simulated machine with a home folder.
import extra/tui
import server/scenarios { HostProcess, main_host, start_command, wait, write_file }
import ./console { checklist, down, right }
import ./main

// From the list, this walks both passages of `tea` cleanly off book.
pub const learn_it_all = "hh\r{right}{right}\r{down}\r"

pub const both_learned: List<Text> = ["[ ] One: learned in 1 walk", "[ ] Two: learned in 1 walk"]
pub const neither_walked: List<Text> = ["[x] One: not walked yet", "[x] Two: not walked yet"]

// Her home folder has just this scene, in scene.txt.
pub fn at_home(scene: Str, evenings: fn()) {
  scenarios.run(main.main, autostart: false, settings: ["HOME=/here"], () => {
    write_file("scene.txt", scene)
    evenings()
  })
}

// Returns the text on the screen after these keys are typed.
pub fn press(program: HostProcess, keys: Str) -> Text {
  program.type_text(keys)
  wait(100ms)
  var pane = tui.Pane.new(80, 24, 0)
  _ = pane.push(program.terminal_output().bytes)
  pane.frame(0).text()
}

// Opens a scene, takes a part, and types these keys at the list.
pub fn sit(keys: Str = "", file: Str = "scene.txt", role: Size = 0) -> HostProcess {
  program = start_command(file, has_terminal: true)
  wait(100ms)
  _ = press(program, down.repeat(role) + "\r" + keys)
  program
}

// Returns the lines that are printed once the screen is put back.
pub fn quit(program: HostProcess) -> List<Text> {
  program.type_text("q")
  expect program.wait_for_exit(10s) == 0
  press(program, "").lines().map(line => copy line.trim()).filter(line => not line.is_empty())
}

// The list as a new sitting shows it.
pub fn reopened(file: Str = "scene.txt", role: Size = 0) -> List<Text> {
  program = sit(file: file, role: role)
  rows = checklist(press(program, ""))
  _ = quit(program)
  rows
}

pub fn record_path() -> Text {
  paths = main_host().edit_disk(disk => disk.files.keys()).filter(path => path != "scene.txt")
  expect paths.size == 1 and paths[0].starts_with(".walk-your-part/tea-")
  paths[0]
}
