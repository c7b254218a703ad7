// These tests run the real main again and again, on a simulated machine.
import unix
import extra/tui
import server/scenarios { HostProcess, start_command, wait, write_file }
import ./main
import ./samples { checklist, tea }

const up = "\x1b[A"
const down = "\x1b[B"
const right = "\x1b[C"

// From the list, this walks both passages cleanly off book.
const learn_it_all = "hh\r{right}{right}\r{down}\r"

fn at_home(evenings: fn()) {
  scenarios.run(main.main, autostart: false, settings: ["HOME=/here"], () => {
    write_file("tea.txt", tea)
    evenings()
  })
}

// Returns the text on the screen after these keys are typed.
fn press(program: HostProcess, keys: Str) -> Text {
  program.type_text(keys)
  wait(100ms)
  var pane = tui.Pane.new(80, 24, 0)
  _ = pane.push(program.terminal_output().bytes)
  pane.frame(0).text()
}

// Opens a scene, takes the first part, and types these keys at the list.
fn sit(keys: Str = "", file: Str = "tea.txt") -> HostProcess {
  program = start_command(file, has_terminal: true)
  wait(100ms)
  _ = press(program, "\r" + keys)
  program
}

// Returns the lines that are printed once the screen is put back.
fn quit(program: HostProcess) -> List<Text> {
  program.type_text("q")
  expect program.wait_for_exit(10s) == 0
  press(program, "").lines().map(line => copy line.trim()).filter(line => not line.is_empty())
}

// The list as a new sitting shows it.
fn reopened(file: Str = "tea.txt") -> List<Text> {
  program = sit(file: file)
  rows = checklist(press(program, ""))
  _ = quit(program)
  rows
}

const both_learned: List<Text> = ["[ ] One: learned in 1 walk", "[ ] Two: learned in 1 walk"]
const neither_walked: List<Text> = ["[x] One: not walked yet", "[x] Two: not walked yet"]

test "the next sitting carries on from where she left off, in her part only" with scenarios {
  at_home(() => {
    expect reopened() == neither_walked
    summary: List<Text> = ["One: learned in 2 walks", "Two: ready to try off book, after 1 walk"]
    expect quit(sit("\r{right}{right}\r{down}\r{right}{right}")) == summary
    expect reopened() == ["[ ] {summary[0]}", "[x] {summary[1]}"]

    next = sit()
    expect press(next, "\r").contains("Off book") and quit(next) == summary

    as_bob = start_command("tea.txt", has_terminal: true)
    expect checklist(press(as_bob, down + "\r")) == neither_walked
    expect quit(as_bob) == []
  })
}

test "a note that's on the screen is remembered, however the sitting ends" with scenarios {
  signal: unix.SignalKind = each(:kill, :term, :hup)
  at_home(() => {
    program = sit(learn_it_all)
    list = press(program, "p")
    expect checklist(list) == both_learned and press(program, "\r") == list
    expect press(program, " \r{right}p") == list
    expect press(program, " \r{up}").contains("Nearly walked off")
    program.signal(signal)
    _ = program.wait_for_exit(10s)
    expect not program.terminal_output().contains("being saved")
    expect reopened() == ["[x] One: needs more practice, after 2 walks", both_learned[1]]
    expect press(sit(), "\r").contains("next: →")
  })
}
