// These tests run the real main on a fake terminal. Time is simulated, so waiting takes no time.
import sockets { FakeSignals }
import system { FakeDisk, FakeEnv, FakeLog, FakeStdin, FakeStdout }
import unix { FakeTerminal }
import ./console { begin, right }

const small_scene = "title Study\n|...\nrole Ann at A1\ncue 1 (Dawn)"

fn disk_with_scene() -> FakeDisk {
  var disk = FakeDisk.new()
  disk.files["scene.txt"] = copy small_scene.bytes
  disk
}

with Env = FakeEnv { vars: Map.of_pairs([("HOME", "/here")]), arguments: ["scene.txt"] },
  Fs, Disk, FileInfo, FileControl = disk_with_scene(),
  Log = FakeLog.new(),
  Signals = FakeSignals.new(),
  Stdin = FakeStdin { input: [], stays_open: true },
  Stdout, Console = FakeStdout.new(),
  Terminal = FakeTerminal.new()

test "q quits, and the terminal is put back" {
  // If the q were lost, the program would rightly keep running.
  run_as_written()
  Stdin.after(2s, "q")
  expect main() == 0 and Terminal.mode is :normal
  expect Stdout.out.contains("Study")
}

test "how each passage went is printed at the end" {
  run_as_written()
  Fs.files["scene.txt"] = copy (small_scene + "\npassage Two\x1b\ncue 1 (Dusk)").bytes
  Stdin.after(1s, begin + right)
  Stdin.after(2s, "q")
  expect main() == 0
  expect Stdout.out.ends_with(
    "Opening: needs more practice, after 1 walk\nTwo\u{fffd}: not walked yet\n"
  )
}

test "Ctrl-C isn't a success" {
  run_as_written()
  Stdin.after(1s, "\x03")
  expect main() == 130
}

test "no step is taken once the terminal has shrunk, and she can still quit" {
  run_as_written()
  (key, exit_code) = each(("q", 0), ("\x03", 130))
  Stdin.after(1s, begin)
  Terminal.after(2s, 40, 12)
  Stdin.after(3s, " ")
  Stdin.after(4s, key)
  expect main() == exit_code
  expect Stdout.out.contains("Make the window") and not Stdout.out.contains("Opening:")
}

test "the terminal is put back after SIGTERM" {
  run_as_written()  // If the signal were lost, the program would rightly keep running.
  Signals.after(1s, :term)
  _ = main()
  expect Terminal.mode is :normal and Signals.exit_signal == :term
}

test "it says so if there's no terminal" {
  Terminal.attached = false
  expect main() == 1 and Log.lines.any(line => line.contains("can't use the terminal"))
}

test "a mistake in the file is reported with its line" {
  run_as_written()
  Fs.files["scene.txt"] = copy "|...\nexit left".bytes
  expect main() == 1
  expect Log.lines == ["walk-your-part: line 2: a line can't begin with \"exit\""]
}

test "a scene that can't be rehearsed is refused before the screen is taken over" {
  run_as_written()
  (scene, message) = each(
    (
      "|.#.\nrole Ann at A1\ncue 9 (Dawn)\nmove Ann to C1",
      "line 3: the set leaves Ann no way to C1",
    ),
    ("|...", "the scene has no roles"),
  )
  Fs.files["scene.txt"] = copy scene.bytes
  expect main() == 1 and Log.lines == ["walk-your-part: {message}"] and Stdout.out.is_empty()
}

test "the program opens on the long moves, and waits there" {
  run_as_written()
  cues = "\nmove Ann to C1\ncue 1 (Noon)\nmove Ann to A1"
  Fs.files["scene.txt"] = copy (small_scene + cues).bytes
  Stdin.after(60s, "q")
  expect main() == 0 and not Stdout.out.contains("Which")
  expect Stdout.out.contains("from A1 to C1") and Stdout.out.contains("from C1 to A1")
}

test "a missing file is reported" {
  run_as_written()
  Fs.files.clear()
  expect main() == 1 and Log.lines.any(line => line.contains("no such file"))
}
