// These tests run the real main again and again, on a simulated machine.
import random
import unix
import extra/tui
import server/scenarios {
  HostProcess, main_host, read_file_bytes, run_command, start_command, wait, write_file,
}
import ./console { checklist, down, not_saving, off_book, right, up, with_help }
import ./main
import ./samples { knock, slow_tea, tea }

// From the list, this walks both passages cleanly off book.
const learn_it_all = "hh\r{right}{right}\r{down}\r"

// Her home folder has just this scene, in scene.txt.
fn at_home(scene: Str, evenings: fn()) {
  scenarios.run(main.main, autostart: false, settings: ["HOME=/here"], () => {
    write_file("scene.txt", scene)
    evenings()
  })
}

// Returns the text on the screen after these keys are typed.
fn press(program: HostProcess, keys: Str) -> Text {
  program.type_text(keys)
  wait(100ms)
  var pane = tui.Pane.new(80, 24, 0)
  _ = pane.push(program.terminal_output().bytes)
  pane.frame(0).text()
}

// Opens a scene, takes a part, and types these keys at the list.
fn sit(keys: Str = "", file: Str = "scene.txt", role: Size = 0) -> HostProcess {
  program = start_command(file, has_terminal: true)
  wait(100ms)
  _ = press(program, down.repeat(role) + "\r" + keys)
  program
}

// Returns the lines that are printed once the screen is put back.
fn quit(program: HostProcess) -> List<Text> {
  program.type_text("q")
  expect program.wait_for_exit(10s) == 0
  press(program, "").lines().map(line => copy line.trim()).filter(line => not line.is_empty())
}

// The list as a new sitting shows it.
fn reopened(file: Str = "scene.txt", role: Size = 0) -> List<Text> {
  program = sit(file: file, role: role)
  rows = checklist(press(program, ""))
  _ = quit(program)
  rows
}

const both_learned: List<Text> = ["[ ] One: learned in 1 walk", "[ ] Two: learned in 1 walk"]
const neither_walked: List<Text> = ["[x] One: not walked yet", "[x] Two: not walked yet"]

test "the next sitting carries on from where she left off, in her part only" with scenarios {
  at_home(tea, () => {
    expect reopened() == neither_walked
    summary: List<Text> = ["One: learned in 2 walks", "Two: ready to try off book, after 1 walk"]
    expect quit(sit("\r{right}{right}\r{down}\r{right}{right}")) == summary
    expect reopened() == ["[ ] {summary[0]}", "[x] {summary[1]}"]

    next = sit()
    expect press(next, "\r").contains("Off book") and quit(next) == summary

    as_bob = start_command("scene.txt", has_terminal: true)
    expect checklist(press(as_bob, down + "\r")) == neither_walked
    expect quit(as_bob) == []
  })
}

test "a note that's on the screen is remembered, however the sitting ends" with scenarios {
  signal: unix.SignalKind = each(:kill, :term, :hup)
  at_home(tea, () => {
    program = sit(learn_it_all)
    list = press(program, "p")
    expect checklist(list) == both_learned and press(program, "\r") == list
    expect press(program, " \r{right}p") == list
    expect press(program, " \r{up}").contains("Nearly walked off")
    program.signal(signal)
    _ = program.wait_for_exit(10s)
    expect not program.terminal_output().contains("being saved")
    expect reopened() == ["[x] One: needs more practice, after 2 walks", both_learned[1]]
    expect press(sit(), "\r").contains("next: →")
  })
}

test "a passage that's set aside stays so until she walks it" with scenarios {
  at_home(tea, () => {
    expect quit(sit("a{down} \rx")) == ["One: not walked yet", "Two: set aside"]
    expect reopened() == ["[x] One: not walked yet", "[ ] Two: set aside"]
    expect quit(sit("a{down} \r{down}"))[1] == "Two: ready to try off book, after 1 walk"
  })
}

test "a passage that the director changes is due again, until it's put back" with scenarios {
  at_home(tea, () => {
    _ = quit(sit(learn_it_all))
    write_file("scene.txt", tea.replace("Ann to C1", "Ann to B2"))
    expect reopened() == ["[x] One: changed by the director", "[x] Two: changed by the director"]
    write_file("scene.txt", tea)
    expect reopened() == both_learned

    write_file("scene.txt", tea.replace("cue 1", "cue 2"))
    expect reopened() == [both_learned[0], "[x] Two: changed by the director"]
    expect quit(sit("\r{down} "))
      == ["One: learned in 1 walk", "Two: ready to try off book, after 1 walk"]
  })
}

test "drafts with one title share their standings, and keep each other's passages" with scenarios {
  draft = tea
    .replace("Tea", "TEA")
    .replace("role Ann at A1\nrole Bob at D2", "role Bob at D2\nrole Ann at A1")
    .replace("Sit.", "Do sit.\nmove Bob to D1")
    .replace("passage One", "passage Dawn\ncue 1 (Birds)\npassage One")
  at_home(tea, () => {
    _ = quit(sit(learn_it_all))
    write_file("new.txt", draft)
    expect reopened("new.txt", role: 1) == ["[x] Dawn: not walked yet"] + both_learned
    program = sit(file: "new.txt", role: 1)
    ending = press(program, "\rx")
    expect ending.contains("end of practice") and ending.count("learned in 1 walk") == 2
    _ = quit(program)

    _ = quit(sit(" \r{right}{right}"))
    expect reopened("new.txt", role: 1)
      == ["[ ] Dawn: set aside", "[ ] One: learned in 2 walks", both_learned[1]]
    write_file("new.txt", draft.replace("TEA", "Supper"))
    expect reopened("new.txt", role: 1) == ["[x] Dawn: not walked yet"] + neither_walked
  })
}

test "a scene with no title is known by its file's name, without folders" with scenarios {
  untitled = tea.replace("title Tea", each("", "title"))
  at_home(untitled, () => {
    for file in ["drafts/SCENE.txt", "other.txt"] { write_file(file, untitled) }
    _ = quit(sit(learn_it_all))
    expect reopened("drafts/SCENE.txt") == both_learned and reopened("other.txt") == neither_walked
    write_file("scene.txt", tea.replace("Tea", "Untitled scene"))
    expect reopened() == neither_walked
  })
}

test "the second of two passages with one title has its own standing" with scenarios {
  at_home(tea.replace("Two", "One"), () => {
    _ = quit(sit(" hh\r{down}"))
    expect reopened() == ["[x] One: not walked yet", "[ ] One: learned in 1 walk"]
  })
}

test "a note that she earns in a hold is saved with no key pressed" with scenarios {
  at_home(tea, () => {
    program = sit("\r\r")
    wait(1s)
    program.signal(:kill)
    expect reopened()[0] == "[x] One: needs more practice, after 1 walk"
  })
}

test "a walk that she skips through is printed when she quits" with scenarios {
  at_home(slow_tea, () => {
    expect quit(sit("\rn{right}{right}nn\r")) == [
      "One: ready to try off book, after 1 walk",
      "Two: not walked yet",
      "Three: not walked yet",
    ]
  })
}

test "a walk that a skip ends is saved at once" with scenarios {
  at_home(slow_tea, () => {
    program = sit("a{down}{down} \r")
    expect press(program, "n").contains("A clean walk · 1 of 1 mark met")
    program.signal(:kill)
    expect reopened() == neither_walked + ["[x] Three: ready to try off book, after 1 walk"]
  })
}

test "a note that she earns in a skip is saved at once" with scenarios {
  at_home(slow_tea, () => {
    program = sit("\r{right}")
    expect press(program, "n").contains("Cue 3 of 5")
    program.signal(:kill)
    expect reopened()[0] == "[x] One: needs more practice, after 1 walk"
  })
}

fn record_path() -> Text {
  paths = main_host().edit_disk(disk => disk.files.keys()).filter(path => path != "scene.txt")
  expect paths.size == 1 and paths[0].starts_with(".walk-your-part/tea-")
  paths[0]
}

test "a damaged or unreadable record is named and left alone, and nothing is drawn" with scenarios {
  is_cut = each(true, false)
  at_home(tea, () => {
    _ = quit(sit(learn_it_all))
    path = record_path()
    var contents = read_file_bytes(path) else panic("it was saved")
    if is_cut {
      contents.truncate(contents.size / 2)
      write_file(path, contents)
    } else {
      main_host().edit_disk(disk => disk.denied = [path, "/here/{path}"])
    }

    result = run_command("scene.txt", has_terminal: true)
    said = result.stdout + result.stderr
    expect result.exit_code == 1 and said.contains(path) and not said.contains("\x1b[?1049h")
    expect record_path() == path and read_file_bytes(path) == contents
    write_file("scene.txt", tea.replace("Tea", "Supper"))
    expect reopened() == neither_walked
  })
}

test "with no home folder she can practise, and is told that nothing is saved" with scenarios {
  home = each("OTHER=1", "HOME=", "HOME=/nowhere", "HOME=/here/scene.txt")
  scenarios.run(main.main, autostart: false, settings: [home], () => {
    write_file("scene.txt", tea)
    program = sit()
    for keys in ["", "hh\r", right + right, "\r{down}\r", "p"] {
      expect press(program, keys).contains(not_saving)
    }

    expect quit(program) == ["One: learned in 1 walk", "Two: learned in 1 walk", not_saving]
    expect main_host().edit_disk(disk => disk.files.keys()) == ["scene.txt"]
  })
}

test "she's told that saving failed until it succeeds, and then nothing is lost" with scenarios {
  (keys, two) =
    each(("\r{down}", both_learned[1]), ("p", neither_walked[1]), ("", neither_walked[1]))
  at_home(tea, () => {
    program = sit()
    main_host().edit_disk(disk => disk.free_bytes = 0)
    expect press(program, "hh\r{right}{right}").contains(not_saving)
    main_host().edit_disk(disk => disk.free_bytes = 1_000_000)
    expect press(program, keys).contains(not_saving) == (keys == "")
    expect not quit(program).has(not_saving)
    expect reopened() == [both_learned[0], two]
  })
}

test "whichever step of a save fails, the walk is counted once" with scenarios {
  step = each(0..16)
  at_home(tea, () => {
    program = sit("hh\r{right}")
    main_host().edit_disk(disk => disk.failing_changes = [step])
    has_failed = press(program, right).contains(not_saving)

    // The steps that are tried run from inside this save to beyond it.
    if step is 1 | 15 { expect has_failed == (step == 1) }
    _ = press(program, "\r{down}")
    expect not quit(program).has(not_saving)
    expect reopened() == both_learned
  })
}

test "a kill or a power cut during a save leaves the old standing or the new" with scenarios {
  (is_power_cut, delay) = (each(true, false), each(0..8))
  at_home(tea, () => {
    program = sit(learn_it_all + "p \r")
    main_host().set_disk_fault(:slow(1s))
    program.type_text(up)
    wait(1s * delay)
    was_shown = press(program, "").contains("Nearly walked off")
    if delay is 0 | 7 { expect was_shown == (delay == 7) }
    if is_power_cut { scenarios.power_loss() } else { program.signal(:kill) }
    main_host().set_disk_fault(:ok)
    wait(2s)
    rows = reopened()
    expect rows == ["[x] One: needs more practice, after 2 walks", both_learned[1]]
      or (rows == both_learned and not was_shown)
  })
}

test "two sittings at once keep each other's work, and both of their walks count" with scenarios {
  at_home(tea, () => {
    (first, second, as_bob) = (sit("hh\r{right}"), sit("hh\r{right}"), sit("\r", role: 1))
    main_host().set_disk_fault(:slow(20ms))
    first.type_text(right)
    second.type_text("{right}\r{down}")
    as_bob.type_text("x")
    wait(2s)
    main_host().set_disk_fault(:ok)
    for program in [first, second] {
      expect quit(program) == ["One: learned in 2 walks", "Two: learned in 1 walk"]
    }

    _ = quit(as_bob)
    expect reopened() == ["[ ] One: learned in 2 walks", both_learned[1]]
    expect reopened(role: 1) == ["[ ] One: set aside", neither_walked[1]]
  })
}

test "the list doesn't call a passage learned after a note in another sitting" with scenarios {
  at_home(tea, () => {
    first = sit(learn_it_all)
    _ = quit(sit(" \r{up}"))
    expect checklist(press(first, "p"))[0] == "[x] One: needs more practice, after 2 walks"
  })
}

test "a record that's lost during a sitting is put back, but a damaged one is left" with scenarios {
  at_home(tea, () => {
    _ = quit(sit(learn_it_all))
    (path, first) = (record_path(), sit())
    scenarios.remove_file(path)
    _ = quit(first)
    expect reopened() == both_learned

    second = sit()
    write_file(path, "oops")
    expect press(second, " \r{up}").contains(not_saving) and quit(second).has(not_saving)
    expect scenarios.read_file(path) == "oops"
  })
}

// A full disk can still be read.
type DiskState = working | full | unreadable

fn set_disk(state: DiskState) {
  main_host().edit_disk(disk => {
    disk.free_bytes = if state is :full { 0 } else { 1_000_000 }
    disk.denied = if state is :unreadable { [".walk-your-part"] } else { [] }
  })
}

// Types these keys while the disk is in this state.
fn press_with(state: DiskState, program: HostProcess, keys: Str) -> Text {
  set_disk(state)
  screen = press(program, keys)
  set_disk(:working)
  screen
}

fn press_unsaved(program: HostProcess, keys: Str) {
  expect press_with(:unreadable, program, keys).contains(not_saving)
}

test "between a late walk and one that it hadn't seen, the lower standing wins" with scenarios {
  (late, other, standing) = each(
    (" ", with_help + up, "needs more practice, after 2 walks"),
    (" ", with_help + " ", "ready to try off book, after 2 walks"),
    (" ", off_book + " ", "learned in 2 walks"),
    (" ", with_help + up + "x", "set aside"),
    (" ", "", "learned in 1 walk"),
    (up, off_book + " ", "needs more practice, after 2 walks"),
  )
  at_home(knock, () => {
    first = sit(off_book)
    press_unsaved(first, late)
    _ = quit(sit(other))
    expect quit(first) == ["One: {standing}"]
    expect reopened().map(row => copy row[4..]) == ["One: {standing}"]
  })
}

test "the list has the lower standing, and she can then earn another" with scenarios {
  at_home(knock, () => {
    first = sit(off_book)
    press_unsaved(first, " ")
    _ = quit(sit(with_help + up))
    expect checklist(press(first, "p")) == ["[x] One: needs more practice, after 2 walks"]
    _ = press(first, "\r ")
    expect quit(first) == ["One: learned in 3 walks"]
  })
}

test "a walk that's saved at once gives the standing, whatever she hadn't seen" with scenarios {
  at_home(knock, () => {
    first = sit(off_book)
    _ = quit(sit(with_help + up))
    _ = press(first, " ")
    expect quit(first) == ["One: learned in 2 walks"]
  })
}

// What she can do in a walk of One that starts off book. Three presses of h count as help.
table Deed | keys: Str | standing: Str {
  noted    | up        | "needs more practice"
  helped   | "hhh "    | "ready to try off book"
  given_up | up + "x"  | "set aside"
  off_book | " "       | "learned"
}

test "of any two walks that could each be the latest, the lower standing wins" with scenarios {
  (late, other, is_other_late) = (each(Deed.all), each(Deed.all), each(false, true))
  at_home(knock, () => {
    (first, second) = (sit(off_book), sit(off_book))
    press_unsaved(first, late.keys)
    if is_other_late { press_unsaved(second, other.keys) } else { _ = press(second, other.keys) }
    _ = quit(second)
    expect quit(first)[0].contains(Deed.all[min(Int(late), Int(other))].standing)
  })
}

data Walked { sitting: Int, draft: Text, deed: Deed, is_saved: Bool = false }

test "however sittings save, learned means a clean latest walk off book" (seed: u64)
    with scenarios {
  var rng = random.new(seed), walks = List<Walked>()
  drafts: List<Text> = [
    "scene.txt",
    "scene.txt",
    if rng.below(2) == 0 { "scene.txt" } else { "new.txt" },
  ]
  at_home(knock, () => {
    write_file("new.txt", knock.replace("cue 1 ", "cue 1 Ann: "))
    programs = drafts.map(draft => sit(off_book, draft))
    for _ in 0..12 {
      sitting = rng.below(programs.size)
      (program, draft) = (programs[sitting], drafts[sitting])
      disk_state = DiskState.all[rng.below(3)]
      deed = if rng.below(2) == 0 { Deed.off_book } else { Deed.all[rng.below(3)] }
      is_walked = rng.below(3) > 0
      if is_walked {
        walks.push(Walked { sitting, draft, deed })
        screen = press_with(disk_state, program, deed.keys)
        expect screen.contains(not_saving) == (disk_state is not :working)
      }

      row = checklist(press_with(disk_state, program, "p"))[0]
      if disk_state is :working {
        for edit walk in walks { walk.is_saved = walk.is_saved or walk.sitting == sitting }
        if is_walked { expect row.contains(deed.standing) }
      }

      // It can't know of a walk that another sitting hasn't saved, or in a record it can't read.
      known =
        walks.filter(walk => walk.draft == draft and (walk.is_saved or walk.sitting == sitting))
      if disk_state is not :unreadable {
        if row.contains("learned") { expect known.last()?.deed == Deed.off_book }
        if not drafts.has("new.txt") and row.contains(" walk") and not known.is_empty() {
          expect row.ends_with(" {known.size.with_noun("walk", "walks")}")
        }
      }

      _ = press(program, if row.starts_with("[x]") { "\r" } else { " \r" })
    }
  })
}

test "only a walk of the same passage and part can lower a late one" with scenarios {
  (keys, role) = each((" \r{up}", 0), ("\r{up}{up}", 1), ("\rx", 0))
  at_home(tea, () => {
    first = sit("hh\r{right}")
    press_unsaved(first, right)
    _ = quit(sit(keys, role: role))
    expect quit(first)[0] == "One: learned in 1 walk"
  })
}

test "a late walk isn't lowered by her own, or by one that the sitting had seen" with scenarios {
  at_home(knock, () => {
    _ = quit(sit(with_help + up))
    first = sit(off_book)
    press_unsaved(first, "{up}\r ")
    if each(false, true) {
      _ = quit(sit(off_book + " "))
      expect quit(first) == ["One: learned in 4 walks"]
    } else {
      expect quit(first) == ["One: learned in 3 walks"]
    }
  })
}

test "a walk that's saved at once gives the standing, with a late one before it" with scenarios {
  at_home(knock, () => {
    first = sit(off_book)
    press_unsaved(first, "{up}\r")
    _ = quit(sit(with_help + up))
    _ = press(first, " ")
    expect quit(first) == ["One: learned in 3 walks"]
  })
}

test "a late walk is lowered by one of its own draft, though another's came after" with scenarios {
  (keys, standing) =
    each(("", "learned in 1 walk"), (with_help + up, "needs more practice, after 1 walk"))
  at_home(knock, () => {
    write_file("new.txt", knock.replace("cue 1", "cue 2"))
    first = sit(off_book)
    press_unsaved(first, " ")
    _ = quit(sit(keys))
    _ = quit(sit(with_help + up, "new.txt"))
    expect quit(first) == ["One: {standing}"]
  })
}

test "a walk that's put back in a new record is a late one" with scenarios {
  at_home(tea, () => {
    first = sit(learn_it_all)
    scenarios.remove_file(record_path())
    _ = quit(sit(with_help + up))
    expect quit(first) == ["One: needs more practice, after 2 walks", "Two: learned in 1 walk"]
  })
}

test "setting a passage aside isn't a walk, however late it's saved" with scenarios {
  (keys, standing) = each((with_help + up, "set aside"), (off_book + " ", "learned in 1 walk"))
  at_home(knock, () => {
    first = sit(off_book)
    press_unsaved(first, "x")
    _ = quit(sit(keys))
    expect quit(first) == ["One: {standing}"]
  })
}

test "a sitting that still can't save takes in a later note" with scenarios {
  at_home(knock, () => {
    first = sit(off_book)
    _ = press_with(:full, first, " ")
    _ = quit(sit(with_help + up))
    set_disk(:full)
    expect checklist(press(first, "p")) == ["[x] One: needs more practice, after 2 walks"]
    expect quit(first) == ["One: needs more practice, after 2 walks", not_saving]
  })
}

test "a second title is refused, and her standings are there once it's taken out" with scenarios {
  at_home(knock, () => {
    _ = quit(sit(off_book + " "))
    write_file("scene.txt", knock + "title Act 2\npassage Two\ncue 1 (A bell)")
    result = run_command("scene.txt")
    expect result.exit_code == 1
    expect result.stderr
      == "walk-your-part: line 6: a scene has one title line, before any passage or cue\n"
    write_file("scene.txt", knock + "passage Two\ncue 1 (A bell)")
    expect reopened() == ["[ ] One: learned in 1 walk", "[x] Two: not walked yet"]
  })
}

test "a scene with an empty title line is the same untitled scene as without it" with scenarios {
  at_home(knock.replace("title Act 1", "title"), () => {
    program = sit()
    expect press(program, "").starts_with("Untitled scene")
    expect press(program, off_book + " ").starts_with("Untitled scene")
    _ = quit(program)
    write_file("scene.txt", knock.replace("title Act 1\n", ""))
    expect reopened() == ["[ ] One: learned in 1 walk"]
  })
}

test "an untitled file is the same scene as one whose title is its name, with the extension"
    with scenarios {
  (title, row) = each(("ACT.TXT", "[ ] One: learned in 1 walk"), ("act", "[x] One: not walked yet"))
  at_home(knock.replace("Act 1", title), () => {
    write_file("act.txt", knock.replace("title Act 1\n", ""))
    _ = quit(sit(off_book + " ", "act.txt"))
    expect reopened() == [row]
  })
}

test "of two late walks, only the one whose passage has an unseen walk is lowered" with scenarios {
  at_home(knock + "passage Two\ncue 1 (A bell)", () => {
    first = sit(off_book)
    press_unsaved(first, " \r ")
    _ = quit(sit(" " + with_help + up))
    expect quit(first) == ["One: learned in 1 walk", "Two: needs more practice, after 2 walks"]
  })
}

test "an x after a late walk is that walk's standing, and the lower one wins" with scenarios {
  at_home(knock, () => {
    first = sit(off_book)
    press_unsaved(first, up + "x")
    _ = quit(sit(with_help + " "))
    expect quit(first) == ["One: ready to try off book, after 2 walks"]
  })
}

test "a late walk after an x is compared with the standing that the x left" with scenarios {
  at_home(knock, () => {
    first = sit(off_book)
    press_unsaved(first, "xp \r ")
    _ = quit(sit(with_help + up))
    expect quit(first) == ["One: set aside"]
  })
}
