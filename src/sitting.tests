import unix
import server/scenarios { main_host, read_file_bytes, run_command, start_command, wait, write_file }
import ./console { checklist, down, left, not_saving, off_book, right, up }
import ./home {
  at_home, both_learned, learn_it_all, neither_walked, press, quit, record_path, reopened, sit,
}
import ./main
import ./samples { knock, slow_tea, tea }

const readme: Str = embed "../README.md"

// What's remembered

test "README.md's first rehearsal runs as it's shown" with scenarios {
  shown = readme.cut_text("## A first rehearsal").1 else panic("it has that heading")
  scene = shown.cut_text("Build the program").0.lines().filter(line => line.starts_with("    "))
  summary = "Nora comes in: learned in 2 walks"
  expect shown.contains("    {summary}\n")
  at_home(scene.join("\n"), () => {
    program = start_command("scene.txt", has_terminal: true)
    for (keys, phrase) in [
      ("", "Which part is yours?"),
      ("\r", "[x] Nora comes in"),
      ("\r", "Go to B3"),
      (down + down + left, "On your mark"),
      ("  ", "A clean walk"),
      ("\r", "Off book"),
      (down + down + left + "  ", "A clean walk"),
    ] {
      expect press(program, keys).contains(phrase)
    }

    expect quit(program) == [summary] and reopened() == ["[ ] {summary}"]
  })
}

test "the next sitting carries on from where she left off, in her part only" with scenarios {
  at_home(tea, () => {
    expect reopened() == neither_walked
    summary: List<Text> = ["One: learned in 2 walks", "Two: ready to try off book, after 1 walk"]
    expect quit(sit("\r{right}{right}\r{down}\r{right}{right}")) == summary
    expect reopened() == ["[ ] {summary[0]}", "[x] {summary[1]}"]

    next = sit()
    expect press(next, "\r").contains("Off book") and quit(next) == summary

    as_bob = start_command("scene.txt", has_terminal: true)
    expect checklist(press(as_bob, down + "\r")) == neither_walked
    expect quit(as_bob) == []
  })
}

test "a passage that's set aside stays so until she walks it" with scenarios {
  at_home(tea, () => {
    expect quit(sit("a{down} \rx")) == ["One: not walked yet", "Two: set aside"]
    expect reopened() == ["[x] One: not walked yet", "[ ] Two: set aside"]
    expect quit(sit("a{down} \r{down}"))[1] == "Two: ready to try off book, after 1 walk"
  })
}

test "a walk that she skips through is printed when she quits" with scenarios {
  at_home(slow_tea, () => {
    expect quit(sit("\rn{right}{right}nn\r")) == [
      "One: ready to try off book, after 1 walk",
      "Two: not walked yet",
      "Three: not walked yet",
    ]
  })
}

test "a passage that the director changes is due again, until it's put back" with scenarios {
  at_home(tea, () => {
    _ = quit(sit(learn_it_all))
    write_file("scene.txt", tea.replace("Ann to C1", "Ann to B2"))
    expect reopened() == ["[x] One: changed by the director", "[x] Two: changed by the director"]
    write_file("scene.txt", tea)
    expect reopened() == both_learned

    write_file("scene.txt", tea.replace("cue 1", "cue 2"))
    expect reopened() == [both_learned[0], "[x] Two: changed by the director"]
    expect quit(sit("\r{down} "))
      == ["One: learned in 1 walk", "Two: ready to try off book, after 1 walk"]
  })
}

test "the second of two passages with one title has its own standing" with scenarios {
  at_home(tea.replace("Two", "One"), () => {
    _ = quit(sit(" hh\r{down}"))
    expect reopened() == ["[x] One: not walked yet", "[ ] One: learned in 1 walk"]
  })
}

// Which record is a scene's

test "drafts with one title share their standings, and keep each other's passages" with scenarios {
  draft = tea
    .replace("Tea", "TEA")
    .replace("role Ann at A1\nrole Bob at D2", "role Bob at D2\nrole Ann at A1")
    .replace("Sit.", "Do sit.\nmove Bob to D1")
    .replace("passage One", "passage Dawn\ncue 1 (Birds)\npassage One")
  at_home(tea, () => {
    _ = quit(sit(learn_it_all))
    write_file("new.txt", draft)
    expect reopened("new.txt", role: 1) == ["[x] Dawn: not walked yet"] + both_learned
    program = sit(file: "new.txt", role: 1)
    ending = press(program, "\rx")
    expect ending.contains("end of practice") and ending.count("learned in 1 walk") == 2
    _ = quit(program)

    _ = quit(sit(" \r{right}{right}"))
    expect reopened("new.txt", role: 1)
      == ["[ ] Dawn: set aside", "[ ] One: learned in 2 walks", both_learned[1]]
    write_file("new.txt", draft.replace("TEA", "Supper"))
    expect reopened("new.txt", role: 1) == ["[x] Dawn: not walked yet"] + neither_walked
  })
}

test "a scene with no title is known by its file's name, without folders" with scenarios {
  untitled = tea.replace("title Tea", each("", "title"))
  at_home(untitled, () => {
    for file in ["drafts/SCENE.txt", "other.txt"] { write_file(file, untitled) }
    _ = quit(sit(learn_it_all))
    expect reopened("drafts/SCENE.txt") == both_learned and reopened("other.txt") == neither_walked
    write_file("scene.txt", tea.replace("Tea", "Untitled scene"))
    expect reopened() == neither_walked
  })
}

test "an untitled file is the same scene as one whose title is its name, with the extension"
    with scenarios {
  (title, row) = each(("ACT.TXT", "[ ] One: learned in 1 walk"), ("act", "[x] One: not walked yet"))
  at_home(knock.replace("Act 1", title), () => {
    write_file("act.txt", knock.replace("title Act 1\n", ""))
    _ = quit(sit(off_book + " ", "act.txt"))
    expect reopened() == [row]
  })
}

test "a scene with an empty title line is the same untitled scene as without it" with scenarios {
  at_home(knock.replace("title Act 1", "title"), () => {
    program = sit()
    expect press(program, "").starts_with("Untitled scene")
    expect press(program, off_book + " ").starts_with("Untitled scene")
    _ = quit(program)
    write_file("scene.txt", knock.replace("title Act 1\n", ""))
    expect reopened() == ["[ ] One: learned in 1 walk"]
  })
}

test "a second title is refused, and her standings are there once it's taken out" with scenarios {
  at_home(knock, () => {
    _ = quit(sit(off_book + " "))
    write_file("scene.txt", knock + "title Act 2\npassage Two\ncue 1 (A bell)")
    result = run_command("scene.txt")
    expect result.exit_code == 1
    expect result.stderr
      == "walk-your-part: line 6: a scene has one title line, before any passage or cue\n"
    write_file("scene.txt", knock + "passage Two\ncue 1 (A bell)")
    expect reopened() == ["[ ] One: learned in 1 walk", "[x] Two: not walked yet"]
  })
}

// When it's saved

test "a note that's on the screen is remembered, however the sitting ends" with scenarios {
  signal: unix.SignalKind = each(:kill, :term, :hup)
  at_home(tea, () => {
    program = sit(learn_it_all)
    list = press(program, "p")
    expect checklist(list) == both_learned and press(program, "\r") == list
    expect press(program, " \r{right}p") == list
    expect press(program, " \r{up}").contains("Nearly walked off")
    program.signal(signal)
    _ = program.wait_for_exit(10s)
    expect not program.terminal_output().contains("being saved")
    expect reopened() == ["[x] One: needs more practice, after 2 walks", both_learned[1]]
    expect press(sit(), "\r").contains("next: →")
  })
}

test "a note that she earns in a hold is saved with no key pressed" with scenarios {
  at_home(tea, () => {
    program = sit("\r\r")
    wait(1s)
    program.signal(:kill)
    expect reopened()[0] == "[x] One: needs more practice, after 1 walk"
  })
}

test "a walk that a skip ends is saved at once" with scenarios {
  at_home(slow_tea, () => {
    program = sit("a{down}{down} \r")
    expect press(program, "n").contains("A clean walk · 1 of 1 mark met")
    program.signal(:kill)
    expect reopened() == neither_walked + ["[x] Three: ready to try off book, after 1 walk"]
  })
}

test "a note that she earns in a skip is saved at once" with scenarios {
  at_home(slow_tea, () => {
    program = sit("\r{right}")
    expect press(program, "n").contains("Cue 3 of 5")
    program.signal(:kill)
    expect reopened()[0] == "[x] One: needs more practice, after 1 walk"
  })
}

// When reading or saving fails

test "a damaged or unreadable record is named and left alone, and nothing is drawn" with scenarios {
  is_cut = each(true, false)
  at_home(tea, () => {
    _ = quit(sit(learn_it_all))
    path = record_path()
    var contents = read_file_bytes(path) else panic("it was saved")
    if is_cut {
      contents.truncate(contents.size / 2)
      write_file(path, contents)
    } else {
      main_host().edit_disk(disk => disk.denied = [path, "/here/{path}"])
    }

    result = run_command("scene.txt", has_terminal: true)
    said = result.stdout + result.stderr
    expect result.exit_code == 1 and said.contains(path) and not said.contains("\x1b[?1049h")
    expect record_path() == path and read_file_bytes(path) == contents
    write_file("scene.txt", tea.replace("Tea", "Supper"))
    expect reopened() == neither_walked
  })
}

test "a record that's lost during a sitting is put back, but a damaged one is left" with scenarios {
  at_home(tea, () => {
    _ = quit(sit(learn_it_all))
    (path, first) = (record_path(), sit())
    scenarios.remove_file(path)
    _ = quit(first)
    expect reopened() == both_learned

    second = sit()
    write_file(path, "oops")
    expect press(second, " \r{up}").contains(not_saving) and quit(second).has(not_saving)
    expect scenarios.read_file(path) == "oops"
  })
}

test "with no home folder she can practise, and is told that nothing is saved" with scenarios {
  home = each("OTHER=1", "HOME=", "HOME=/nowhere", "HOME=/here/scene.txt")
  scenarios.run(main.main, autostart: false, settings: [home], () => {
    write_file("scene.txt", tea)
    program = sit()
    for keys in ["", "hh\r", right + right, "\r{down}\r", "p"] {
      expect press(program, keys).contains(not_saving)
    }

    expect quit(program) == ["One: learned in 1 walk", "Two: learned in 1 walk", not_saving]
    expect main_host().edit_disk(disk => disk.files.keys()) == ["scene.txt"]
  })
}

test "she's told that saving failed until it succeeds, and then nothing is lost" with scenarios {
  (keys, two) =
    each(("\r{down}", both_learned[1]), ("p", neither_walked[1]), ("", neither_walked[1]))
  at_home(tea, () => {
    program = sit()
    main_host().edit_disk(disk => disk.free_bytes = 0)
    expect press(program, "hh\r{right}{right}").contains(not_saving)
    main_host().edit_disk(disk => disk.free_bytes = 1_000_000)
    expect press(program, keys).contains(not_saving) == (keys == "")
    expect not quit(program).has(not_saving)
    expect reopened() == [both_learned[0], two]
  })
}

test "whichever step of a save fails, the walk is counted once" with scenarios {
  step = each(0..16)
  at_home(tea, () => {
    program = sit("hh\r{right}")
    main_host().edit_disk(disk => disk.failing_changes = [step])
    has_failed = press(program, right).contains(not_saving)

    // The steps that are tried run from inside this save to beyond it.
    if step is 1 | 15 { expect has_failed == (step == 1) }
    _ = press(program, "\r{down}")
    expect not quit(program).has(not_saving)
    expect reopened() == both_learned
  })
}

test "a kill or a power cut during a save leaves the old standing or the new" with scenarios {
  (is_power_cut, delay) = (each(true, false), each(0..8))
  at_home(tea, () => {
    program = sit(learn_it_all + "p \r")
    main_host().set_disk_fault(:slow(1s))
    program.type_text(up)
    wait(1s * delay)
    was_shown = press(program, "").contains("Nearly walked off")
    if delay is 0 | 7 { expect was_shown == (delay == 7) }
    if is_power_cut { scenarios.power_loss() } else { program.signal(:kill) }
    main_host().set_disk_fault(:ok)
    wait(2s)
    rows = reopened()
    expect rows == ["[x] One: needs more practice, after 2 walks", both_learned[1]]
      or (rows == both_learned and not was_shown)
  })
}

// Several sittings at once. Their late saves are in journal.tests.

test "two sittings at once keep each other's work, and both of their walks count" with scenarios {
  at_home(tea, () => {
    (first, second, as_bob) = (sit("hh\r{right}"), sit("hh\r{right}"), sit("\r", role: 1))
    main_host().set_disk_fault(:slow(20ms))
    first.type_text(right)
    second.type_text("{right}\r{down}")
    as_bob.type_text("x")
    wait(2s)
    main_host().set_disk_fault(:ok)
    for program in [first, second] {
      expect quit(program) == ["One: learned in 2 walks", "Two: learned in 1 walk"]
    }

    _ = quit(as_bob)
    expect reopened() == ["[ ] One: learned in 2 walks", both_learned[1]]
    expect reopened(role: 1) == ["[ ] One: set aside", neither_walked[1]]
  })
}

test "the list doesn't call a passage learned after a note in another sitting" with scenarios {
  at_home(tea, () => {
    first = sit(learn_it_all)
    _ = quit(sit(" \r{up}"))
    expect checklist(press(first, "p"))[0] == "[x] One: needs more practice, after 2 walks"
  })
}
