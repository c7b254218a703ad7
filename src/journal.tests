// The rule for late saves, as she meets it with several sittings and a disk that fails.
import random
import server/scenarios { HostProcess, main_host, write_file }
import ./console { checklist, not_saving, off_book, right, up, with_help }
import ./home { at_home, learn_it_all, press, quit, record_path, reopened, sit }
import ./samples { knock, tea }

// A full disk can still be read.
type DiskState = working | full | unreadable

fn set_disk(state: DiskState) {
  main_host().edit_disk(disk => {
    disk.free_bytes = if state is :full { 0 } else { 1_000_000 }
    disk.denied = if state is :unreadable { [".walk-your-part"] } else { [] }
  })
}

// Types these keys while the disk is in this state.
fn press_with(state: DiskState, program: HostProcess, keys: Str) -> Text {
  set_disk(state)
  screen = press(program, keys)
  set_disk(:working)
  screen
}

fn press_unsaved(program: HostProcess, keys: Str) {
  expect press_with(:unreadable, program, keys).contains(not_saving)
}

// What she can do in a walk of One that starts off book. Three presses of h count as help.
table Deed | keys: Str | standing: Str {
  noted    | up        | "needs more practice"
  helped   | "hhh "    | "ready to try off book"
  given_up | up + "x"  | "set aside"
  off_book | " "       | "learned"
}

data Walked { sitting: Int, draft: Text, deed: Deed, is_saved: Bool = false }

// Which standing wins

test "between a late walk and one that it hadn't seen, the lower standing wins" with scenarios {
  (late, other, standing) = each(
    (" ", with_help + up, "needs more practice, after 2 walks"),
    (" ", with_help + " ", "ready to try off book, after 2 walks"),
    (" ", off_book + " ", "learned in 2 walks"),
    (" ", with_help + up + "x", "set aside"),
    (" ", "", "learned in 1 walk"),
    (up, off_book + " ", "needs more practice, after 2 walks"),
  )
  at_home(knock, () => {
    first = sit(off_book)
    press_unsaved(first, late)
    _ = quit(sit(other))
    expect quit(first) == ["One: {standing}"]
    expect reopened().map(row => copy row[4..]) == ["One: {standing}"]
  })
}

test "of any two walks that could each be the latest, the lower standing wins" with scenarios {
  (late, other, is_other_late) = (each(Deed.all), each(Deed.all), each(false, true))
  at_home(knock, () => {
    (first, second) = (sit(off_book), sit(off_book))
    press_unsaved(first, late.keys)
    if is_other_late { press_unsaved(second, other.keys) } else { _ = press(second, other.keys) }
    _ = quit(second)
    expect quit(first)[0].contains(Deed.all[min(Int(late), Int(other))].standing)
  })
}

test "of two late walks, only the one whose passage has an unseen walk is lowered" with scenarios {
  at_home(knock + "passage Two\ncue 1 (A bell)", () => {
    first = sit(off_book)
    press_unsaved(first, " \r ")
    _ = quit(sit(" " + with_help + up))
    expect quit(first) == ["One: learned in 1 walk", "Two: needs more practice, after 2 walks"]
  })
}

test "the list has the lower standing, and she can then earn another" with scenarios {
  at_home(knock, () => {
    first = sit(off_book)
    press_unsaved(first, " ")
    _ = quit(sit(with_help + up))
    expect checklist(press(first, "p")) == ["[x] One: needs more practice, after 2 walks"]
    _ = press(first, "\r ")
    expect quit(first) == ["One: learned in 3 walks"]
  })
}

test "a sitting that still can't save takes in a later note" with scenarios {
  at_home(knock, () => {
    first = sit(off_book)
    _ = press_with(:full, first, " ")
    _ = quit(sit(with_help + up))
    set_disk(:full)
    expect checklist(press(first, "p")) == ["[x] One: needs more practice, after 2 walks"]
    expect quit(first) == ["One: needs more practice, after 2 walks", not_saving]
  })
}

test "a walk that's saved at once gives the standing, whatever she hadn't seen" with scenarios {
  at_home(knock, () => {
    first = sit(off_book)
    _ = quit(sit(with_help + up))
    _ = press(first, " ")
    expect quit(first) == ["One: learned in 2 walks"]
  })
}

test "a walk that's saved at once gives the standing, with a late one before it" with scenarios {
  at_home(knock, () => {
    first = sit(off_book)
    press_unsaved(first, "{up}\r")
    _ = quit(sit(with_help + up))
    _ = press(first, " ")
    expect quit(first) == ["One: learned in 3 walks"]
  })
}

// Which walks are compared

test "only a walk of the same passage and part can lower a late one" with scenarios {
  (keys, role) = each((" \r{up}", 0), ("\r{up}{up}", 1), ("\rx", 0))
  at_home(tea, () => {
    first = sit("hh\r{right}")
    press_unsaved(first, right)
    _ = quit(sit(keys, role: role))
    expect quit(first)[0] == "One: learned in 1 walk"
  })
}

test "a late walk isn't lowered by her own, or by one that the sitting had seen" with scenarios {
  at_home(knock, () => {
    _ = quit(sit(with_help + up))
    first = sit(off_book)
    press_unsaved(first, "{up}\r ")
    if each(false, true) {
      _ = quit(sit(off_book + " "))
      expect quit(first) == ["One: learned in 4 walks"]
    } else {
      expect quit(first) == ["One: learned in 3 walks"]
    }
  })
}

test "a late walk is lowered by one of its own draft, though another's came after" with scenarios {
  (keys, standing) =
    each(("", "learned in 1 walk"), (with_help + up, "needs more practice, after 1 walk"))
  at_home(knock, () => {
    write_file("new.txt", knock.replace("cue 1", "cue 2"))
    first = sit(off_book)
    press_unsaved(first, " ")
    _ = quit(sit(keys))
    _ = quit(sit(with_help + up, "new.txt"))
    expect quit(first) == ["One: {standing}"]
  })
}

test "a walk that's put back in a new record is a late one" with scenarios {
  at_home(tea, () => {
    first = sit(learn_it_all)
    scenarios.remove_file(record_path())
    _ = quit(sit(with_help + up))
    expect quit(first) == ["One: needs more practice, after 2 walks", "Two: learned in 1 walk"]
  })
}

// Setting aside

test "setting a passage aside isn't a walk, however late it's saved" with scenarios {
  (keys, standing) = each((with_help + up, "set aside"), (off_book + " ", "learned in 1 walk"))
  at_home(knock, () => {
    first = sit(off_book)
    press_unsaved(first, "x")
    _ = quit(sit(keys))
    expect quit(first) == ["One: {standing}"]
  })
}

test "an x after a late walk is that walk's standing, and the lower one wins" with scenarios {
  at_home(knock, () => {
    first = sit(off_book)
    press_unsaved(first, up + "x")
    _ = quit(sit(with_help + " "))
    expect quit(first) == ["One: ready to try off book, after 2 walks"]
  })
}

test "a late walk after an x is compared with the standing that the x left" with scenarios {
  at_home(knock, () => {
    first = sit(off_book)
    press_unsaved(first, "xp \r ")
    _ = quit(sit(with_help + up))
    expect quit(first) == ["One: set aside"]
  })
}

// Any order of saves

test "however sittings save, learned means a clean latest walk off book" (seed: u64)
    with scenarios {
  var rng = random.new(seed), walks = List<Walked>()
  drafts: List<Text> = [
    "scene.txt",
    "scene.txt",
    if rng.below(2) == 0 { "scene.txt" } else { "new.txt" },
  ]
  at_home(knock, () => {
    write_file("new.txt", knock.replace("cue 1 ", "cue 1 Ann: "))
    programs = drafts.map(draft => sit(off_book, draft))
    for _ in 0..12 {
      sitting = rng.below(programs.size)
      (program, draft) = (programs[sitting], drafts[sitting])
      disk_state = DiskState.all[rng.below(3)]
      deed = if rng.below(2) == 0 { Deed.off_book } else { Deed.all[rng.below(3)] }
      is_walked = rng.below(3) > 0
      if is_walked {
        walks.push(Walked { sitting, draft, deed })
        screen = press_with(disk_state, program, deed.keys)
        expect screen.contains(not_saving) == (disk_state is not :working)
      }

      row = checklist(press_with(disk_state, program, "p"))[0]
      if disk_state is :working {
        for edit walk in walks { walk.is_saved = walk.is_saved or walk.sitting == sitting }
        if is_walked { expect row.contains(deed.standing) }
      }

      // It can't know of a walk that another sitting hasn't saved, or in a record it can't read.
      known =
        walks.filter(walk => walk.draft == draft and (walk.is_saved or walk.sitting == sitting))
      if disk_state is not :unreadable {
        if row.contains("learned") { expect known.last()?.deed == Deed.off_book }
        if not drafts.has("new.txt") and row.contains(" walk") and not known.is_empty() {
          expect row.ends_with(" {known.size.with_noun("walk", "walks")}")
        }
      }

      _ = press(program, if row.starts_with("[x]") { "\r" } else { " \r" })
    }
  })
}
