// The tests that go through every screen.
import random
import ./console {
  begin, checklist, down, expect_stage, left, missing, not_saving, right, skip_key, up,
}
import ./model { Rehearsal, Script }
import ./preview { Preview }
import ./samples { study, two_passages }
import ./small_window { min_columns, min_rows }

const arrows: List<((Int, Int), Text)> = [
  ((0, 0), " "),
  ((-1, 0), left),
  ((1, 0), right),
  ((0, -1), up),
  ((0, 1), down),
]

fn expect_as_modeled(screen: Str, rehearsal: Rehearsal) {
  expect missing(screen, rehearsal.phrases()) == []
  expect screen.contains(skip_key) == rehearsal.can_skip()
  if not rehearsal.is_walking() { return }
  lines = screen.lines()
  expect lines[lines.size - 7].trim_prefix("│").trim_suffix("│").trim() == rehearsal.last_step()
  expect_stage(screen, rehearsal.drawn())
}

// The model doesn't draw her way, so this returns the key that takes it away, if it's shown.
fn hide_way(edit rehearsal: Rehearsal) -> Text {
  if not rehearsal.has_full_help() { return "" }
  rehearsal.change_help()
  "h"
}

// Goes back to the list, and changes some ticks, leaving one at least.
fn choose_again(edit preview: Preview, edit rehearsal: Rehearsal, edit rng: random.Rng) {
  var ticks = rehearsal.ticks()
  rows = checklist(preview.press("p"))
  expect rows.map(row => row.starts_with("[x]")) == ticks
  expect rows.map(row => copy row[4..]) == rehearsal.summary()
  kept = rng.below(ticks.size)
  for i in 0..ticks.size {
    is_wanted = i == kept or rng.below(2) == 0
    _ = preview.press(if is_wanted == ticks[i] { down } else { " " + down })
    ticks[i] = is_wanted
  }

  rehearsal.practise(ticks)
}

test "every screen has room to say that progress isn't being saved" {
  var preview = Preview(study + "cue 1 Ann: Well.\nmove Ben to C1")
  preview.is_saving = false
  preview.resize((50, 20))
  for (keys, phrase) in [
    ("", "Too long"),
    ("\r", "Which part"),
    ("\r", "Your usual help"),
    ("\r", "2 YOU"),
    ("  ", "Now try it off book"),
    ("x", "Opening: set aside"),
  ] {
    expect missing(preview.press(keys), [phrase, not_saving, "q quit"]) == []
  }
}

test "no run of keys breaks the screen, at any size" (choices: List<u8>, columns: u8, rows: u8) {
  keys = [up, down, left, right, " ", " ", "\r", "\r", "x", "h", "p", "a", "\t", "n"]
  var preview = Preview(two_passages)
  least = each((0, 0), (min_columns, min_rows))
  preview.resize((least.0 + columns % 100, least.1 + rows % 30))
  for choice in choices.first_items(40) {
    _ = preview.press(keys[choice % keys.size])
    _ = preview.wait(choice % 3)
    if preview.app.screen is :walking(walk) { expect preview.app.practice.queue[0] == walk.passage }
    if preview.app.screen is :finished { expect preview.app.practice.queue.is_empty() }
  }
}

test "every screen of a random rehearsal agrees with a plain model" (seed: u64) {
  set_time_limit(120s)
  var rng = random.new(seed)
  script = Script.new(edit rng)
  role = rng.below(model.cast.size)
  var preview = Preview(script.text), rehearsal = Rehearsal(script, role)
  preview.resize((170, 24))
  if not script.long_moves.is_empty() { expect preview.press("").contains("Before you start") }
  if preview.app.screen is :report(_) { _ = preview.press("\r") }

  var key = down.repeat(role) + begin
  while not rehearsal.is_finished() {
    rehearsal.start_walk()
    expect_as_modeled(preview.press(key + hide_way(edit rehearsal)), rehearsal)

    // She mostly keeps to the director's route, so that some walks are clean.
    while rehearsal.is_walking() and rng.below(40) > 0 {
      if rng.below(20) == 0 {
        rehearsal.change_help()
        expect_as_modeled(preview.press("h" + hide_way(edit rehearsal)), rehearsal)
      }

      if rng.below(6) == 0 {
        rehearsal.skip(preview.plan)
        expect_as_modeled(preview.press("n"), rehearsal)
        expect preview.summary() == rehearsal.summary()
        continue
      }

      offset = if rng.below(8) > 0 {
        rehearsal.planned_step(preview.plan)
      } else {
        arrows[rng.below(5)].0
      }

      (_, arrow) = arrows.first_where(each => each.0 == offset) else panic("a leap")
      rehearsal.take_step(preview.plan, offset)
      expect_as_modeled(preview.press(arrow), rehearsal)
      expect preview.summary() == rehearsal.summary()
    }

    if not rehearsal.is_walking() {
      for i, rows in rehearsal.drawn_at_notes() {
        expect_stage(preview.press(if i == 0 { "" } else { down }), rows)
      }
    }

    if rng.below(8) == 0 {
      choose_again(edit preview, edit rehearsal, edit rng)
      key = "\r"
      continue
    }

    key = if rehearsal.is_walking() or (rehearsal.will_come_around() and rng.below(4) == 0) {
      "x"
    } else {
      "\r"
    }

    if key == "x" { rehearsal.set_aside() }
  }

  expect missing(preview.press(key), rehearsal.summary().map(outcome => "{outcome} ")) == []
}
