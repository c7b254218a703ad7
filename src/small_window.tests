import random
import ./console { begin, down, left, missing, page_down, right, up }
import ./keys { hold_pace }
import ./preview { Preview }
import ./samples { dozen, lined_up, sample_scene, slow_tea, study }

const request = "Make the window at least 50 by 20"

// The words on a screen, however they're wrapped.
fn words_on(screen: Str) -> Text { screen.words().list().join(" ") }

// Its report, its cast, its speech and her notes on it are all long enough to scroll.
fn long_winded() -> Text {
  speech = List.filled_by(150, i => "w{i}.").join(" ")
  var scene = lined_up(dozen + List.filled_by(12, i => "Guard {i}")) + "cue 9 Bob: {speech}\n"
  for i in 0..30 {
    scene.add("passage Part {i}\ncue 1 (Dusk)\nmove Ann to {["D2", "A2"][i % 2]}\n")
  }

  scene
}

test "a window that's too small asks for a larger one, and her keys do nothing there" {
  var preview = Preview(sample_scene)
  _ = preview.press(begin + right)
  for size in [(49, 24), (80, 19), (40, 12), (12, 8)] {
    preview.resize(size)
    for key in ["", up, down, left, right, " ", "\r", "h", "x", "p", "n"] {
      expect words_on(preview.press(key)) == "{request} q quits"
    }
  }

  preview.resize((50, 20))
  screen = preview.wait(5)
  expect preview.app.screen is :walking(walk)
    and walk.square.name() == "C1"
    and walk.notes.is_empty()
  expect missing(screen, ["1 ███ · YOU", "next:", "3 steps to the cue"]) == []
}

test "she can't skip while the window is too small" {
  var preview = Preview(slow_tea)
  screen = preview.press(begin)
  preview.resize((49, 24))
  _ = preview.press("n")
  preview.resize((80, 24))
  expect preview.press("") == screen
}

test "q quits from a window that's too small" {
  var preview = Preview(sample_scene)
  preview.resize((40, 12))
  _ = preview.press("q")
  expect preview.session.has_quit()
}

test "a hold waits while the window is too small" {
  var preview = Preview(study + "cue 9 (Dawn)")
  _ = preview.press(begin + "\r")
  expect preview.wait(2).contains("7 steps to the cue")

  // Its next step falls due just as the window shrinks.
  preview.session.advance(hold_pace)
  preview.resize((40, 12))
  _ = preview.press(down)
  _ = preview.wait(20)
  preview.resize((80, 24))
  expect preview.press("").contains("7 steps to the cue")
  expect preview.wait(3).contains("4 steps to the cue")
}

test "whatever she does in a small window, she's then just where she was" (seed: u64) {
  set_time_limit(120s)
  var rng = random.new(seed), steady = Preview(long_winded()), shrunk = Preview(long_winded())
  presses: List<Text> =
    [up, up, down, down, page_down, left, right] + [" ", "\r", "\r", "x", "h", "p", "a", "\t", "n"]
  large = (50 + rng.below(3) * rng.below(20), 20 + rng.below(3) * rng.below(5))
  steady.resize(large)
  shrunk.resize(large)
  for _ in 0..12 {
    typed =
      presses[rng.below(presses.size)].repeat(if rng.below(3) == 0 { rng.below(30) } else { 1 })
    _ = steady.press(typed)
    _ = shrunk.press(typed)

    is_narrow = rng.below(2) == 0
    shrunk.resize(
      (rng.below(if is_narrow { 50 } else { 99 }), rng.below(if is_narrow { 40 } else { 20 }))
    )
    _ = shrunk.press(presses[rng.below(presses.size)])
    _ = shrunk.wait(rng.below(3))
    shrunk.resize(large)
    screen = shrunk.press("")
    expect screen == steady.press("") and not screen.contains(request)
    if shrunk.app.screen is :walking(_) {
      expect screen.contains("to the cue") and screen.count("YOU") + screen.count(">!<") >= 2
    }
  }
}
