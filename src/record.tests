import ./piece { pieces }
import ./samples { tea }
import ./scene_file
import ./wording

fn part_of(text: Str, name: Str) -> List<Piece> {
  scene = scene_file.read(text)
  role = scene.cast.find_where(each => each.name == name) else panic("she isn't in the cast")
  pieces(scene, role)
}

fn Record.standings(self, text: Str, name: Str = "Ann") -> List<Text> {
  part_of(text, name).map(each => wording.standing(@progress(each)))
}

// Adds the journal of a new sitting, in which she did just this.
fn Record.add(edit self, piece: Piece, outcome: Outcome) {
  var journal = Journal("sitting {@change_counts.size}")
  journal.log([Change { passage: 0, outcome }], [piece], self)
  @add_journal(journal, [piece], :saving)
}

fn all_learned(text: Str) -> Record {
  var record = Record()
  for each in part_of(text, "Ann") { record.add(each, :clean_off_book) }
  record
}

const learned = "learned in 1 walk"
const changed = "changed by the director"
const unwalked = "not walked yet"

test "a change to her start, her marks, or the cues' number, steps or speakers is noticed" {
  (before, after, one, two) = each(
    ("Ann to C1", "Ann to B2", changed, changed),
    ("Ann to C2", "Ann to B1", learned, changed),
    ("Ann at A1", "Ann at B1", changed, learned),
    ("cue 1", "cue 2", learned, changed),
    ("cue 2", "cue 1", changed, learned),  // Practice still gives it 2 steps.
    ("Bob: Sit.", "Ann: Sit.", learned, changed),
    ("Bob: Sit.", "(He points)", learned, changed),
    ("passage Two", "cue 1 (Pause)\npassage Two", changed, learned),
    ("Bob", "Rob", changed, changed),
  )
  expect all_learned(tea).standings(tea.replace(before, after)) == [one, two]
}

test "no other edit changes a standing" {
  (before, after) = each(
    ("Sit.", "Do sit."),
    ("Sit.", "Sit.\nmove Bob to A1"),  // This stretches the cue.
    ("role Ann at A1\nrole Bob at D2", "role BOB at D1\nrole Cy at A2\nrole Ann at A1"),
    ("role Ann at A1", "# The hall\nseat the box at B5\nplace door at A1\nrole Ann at door"),
    ("|....|\n|....|", "|.T..|\n|....|\n|....|"),
    ("passage One", "passage ONE"),
  )
  expect tea.contains(before)
  expect all_learned(tea).standings(tea.replace(before, after)) == [learned, learned]
}

test "each part has its own standings, whatever the case of its name" {
  record = all_learned(tea)
  expect record.standings(tea, "Bob") == [unwalked, unwalked]
  expect record.standings(tea.replace("Ann", "ANN"), "ANN") == [learned, learned]
}

test "a new standing replaces the old one, and its count starts again" {
  (outcome, standing) = each(
    (Outcome.clean_with_help, "ready to try off book, after 1 walk"),
    (Outcome.set_aside, "set aside"),
  )
  draft = tea.replace("cue 1", "cue 2")
  var record = all_learned(tea)
  record.add(part_of(draft, "Ann")[1], outcome)
  expect record.standings(draft) == [learned, standing]
  expect record.standings(tea) == [learned, changed]
}

test "passages that share a title are matched in order" {
  twins = tea.replace("Two", "one")
  var record = Record()
  record.add(part_of(twins, "Ann")[1], :clean_off_book)
  expect record.standings(twins) == [unwalked, learned]
  with_dawn = twins.replace("passage One", "passage Dawn\ncue 1 (Birds)\npassage One")
  expect record.standings(with_dawn) == [unwalked, unwalked, learned]
}
