// One run of the program, which keeps what she sees in step with the scene's record.
import uuid
import ./app { App }
import ./piece { Piece, pieces }
import ./plan { Plan }
import ./record { Record, Turn }
import ./record_file { RecordFile }
import ./view

pub type Sitting {
  pub readonly app: App,
  pub readonly is_saving: Bool,
  id: Text,
  file: RecordFile?,       // none if she has no home folder
  record: Frozen<Record>,  // as it was last read, with all of this sitting's changes
  turns: List<Turn> = [],  // those changes
}

// Fails if there's a record that can't be read.
pub fn Sitting.open(plan: Plan, take file: RecordFile?) -> Sitting {
  var record = Record(), is_saving = false
  if file is some(kept) {
    record = kept.read() else Record()

    // If there's nowhere to save, she's told before she has any work to lose.
    is_saving = true
    kept.make_folder() catch _ { is_saving = false }
  }

  id = uuid.v4(Random.bytes(16))
  Sitting { app: App.new(plan), is_saving, id: "{id}", file, record: Frozen.of(record) }
}

// A key's effect is drawn by a later call than the one that handles it, so whatever she sees has
// been saved already.
pub fn Sitting.show(edit self, plan: Plan, window: (Size, Size)) {
  change_count = @app.practice.changes.size
  was_choosing = @app.screen is :choosing(_)
  view.show(plan, edit @app, window, @is_saving)
  has_opened_list = @app.screen is :choosing(_) and not was_choosing
  if has_opened_list or @app.practice.changes.size > change_count { @sync(plan) }
}

// Saves whatever isn't saved yet, and takes in what other sittings have saved.
pub fn Sitting.sync(edit self, plan: Plan) {
  if @app.screen is :report(_) | :casting { return }

  part = pieces(plan.scene, @app.selected_role)
  for change in @app.practice.changes[@turns.size..] {
    @turns.push(Turn { change, seen: @record.walk_counts(part[change.passage]) })
  }

  @record.edit_value(record => record.add_turns(@id, part, @turns))
  if @file is some(file) {
    {
      @record = Frozen.of(@merged_with(file, part))
      @is_saving = true
    } catch _ {
      @is_saving = false
    }

    for edit turn in @turns { turn.is_late = true }
    if not @is_saving { @take_in(file, part) }
  }

  @app.catch_up(part.map(each => @record.progress(each)))
}

// Returns the record that's on the disk, once it has all of this sitting's changes.
fn Sitting.merged_with(self, file: RecordFile, part: [Piece]) -> Record {
  // A save that failed may read back and still not be durable, so it's always made again.
  if @is_saving {
    match file.read() {
      some(found) => if found.change_count(@id) == @turns.size { return found }
      none => if @record.entries.is_empty() { return Record() }
    }
  }

  file.update(@record, (edit record) => record.add_turns(@id, part, @turns))
}

// A record that can't be written may still be read, and have a later walk than any of hers here.
fn Sitting.take_in(edit self, file: RecordFile, part: [Piece]) {
  var found = (file.read() catch _ { none }) else return
  found.add_turns(@id, part, @turns)
  @record = Frozen.of(found)
}
