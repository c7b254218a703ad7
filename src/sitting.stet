// One run of the program, which keeps what she sees in step with the scene's record.
import uuid
import ./app { App }
import ./piece { Piece, pieces }
import ./plan { Plan }
import ./record { Journal, Record }
import ./record_file { RecordFile }
import ./view

pub type Sitting {
  pub readonly app: App,
  pub readonly is_saving: Bool,
  file: RecordFile?,       // none if she has no home folder
  record: Frozen<Record>,  // as it was last read, with the whole journal added
  journal: Journal,
}

// Fails if there's a record that can't be read.
pub fn Sitting.open(plan: Plan, take file: RecordFile?) -> Sitting {
  var record = Record(), is_saving = false
  if file is some(kept) {
    record = kept.read() else Record()

    // If there's nowhere to save, she's told before she has any work to lose.
    is_saving = true
    kept.make_folder() catch _ { is_saving = false }
  }

  id = uuid.v4(Random.bytes(16))
  journal = Journal("{id}")
  Sitting { app: App.new(plan), is_saving, file, record: Frozen.of(record), journal }
}

// A key's effect is drawn by a later call than the one that handles it, so whatever she sees has
// been saved already.
pub fn Sitting.show(edit self, plan: Plan, window: (Size, Size)) {
  was_choosing = @app.screen is :choosing(_)
  view.show(plan, edit @app, window, @is_saving)
  has_opened_list = @app.screen is :choosing(_) and not was_choosing
  if has_opened_list or not @app.practice.changes.is_empty() { @sync(plan) }
}

// Saves whatever isn't saved yet, and takes in what other sittings have saved.
pub fn Sitting.sync(edit self, plan: Plan) {
  if @app.screen is :report(_) | :casting { return }

  part = pieces(plan.scene, @app.selected_role)
  @journal.log(@app.take_changes(), part, @record)
  saved = @save(part) catch _ { none }
  @is_saving = saved is not none
  @record = Frozen.of(saved else @unsaved_record(part))
  @app.catch_up(part.map(each => @record.progress(each)))
}

// Returns the record that's on the disk, once it has the whole journal, or none if there's no file.
fn Sitting.save(self, part: [Piece]) -> Record? {
  file = try @file

  // A save that failed may read back and still not be durable, so it's always made again.
  if @is_saving {
    match file.read() {
      some(found) => if found.has_all_of(@journal) { return found }
      none => if @record.entries.is_empty() and @journal.is_empty() { return Record() }
    }
  }

  file.update(@record, (edit record) => record.add_journal(@journal, part, :saving))
}

// A record that can't be written may still be read, and have a later walk than any of hers here.
fn Sitting.unsaved_record(self, part: [Piece]) -> Record {
  found = if @file is some(file) {
    file.read() catch _ { none }
  } else {
    none
  }

  var record: Record = found else @record
  record.add_journal(@journal, part, :showing_unsaved)
  record
}
