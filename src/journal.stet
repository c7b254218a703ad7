// All that one sitting has done, and how that's added to a record.
//
// The whole of README.md's rule for late saves is here. A change that's saved at once is the latest
// there is, so it gives the standing. But if a change is late, and the record has a walk that its
// sitting hadn't seen, either could be the latest, so the lower standing wins.
part of record

// A change, with the walks of its piece that the sitting had `seen` when she made it.
data Logged { change: Change, seen: WalkCounts }

// The changes from `first_fresh` on are those that she has only just made.
pub type Journal { sitting: Text, changes: List<Logged> = [], first_fresh: Size = 0 }

// Why a journal is being added to a record: to save it, or to show standings that can't be saved.
pub type Purpose = saving | showing_unsaved

// `sitting` tells this sitting from every other.
pub fn Journal.new(take sitting: Text) -> Journal { Journal { sitting } }

pub fn Journal.is_empty(self) -> Bool { @changes.is_empty() }

// Logs what she has just done, if anything, before each try at saving. `part` has a Piece for each
// passage, and `last_seen` is the record whose standings she was being shown.
pub fn Journal.log(edit self, fresh: [Change], part: [Piece], last_seen: Record) {
  @first_fresh = @changes.size
  for change in fresh {
    @changes.push(Logged { change, seen: last_seen.history(part[change.passage]).walks })
  }
}

// A change is on time only in the save that's tried as she makes it. If that fails, it's late from
// then on, and the standings that she's shown have to be those that a late save would give.
fn Journal.is_late(self, index: Size, purpose: Purpose) -> Bool {
  index < @first_fresh or purpose is :showing_unsaved
}

fn History.has_unseen_walk(self, seen: WalkCounts) -> Bool {
  @walks.any((sitting, count) => count > (seen.get(sitting) else 0))
}

table rank(standing: Standing) -> Int {
  :unwalked or :changed => 0
  :troublesome          => 1
  :ready                => 2
  :set_aside            => 3
  :learned              => 4
}

fn lower(a: Standing, b: Standing) -> Standing {
  if rank(b) < rank(a) { b } else { a }
}

pub fn Record.has_all_of(self, journal: Journal) -> Bool {
  @change_count(journal.sitting) >= journal.changes.size
}

// Adds those of a journal's changes that it doesn't have yet. `part` has a Piece for each passage.
pub fn Record.add_journal(edit self, journal: Journal, part: [Piece], purpose: Purpose) {
  require every logged in journal.changes { logged.change.passage < part.size }

  // No change is added twice.
  claim @has_all_of(journal)
  claim if (old self).has_all_of(journal) { identical(self, old self) }

  // Only what she practised is touched.
  claim every id: PieceId {
    journal.changes.any(logged => part[logged.change.passage].id == id)
      or @entries.get(id) == (old @entries).get(id)
  }

  // A sitting knows the order of its own changes, so a passage's rival is its history as it was
  // before the first of these walks. An x by itself isn't a walk, so it has no rival.
  var rivals = Map<Size, History>()
  for i in @change_count(journal.sitting)..journal.changes.size {
    logged = journal.changes[i]
    Change { passage, outcome } = logged.change
    if outcome is not :set_aside { _ = rivals.get_or_insert(passage, @history(part[passage])) }
    rival = rivals.get(passage) else History {}
    @add_change(journal.sitting, part[passage], logged, journal.is_late(i, purpose), rival)
  }
}

fn Record.add_change(
  edit self,
  sitting: Str,
  piece: Piece,
  logged: Logged,
  is_late: Bool,
  rival: History,
) {
  spec earned = (old self).progress(piece).after(logged.change.outcome)
  spec may_be_stale = is_late and rival.has_unseen_walk(logged.seen)

  // A late walk still counts, but it's never called learned over a walk that could be later.
  claim @progress(piece).walks == earned.walks
  claim (@progress(piece).standing is :learned)
    == (earned.standing is :learned and (not may_be_stale or rival.standing is :learned))
  claim may_be_stale or @progress(piece) == earned
  claim every id: PieceId { id == piece.id or @entries.get(id) == (old @entries).get(id) }

  var progress = @progress(piece).after(logged.change.outcome)
  if is_late and rival.has_unseen_walk(logged.seen) {
    progress.standing = lower(progress.standing, rival.standing)
  }

  @store(sitting, piece, logged.change.outcome, progress)
}
