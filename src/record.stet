// What's remembered of one scene, for every part and passage that she has ever worked on.
import bytes { Bytes }
import ./piece { Moves, Piece, PieceId }
import ./progress { Change, Outcome, Progress, Standing }

// `moves` are hers as they were when she last walked the passage or set it aside.
pub data Entry { moves: Moves, progress: Progress }

// How many walks of a piece each sitting has made.
pub type WalkCounts = Map<Text, Size>

// A piece's walks and its last standing. This is kept even once another draft's moves have taken
// its entry, since a walk that's saved late may be older than one of these.
data History { walks: WalkCounts = Map(), standing: Standing = :unwalked }

// One of a sitting's changes, with the walks of its piece that the sitting had `seen` by then. It
// `is_late` in any save but the one that's tried at once.
pub data Turn { change: Change, seen: WalkCounts, is_late: Bool = false }

// `change_counts` says how many of each sitting's changes are in `entries`. A save can fail after
// it has taken effect, and without them, trying it again would count a walk twice.
pub type Record {
  pub readonly entries: Map<PieceId, Entry> = Map(),
  change_counts: Map<Text, Size> = Map(),
  histories: Map<Piece, History> = Map(),
}

pub Record is Bytes { is_saved = true }

pub fn Record.new() -> Record { Record {} }

// Looking changes nothing, so the old standing returns if the director puts a passage back.
pub fn Record.progress(self, piece: Piece) -> Progress {
  // She's never told that she has learned moves other than those that she walked.
  claim if result.standing is :learned {
    @entries.get(piece.id) == Entry { moves: piece.moves, progress: result }
  }

  entry = @entries.get(piece.id) else return Progress {}
  if entry.moves == piece.moves { entry.progress } else { Progress { standing: :changed } }
}

pub fn Record.add(edit self, piece: Piece, outcome: Outcome) {
  claim @progress(piece) == (old self).progress(piece).after(outcome)

  // With any other moves, the passage now counts as changed, and its count starts again.
  claim every other: Piece {
    if other.id == piece.id and other.moves != piece.moves {
      @progress(other) == Progress { standing: :changed, walks: 0 }
    }
  }

  // Nothing changes for another passage or part, whether or not it's in today's file.
  claim every id: PieceId { id == piece.id or @entries.get(id) == (old @entries).get(id) }

  progress = @progress(piece).after(outcome)
  @entries[piece.id] = Entry { moves: piece.moves, progress }
}

pub fn Record.change_count(self, sitting: Str) -> Size { @change_counts.get(sitting) else 0 }

pub fn Record.walk_counts(self, piece: Piece) -> WalkCounts { @history(piece).walks }

fn Record.history(self, piece: Piece) -> History { @histories.get(piece) else History {} }

fn History.has_unseen_walk(self, seen: WalkCounts) -> Bool {
  @walks.any((sitting, count) => count > (seen.get(sitting) else 0))
}

// Adds those of a sitting's turns that it doesn't have yet. `part` has a Piece for each passage.
pub fn Record.add_turns(edit self, sitting: Str, part: [Piece], turns: [Turn]) {
  require every turn in turns { turn.change.passage < part.size }

  // No turn is added twice.
  claim @change_count(sitting) >= turns.size
  claim if (old self).change_count(sitting) >= turns.size { identical(self, old self) }

  // Only what she practised is touched.
  claim every id: PieceId {
    turns.any(turn => part[turn.change.passage].id == id)
      or @entries.get(id) == (old @entries).get(id)
  }

  // A sitting knows the order of its own turns, so a late one is only compared with what was here
  // before any of them. `rivals` has that for each passage that they walk.
  var rivals = Map<Size, History>()
  for i in @change_count(sitting)..turns.size {
    turn = turns[i]
    Change { passage, outcome } = turn.change
    if outcome is not :set_aside { _ = rivals.get_or_insert(passage, @history(part[passage])) }
    @add_turn(sitting, part[passage], turn, rivals.get(passage) else History {})
    @change_counts[sitting] = i + 1
  }
}

fn Record.add_turn(edit self, sitting: Str, piece: Piece, turn: Turn, rival: History) {
  spec earned = (old self).progress(piece).after(turn.change.outcome)
  spec may_be_stale = turn.is_late and rival.has_unseen_walk(turn.seen)

  // A late walk still counts, but it's never called learned over a walk that could be later.
  claim @progress(piece).walks == earned.walks
  claim (@progress(piece).standing is :learned)
    == (earned.standing is :learned and (not may_be_stale or rival.standing is :learned))
  claim may_be_stale or @progress(piece) == earned
  claim every id: PieceId { id == piece.id or @entries.get(id) == (old @entries).get(id) }

  @add(piece, turn.change.outcome)
  edit progress = @entries[piece.id].progress
  if turn.is_late and rival.has_unseen_walk(turn.seen) {
    progress.standing = progress.standing.lower(rival.standing)
  }

  edit history = @histories.get_or_insert(piece, History {})
  history.standing = progress.standing
  if turn.change.outcome is not :set_aside { history.walks.get_or_insert(sitting, 0) += 1 }
}
