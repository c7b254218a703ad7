// What's remembered of one scene, for every part and passage that she has ever worked on.
import bytes { Bytes }
import ./piece { Moves, Piece, PieceId }
import ./progress { Change, Outcome, Progress }

// `moves` are hers as they were when she last walked the passage or set it aside.
pub data Entry { moves: Moves, progress: Progress }

// `change_counts` says how many of each sitting's changes are in `entries`. A save can fail after
// it has taken effect, and without them, trying it again would count a walk twice.
pub type Record {
  pub readonly entries: Map<PieceId, Entry> = Map(),
  change_counts: Map<Text, Size> = Map(),
}

pub Record is Bytes { is_saved = true }

pub fn Record.new() -> Record { Record {} }

// Looking changes nothing, so the old standing returns if the director puts a passage back.
pub fn Record.progress(self, piece: Piece) -> Progress {
  // She's never told that she has learned moves other than those that she walked.
  claim if result.standing is :learned {
    @entries.get(piece.id) == Entry { moves: piece.moves, progress: result }
  }

  entry = @entries.get(piece.id) else return Progress {}
  if entry.moves == piece.moves { entry.progress } else { Progress { standing: :changed } }
}

pub fn Record.add(edit self, piece: Piece, outcome: Outcome) {
  claim @progress(piece) == (old self).progress(piece).after(outcome)

  // With any other moves, the passage now counts as changed, and its count starts again.
  claim every other: Piece {
    if other.id == piece.id and other.moves != piece.moves {
      @progress(other) == Progress { standing: :changed, walks: 0 }
    }
  }

  // Nothing changes for another passage or part, whether or not it's in today's file.
  claim every id: PieceId { id == piece.id or @entries.get(id) == (old @entries).get(id) }

  progress = @progress(piece).after(outcome)
  @entries[piece.id] = Entry { moves: piece.moves, progress }
}

pub fn Record.change_count(self, sitting: Str) -> Size { @change_counts.get(sitting) else 0 }

// Adds those of a sitting's changes that it doesn't have yet. `part` has a Piece for each passage.
pub fn Record.add_changes(edit self, sitting: Str, part: [Piece], changes: [Change]) {
  require every change in changes { change.passage < part.size }

  // No change is added twice.
  claim @change_count(sitting) >= changes.size
  claim if (old self).change_count(sitting) >= changes.size { identical(self, old self) }

  // Only what she practised is touched.
  claim every id: PieceId {
    changes.any(change => part[change.passage].id == id)
      or @entries.get(id) == (old @entries).get(id)
  }

  for i in @change_count(sitting)..changes.size {
    @add(part[changes[i].passage], changes[i].outcome)
    @change_counts[sitting] = i + 1
  }
}
