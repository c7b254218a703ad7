// What's remembered of one scene, for every part and passage that she has ever worked on. Other
// modules change a record only by adding a sitting's journal to it.
import bytes { Bytes }
import ./piece { Moves, Piece, PieceId }
import ./progress { Change, Outcome, Progress, Standing }

part journal

// `moves` are hers as they were when she last walked the passage or set it aside.
pub data Entry { moves: Moves, progress: Progress }

// How many walks of a piece each sitting has made.
type WalkCounts = Map<Text, Size>

// A piece's walks and its last standing. This is kept even once another draft's moves have taken
// its entry, since a walk that's saved late may be older than one of these.
data History { walks: WalkCounts = Map(), standing: Standing = :unwalked }

// `change_counts` says how many of each sitting's changes are in `entries`. A save can fail after
// it has taken effect, and without them, trying it again would count a walk twice.
pub type Record {
  pub readonly entries: Map<PieceId, Entry> = Map(),
  change_counts: Map<Text, Size> = Map(),
  histories: Map<Piece, History> = Map(),
}

pub Record is Bytes { is_saved = true }

pub fn Record.new() -> Record { Record {} }

// Looking changes nothing, so the old standing returns if the director puts a passage back.
pub fn Record.progress(self, piece: Piece) -> Progress {
  // She's never told that she has learned moves other than those that she walked.
  claim if result.standing is :learned {
    @entries.get(piece.id) == Entry { moves: piece.moves, progress: result }
  }

  entry = @entries.get(piece.id) else return Progress {}
  if entry.moves == piece.moves { entry.progress } else { Progress { standing: :changed } }
}

fn Record.change_count(self, sitting: Str) -> Size { @change_counts.get(sitting) else 0 }

fn Record.history(self, piece: Piece) -> History { @histories.get(piece) else History {} }

// Stores the progress that came of a sitting's next change. Nothing else writes to a record, which
// keeps its entries, histories and counts in step.
fn Record.store(edit self, sitting: Str, piece: Piece, outcome: Outcome, progress: Progress) {
  claim @progress(piece) == progress
  claim @change_count(sitting) == (old self).change_count(sitting) + 1

  // With any other moves, the passage now counts as changed, and its count starts again.
  claim every other: Piece {
    if other.id == piece.id and other.moves != piece.moves {
      @progress(other) == Progress { standing: :changed, walks: 0 }
    }
  }

  // Nothing changes for another passage or part, whether or not it's in today's file.
  claim every id: PieceId { id == piece.id or @entries.get(id) == (old @entries).get(id) }

  @entries[piece.id] = Entry { moves: piece.moves, progress }
  edit history = @histories.get_or_insert(piece, History {})
  history.standing = progress.standing
  if outcome is not :set_aside { history.walks.get_or_insert(sitting, 0) += 1 }
  @change_counts.get_or_insert(sitting, 0) += 1
}
