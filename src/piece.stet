// One role's share of a scene, in terms that can be compared from one draft to the next.
import unicode { name_key }
import ./plan { positions_before }
import ./scene { Cue, Scene }
import ./square { Square }

// The names are kept by `name_key`. `namesakes` counts the earlier passages with the same title.
pub data PieceId { role: Text, title: Text, namesakes: Size }

// What a cue asks of her. `steps` is as it's written, even if practice allows more.
pub data Move { steps: Size, speaker: Text?, mark: Square }

pub data Moves { start: Square, cues: List<Move> }

// Her share of one passage.
pub data Piece { id: PieceId, moves: Moves }

fn move_at(scene: Scene, cue: Cue, role: Size) -> Move {
  speaker = cue.speaker.map(each => name_key(scene.cast[each].name))
  Move { steps: cue.steps, speaker, mark: cue.marks[role] }
}

pub fn pieces(scene: Scene, role: Size) -> List<Piece> {
  require role < scene.cast.size
  claim result.size == scene.passages.size
  claim every passage, piece in result { is_piece_of(scene, role, passage, piece) }

  // No two passages share a place in the record, even if they share a title.
  claim every i in 0..result.size {
    every j in 0..i { result[i].id != result[j].id }
  }

  var found = List<Piece>(), title_counts = Map<Text, Size>(), start = scene.cast[role].start
  for index, passage in scene.passages {
    invariant found.size == index and positions_before(scene, index, 0).get(role) == start
    invariant every i, piece in found { is_piece_of(scene, role, i, piece) }
    invariant every piece in found {
      piece.id.namesakes < (title_counts.get(piece.id.title) else 0)
    }

    invariant every i in 0..found.size {
      every j in 0..i { found[i].id != found[j].id }
    }

    title = name_key(passage.title)
    namesakes = title_counts.get(title) else 0
    title_counts[title] = namesakes + 1
    id = PieceId { role: name_key(scene.cast[role].name), title, namesakes }
    moves = Moves { start, cues: passage.cues.map(cue => move_at(scene, cue, role)) }
    if moves.cues.last() is some(last) { start = last.mark }
    found.push(Piece { id, moves })
  }

  found
}

spec fn is_piece_of(scene: Scene, role: Int, passage: Int, piece: Piece) -> Bool {
  written = scene.passages.get(passage) else return false
  her = scene.cast.get(role) else return false
  piece.id.role == name_key(her.name)
    and piece.id.title == name_key(written.title)
    and positions_before(scene, passage, 0).get(role) == piece.moves.start
    and piece.moves.cues.size == written.cues.size
    and every i, cue in written.cues { is_move_at(scene, cue, role, piece.moves.cues[i]) }
}

spec fn is_move_at(scene: Scene, cue: Cue, role: Int, move: Move) -> Bool {
  move.steps == cue.steps and cue.marks.get(role) == move.mark and match cue.speaker {
    some(each) => scene.cast.get(each) is some(speaker) and move.speaker == name_key(speaker.name)
    none => move.speaker is none
  }
}
