// Draws the stage from above, with the audience at the bottom.
import extra/tui { Frame, Style }
import ./scene { Scene }
import ./square { Square, column_name }
import ./stage { Tile }

const square_width = 3

// The room for the numbers of the rows.
const margin = 4

const faint = Style { dim: true }

// How one square is drawn.
data Look { text: Text, style: Style = Style {} }

pub fn draw(edit frame: Frame, scene: Scene) {
  for column in 0..scene.stage.columns {
    frame.put(margin + column * square_width, 0, " {column_name(column)}", faint)
  }

  for row in 0..scene.stage.rows {
    frame.put(0, 1 + row, "{row + 1}".pad_start(margin - 1), faint)
    for column in 0..scene.stage.columns {
      look = tile_look(scene.stage.tile(Square { column, row }))
      frame.put(margin + column * square_width, 1 + row, look.text, look.style)
    }
  }
}

fn tile_look(tile: Tile) -> Look {
  match tile {
    :floor => Look { text: " · ", style: faint }
    :wall => Look { text: "███", style: Style { color: :numbered(242) } }
    :furniture(letter) => Look { text: "░{letter}░", style: Style { color: :numbered(137) } }
    :outside => Look { text: "   " }
  }
}
