// The set: where there's floor to walk on, and what stands on the rest of the stage.
import unicode
import ./square { Square }

pub type Tile = floor | wall | furniture(Char) | outside

pub type Stage {
  pub readonly columns: Size = 0,
  pub readonly rows: Size = 0,
  pub readonly floor: Set<Square> = Set(),
  pub readonly walls: Set<Square> = Set(),
  furniture: Map<Square, Char> = Map(),
}

pub fn Stage.new() -> Stage { Stage {} }

// What a character stands for in a scene file's drawing of the set.
pub fn Tile.drawn_as(symbol: Char) -> Tile? {
  match symbol {
    '.' => :floor
    '#' => :wall
    ' ' => :outside
    _ if unicode.is_letter(symbol) => :furniture(symbol)
    else => none
  }
}

// Adds a row in front of those that are there.
pub fn Stage.add_row(edit self, tiles: [Tile]) {
  for column, tile in tiles {
    square = Square { column, row: @rows }
    match tile {
      :floor => @floor.add(square)
      :wall => @walls.add(square)
      :furniture(letter) => @furniture[square] = letter
      :outside => {}
    }
  }

  @columns = max(@columns, tiles.size)
  @rows += 1
}

pub fn Stage.tile(self, square: Square) -> Tile {
  if @floor.has(square) { return :floor }
  if @walls.has(square) { return :wall }
  if @furniture.get(square) is some(letter) { :furniture(letter) } else { :outside }
}
