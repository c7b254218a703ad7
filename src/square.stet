// The squares that a stage is divided into, and their names, such as C4.

// Columns count from the audience's left and rows from the back of the stage, both from 0.
pub data Square { column: Int, row: Int }

const alphabet = "ABCDEFGHIJKLMNOPQRSTUVWXYZ"

// Columns are lettered as in a spreadsheet, so AA follows Z.
pub fn column_name(column: Size) -> Text {
  letter = alphabet[column % 26..column % 26 + 1]
  if column < 26 { letter } else { column_name(column / 26 - 1) + letter }
}

pub fn Square.name(self) -> Text { "{column_name(@column)}{@row + 1}" }

pub fn Square.from_name(name: Str) -> Square? {
  letter_count = try name.bytes.find_where(byte => not byte.is_letter())
  var column: Size = 0
  for letter in name[..letter_count].upper_ascii().bytes {
    column = try Size.of(column * 26 + (Int(letter) - Int('A') + 1))
  }

  row = try Size.of(try name[letter_count..].parse_digits(10))
  if column == 0 or row == 0 { return none }
  Square { column: column - 1, row: row - 1 }
}

// One step's worth of walking, as it looks on the plan.
pub table Step | columns: Int | rows: Int {
  stay         | 0            | 0
  left         | -1           | 0
  right        | 1            | 0
  up           | 0            | -1
  down         | 0            | 1
}

pub fn Square.after(self, step: Step) -> Square {
  Square { column: @column + step.columns, row: @row + step.rows }
}

// The steps between two squares with nothing in the way.
pub fn Square.steps_to(self, other: Square) -> Int {
  (@column - other.column).abs() + (@row - other.row).abs()
}
