// The squares that a stage is divided into, and their names, such as C4.

// Columns count from the audience's left and rows from the back of the stage, both from 0.
pub data Square { column: Int, row: Int }

const alphabet = "ABCDEFGHIJKLMNOPQRSTUVWXYZ"

// Columns are lettered as in a spreadsheet, so AA follows Z.
pub fn column_name(column: Size) -> Text {
  letter = alphabet[column % 26..column % 26 + 1]
  if column < 26 { letter } else { column_name(column / 26 - 1) + letter }
}

pub fn Square.name(self) -> Text { "{column_name(@column)}{@row + 1}" }

pub fn Square.from_name(name: Str) -> Square? {
  letter_count = try name.bytes.find_where(byte => not byte.is_letter())
  var column: Size = 0
  for letter in name[..letter_count].upper_ascii().bytes {
    column = try Size.of(column * 26 + (Int(letter) - Int('A') + 1))
  }

  row = try Size.of(try name[letter_count..].parse_digits(10))
  if column == 0 or row == 0 { return none }
  Square { column: column - 1, row: row - 1 }
}
