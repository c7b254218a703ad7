test "squares are named as in a spreadsheet" {
  expect Square { column: 0, row: 0 }.name() == "A1"
  expect Square { column: 25, row: 9 }.name() == "Z10"
  expect Square { column: 26, row: 0 }.name() == "AA1"
  expect Square.from_name("c4") == Square { column: 2, row: 3 }
}

test "a square's name reads back as that square" (column: u32, row: u32) {
  square = Square { column, row }
  expect Square.from_name(square.name()) == square
}

test "other words aren't squares" {
  name = each("", "C", "4", "C0", "C-1", "C+1", "4C", "C4x", "C 4", "É4", "door")
  expect Square.from_name(name) is none
}

test "a name too large to count to isn't a square" {
  expect Square.from_name("Z".repeat(20) + "1") is none
  expect Square.from_name("A" + "9".repeat(30)) is none
}
