// Reads a scene from its text file. README.md describes the format.
import unicode
import ./scene { Scene }
import ./stage { Tile }

// Something in the file that stops it from being rehearsed.
pub data Mistake { line_number: Int?, message: Text }

type Reader { scene: Scene = Scene {}, line_number: Int = 0 }

pub fn read(text: Str) -> Scene {
  var reader = Reader {}
  for index, line in text.lines() {
    reader.line_number = index + 1
    reader.read_line(unicode.trim(line))
  }

  if reader.scene.stage.floor.is_empty() { fail lacking("no set with a floor to walk on") }
  reader.scene
}

fn lacking(what: Str) -> Mistake {
  Mistake { line_number: none, message: "the scene has {what}" }
}

fn Reader.mistake(self, message: Str) -> Mistake { Mistake { line_number: @line_number, message } }

fn Reader.read_line(edit self, line: Str) {
  if line.is_empty() or line.starts_with("#") { return }
  if line.strip_prefix("|") is some(row) { return @read_row(row.trim_suffix("|")) }

  words = unicode.words(line)
  rest = words[1..].join(" ")
  match words[0].lower_ascii() {
    "title" => @scene.title = rest
    else => fail @mistake("a line can't begin with \"{words[0]}\"")
  }
}

fn Reader.read_row(edit self, drawing: Str) {
  var tiles = List<Tile>()
  for symbol in unicode.nfc(drawing).chars {
    tile = Tile.drawn_as(symbol)
      else fail @mistake("a set is drawn with dots, #, letters and spaces, but not \"{symbol}\"")
    tiles.push(tile)
  }

  @scene.stage.add_row(tiles)
}
