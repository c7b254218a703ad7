// The keys that the tests type, and how they read a screen.

pub const up = "\x1b[A"
pub const down = "\x1b[B"
pub const right = "\x1b[C"
pub const left = "\x1b[D"
pub const page_up = "\x1b[5~"
pub const page_down = "\x1b[6~"

// Takes the selected part, and starts on the passages that are ticked.
pub const begin = "\r\r"

// From the list, these start the first passage that's ticked, off book or with help.
pub const off_book = "hh\r"
pub const with_help = "\r"

pub const skip_key = "n next move"
pub const not_saving = "Progress isn't being saved"

// Returns those of `phrases` that aren't on the screen.
pub fn missing(screen: Str, phrases: [Text]) -> List<Text> {
  phrases.filter(phrase => not screen.contains(phrase))
}

// The rows of the list that begin with a tick or an empty box.
pub fn checklist(screen: Str) -> List<Text> {
  screen.lines()
    .filter(line => line.starts_with("│["))
    .map(line => copy line.replace("│", "").trim())
}

// The stage's first rows begin with these squares.
pub fn expect_stage(screen: Str, rows: [Text]) {
  for i, row in rows { expect screen.lines()[3 + i].starts_with("│  {i + 1} {row}") }
}
