// The styles and sizes that the screens share.
import extra/tui { Style }

pub const bold = Style { bold: true }
pub const faint = Style { dim: true }
pub const good = Style { color: :green }
pub const bad = Style { color: :red }

// What `ui.scroll` keeps for its scrollbar, whether or not it shows one.
pub const scrollbar_width = 1
