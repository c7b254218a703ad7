// The styles of text that the screens share.
import extra/tui { Style }

pub const bold = Style { bold: true }
pub const faint = Style { dim: true }
pub const good = Style { color: :green }
pub const bad = Style { color: :red }
