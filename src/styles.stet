// The screen's colors, by what they mean.
import extra/tui { Style }

pub const plain = Style {}
pub const heading = Style { bold: true }
pub const muted = Style { dim: true }
pub const good = Style { color: :green }
pub const bad = Style { color: :red, bold: true }
pub const operand = Style { color: :yellow, underline: true }
pub const accent = Style { color: :cyan, bold: true }
