// The colors of the screen. Words say the same things, for a terminal that has none.
import extra/tui { Style }

pub const plain = Style {}
pub const strong = Style { bold: true }
pub const muted = Style { dim: true }
pub const saving = Style { color: :green }
pub const loss = Style { color: :yellow }
pub const hint = Style { color: :cyan }
pub const warning = Style { color: :red, bold: true }
