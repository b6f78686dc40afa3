// How each kind of text looks.
import extra/tui { Style }

pub const heading = Style { bold: true }
pub const suggestion = Style { color: :magenta, bold: true }
pub const warning = Style { color: :yellow, bold: true }
pub const success = Style { color: :green, bold: true }
pub const failure = Style { color: :red, bold: true }
