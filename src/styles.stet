// The styles of the game's words. The map and the gauges have their own.
import extra/tui { Style }

pub const title = Style { color: :yellow, bold: true }
pub const alarm = Style { color: :red, bold: true }
pub const cheer = Style { color: :green, bold: true }
pub const advice = Style { color: :yellow }
pub const news = Style { color: :cyan }
pub const quiet = Style { dim: true }
