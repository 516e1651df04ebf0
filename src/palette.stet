// The colors. Nothing is shown by color alone, so the game can be played with NO_COLOR set.
import extra/tui { Color, Style }

pub const sky: Color = :rgb(12, 14, 30)

pub const plain = Style { color: :rgb(205, 210, 225) }
pub const bright = Style { color: :rgb(255, 255, 255), bold: true }
pub const muted = Style { color: :rgb(128, 136, 165) }
pub const faint = Style { color: :rgb(84, 90, 120) }
pub const lamplight = Style { color: :rgb(255, 214, 102) }
pub const power = Style { color: :rgb(95, 205, 255) }
pub const good = Style { color: :rgb(95, 215, 135) }
pub const warning = Style { color: :rgb(255, 165, 60) }
pub const bad = Style { color: :rgb(255, 90, 90), bold: true }
