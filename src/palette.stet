// The colors. Nothing is shown by color alone, so the game can be played with NO_COLOR set.
import extra/tui { Color, Style }
import ./hours { Minute }

const dawn_minutes = 90

// The sky pales toward the end of the night. If it were any less gray, a terminal with 16 colors
// would show it in the same blue as the water and the dark roofs.
pub fn sky(minutes_left: Minute) -> Color {
  claim never panics

  light = max(dawn_minutes - minutes_left, 0)
  :rgb(u8(12 + light / 4), u8(14 + light / 5), u8(30 + light / 4))
}

pub const plain = Style { color: :rgb(205, 210, 225) }
pub const bright = Style { color: :rgb(255, 255, 255), bold: true }
pub const muted = Style { color: :rgb(146, 148, 156) }
pub const faint = Style { color: :rgb(96, 98, 106) }
pub const lamplight = Style { color: :rgb(255, 214, 102) }
pub const power = Style { color: :rgb(95, 205, 255) }
pub const good = Style { color: :rgb(95, 215, 135) }
pub const warning = Style { color: :rgb(255, 165, 60) }
pub const bad = Style { color: :rgb(255, 90, 90), bold: true }
pub const timeline = Style { color: :rgb(170, 135, 70) }
pub const water = Style { color: :rgb(60, 110, 190) }

pub const lit_wall: Color = :rgb(128, 86, 60)
pub const dark_wall: Color = :rgb(44, 48, 72)

// A tinted plate would turn the same color as its text on a terminal with only 16 colors.
const plate: Color = :rgb(36, 36, 38)

pub const dark_plate = Style { ..muted, background: plate }
pub const ready_plate = Style { ..good, background: plate }
pub const tripped_plate = Style { ..bad, background: plate }
pub const lit_plate = Style { ..lamplight, background: plate }
pub const plant_plate = Style { ..power, background: plate }
pub const selected_plate = Style { ..bright, background: plate, reverse: true }
