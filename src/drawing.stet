// Small helpers for placing text on a frame.
import extra/tui { Frame, Style }

pub fn put_centered(edit frame: Frame, row: Int, text: Str, style: Style) {
  frame.put((frame.columns - text.char_count()) / 2, row, text, style)
}

// The text ends just before the column `end`.
pub fn put_before(edit frame: Frame, end: Int, row: Int, text: Str, style: Style) {
  frame.put(end - text.char_count(), row, text, style)
}

pub fn kilowatts(power: Int) -> Text { "{power.with_commas()} kW" }
