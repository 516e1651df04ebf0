// The card that explains the game. It covers the map, and leaves the desk in view.
import extra/tui { Frame, Style }
import ./drawing { put_centered }
import ./palette

const width = 76
const height = 14

const rules: List<(Text, Text)> = [
  ("", "Tallowmere is dark, and only the Old Mill is turning."),
  ("", "Each lit home earns you a point a minute until 06:00."),
  ("", ""),
  ("↑ ↓", "Move the throttle. A generator follows it slowly."),
  ("a-k", "Close a district's switch while the needle is high."),
  ("", "The longer it's been dark, the harder it surges."),
  ("1-4", "Take a generator, or start one that power has reached."),
  ("", ""),
  ("", "Keep the needle in the solid band. At TRIP you lose the"),
  ("", "newest district, and at BLOW half a generator's output."),
]

const storm_rules: List<(Text, Text)> = [
  ("", "The storm strikes five lines. !! is next, and ×5 is down."),
  ("5-9", "Send your one crew to mend a line, shown as [×5]. It takes"),
  ("", "20 minutes, and one end must stay dark. Before the strike,"),
  ("", "the key books the crew, shown as (!!), and 0 cancels that."),
]

pub fn draw(edit board: Frame, is_storm: Bool) {
  // The storm's rules take the room of the blank lines and the margins.
  lines = if is_storm { rules.filter(((_, text)) => text != "") + storm_rules } else { rules }
  var card = Frame.new((width, height))
  inside = width - 2
  card.put(0, 0, "╭{"─".repeat(inside)}╮", palette.muted)
  for row in 1..card.rows - 1 { card.put(0, row, "│{" ".repeat(inside)}│", palette.muted) }
  card.put(0, card.rows - 1, "╰{"─".repeat(inside)}╯", palette.muted)

  put_centered(edit card, 0, " LIGHTS BACK BY MORNING ", Style { ..palette.lamplight, bold: true })
  top = (height - lines.size) / 2
  for i, (keys, text) in lines {
    card.put(7, top + i, keys, Style { ..palette.good, bold: true })
    card.put(13, top + i, text, palette.plain)
  }

  board.put_frame((board.columns - width) / 2, 2, card)
}
