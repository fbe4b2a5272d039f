// The colors of the hall. It paints its own background, so it looks the same in a light terminal.
// Nothing is told by color alone.
import extra/tui { Color, Frame, Style }

pub const dark = Color.numbered(233)

pub const plain = Style { color: :numbered(252), background: dark }
pub const bright = Style { color: :numbered(231), background: dark, bold: true }
pub const muted = Style { color: :numbered(247), background: dark }
pub const gold = Style { color: :numbered(221), background: dark, bold: true }
pub const good = Style { color: :numbered(114), background: dark, bold: true }
pub const bad = Style { color: :numbered(203), background: dark, bold: true }

// The bubbles of players who have lost count.
pub const ahead = Style { color: :numbered(16), background: :numbered(209), bold: true }
pub const behind = Style { color: :numbered(16), background: :numbered(117), bold: true }

// The tag that gives a player's temperament.
pub const tag = Style { color: :numbered(183), background: dark }

// What the gaze falls on.
pub const gaze = Color.numbered(237)
pub const nod = Color.numbered(22)
pub const glare = Color.numbered(52)

pub fn fill(edit frame: Frame) {
  for row in 0..frame.rows { frame.put(0, row, " ".repeat(frame.columns), plain) }
}
