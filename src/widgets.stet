// The styles and small widgets that the pages share.
import extra/term_ui as ui
import extra/tui { Key, Style }

pub const plain = Style {}
pub const muted = Style { dim: true }
pub const strong = Style { bold: true }
pub const good = Style { color: :green }
pub const warning = Style { color: :yellow }
pub const bad = Style { color: :red }
pub const accent = Style { color: :cyan }
pub const selected = Style { reverse: true }

// A row with some text at each end.
pub fn pair(left: Str, right: Str, style: Style = Style {}) {
  ui.row(style: style, () => {
    ui.label(left, width: :fill)
    ui.label(right)
  })
}

pub fn bar(done: Size, total: Size, width: Size) -> Text {
  require done <= total and total > 0

  filled = done * width / total
  "█".repeat(filled) + "░".repeat(width - filled)
}

// Moves a cursor around `count` positions with two keys.
pub fn step(position: Int, count: Size, back: Key, forward: Key) -> Int {
  if ui.is_pressed(back) { return (position - 1).floor_mod(count) }
  if ui.is_pressed(forward) { return (position + 1) % count }
  position
}

pub fn date(hour: Size) -> Text { "day {hour / 24 + 1} {(hour % 24).zero_pad(2)}:00" }

// Rounds down to one decimal.
pub fn millions(number: Size) -> Text { "{number / 1_000_000}.{number / 100_000 % 10}M" }

expect millions(1_080_146) == "1.0M" and millions(33_889_563) == "33.8M"
expect date(0) == "day 1 00:00" and date(47) == "day 2 23:00"
expect bar(1, 2, 4) == "██░░"
