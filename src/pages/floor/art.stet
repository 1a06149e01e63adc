// Pictures of the machines. The first of each is at rest, and the others take turns while it cuts.
import extra/tui { Frame, Style }
import ../../parts { Tool }

pub const height = 4
const width = 18

const lathe = [
  ["╭───╮         ╭─╮ ", "│ + ╞█       ◁┤ ├o", "│   │    ┌┴┐  │ │ ", "┴───┴╌╌╌╌┴─┴╌╌┴─┴─"],
  ["╭───╮      '  ╭─╮ ", "│ + ╞█■■■■■━━◁┤ ├o", "│   │    ┌┴┐. │ │ ", "┴───┴╌╌╌╌┴─┴╌╌┴─┴─"],
  ["╭───╮   *   . ╭─╮ ", "│ × ╞█■■■■━━━◁┤ ├o", "│   │   ┌┴┐   │ │ ", "┴───┴╌╌╌┴─┴╌╌╌┴─┴─"],
  ["╭───╮ .  *    ╭─╮ ", "│ + ╞█■■■━━━━◁┤ ├o", "│   │  ┌┴┐ '  │ │ ", "┴───┴╌╌┴─┴╌╌╌╌┴─┴─"],
  ["╭───╮   ' .   ╭─╮ ", "│ × ╞█■■━━━━━◁┤ ├o", "│   │ ┌┴┐*    │ │ ", "┴───┴╌┴─┴╌╌╌╌╌┴─┴─"],
]

const drill = [
  ["   ╭─────────╮ o  ", "   ╰┬┬────┬──╯/   ", "    ││    ▽       ", "  ──┴┴─────────── "],
  ["   ╭─────────╮ o  ", "   ╰┬┬────┬──╯/   ", "    ││    ▽       ", "  ──┴┴──■■■■■──── "],
  ["   ╭─────────╮    ", "   ╰┬┬────┬──╯──o ", "    ││   .│'      ", "  ──┴┴──■■▽■■──── "],
  ["   ╭─────────╮    ", "   ╰┬┬────┬──╯\\   ", "    ││ ' *│* . o  ", "  ──┴┴──■■│■■──── "],
  ["   ╭─────────╮    ", "   ╰┬┬────┬──╯──o ", "    ││  . │ *     ", "  ──┴┴──■■▽■■──── "],
]

const grinder = [
  ["   ▄▀▀▀▀▀▄        ", "  █   +   █       ", "   ▀▄▄▄▄▄▀  ┌──┐  ", " ───┴───┴───┴──┴─ "],
  ["   ▄▀▀▀▀▀▄ *      ", "  █   │   █■■■■■  ", "   ▀▄▄▄▄▄▀' ┌──┐  ", " ───┴───┴───┴──┴─ "],
  ["   ▄▀▀▀▀▀▄ . *    ", "  █   /   █■■■■■  ", "   ▀▄▄▄▄▄▀ .┌──┐  ", " ───┴───┴───┴──┴─ "],
  ["   ▄▀▀▀▀▀▄ * . '  ", "  █   ─   █■■■■■  ", "   ▀▄▄▄▄▄▀* ┌──┐  ", " ───┴───┴───┴──┴─ "],
  ["   ▄▀▀▀▀▀▄  '   . ", "  █   \\   █■■■■■  ", "   ▀▄▄▄▄▄▀. ┌──┐  ", " ───┴───┴───┴──┴─ "],
]

table style_of(char: Char) -> Style {
  '*' or '.' or '\'' => Style { color: :yellow, bold: true }
  '■' or '━'         => Style { color: :yellow }
  else               => Style {}
}

pub fn draw(edit frame: Frame, tool: Tool, is_cutting: Bool, hour: Size) {
  pictures = match tool {
    :lathe => lathe
    :drill => drill
    :grinder => grinder
  }

  picture = pictures[if is_cutting { 1 + hour % (pictures.size - 1) } else { 0 }]
  left = (frame.columns - width) / 2
  for row, line in picture {
    for column, char in line.char_list() { frame.put(left + column, row, "{char}", style_of(char)) }
  }
}
