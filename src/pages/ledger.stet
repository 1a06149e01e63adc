// The Ledger page: every part that the shop has had, and the family tree of the selected one.
import extra/term_ui as ui
import ../app { App }
import ../commissions { Commissions }
import ../ledger { Ledger, Part }
import ../parts { Serial, Slot, Tool }
import ../widgets
import ../wording

const generations_shown = 3

pub fn show(edit state: App) {
  ui.row(height: :fill, () => {
    ui.panel("Parts", width: :fixed(31), () => {
      count = state.shop.ledger.parts.size
      state.serial = ui.list("parts", count, state.serial, serial => {
        part = state.shop.ledger.parts[serial]
        widgets.pair(wording.part_name(serial, part), "{part.error} µm ")
      })
    })

    ui.panel(
      "Pedigree",
      width: :fill,
      padding: (1, 0),
      () => details(state.shop.ledger, state.shop.commissions, state.serial),
    )
  })

  if ui.is_pressed(:char('s')) { visit_parent(edit state, :screw) }
  if ui.is_pressed(:char('b')) { visit_parent(edit state, :bearing) }
  if ui.is_pressed(:left) { go_back(edit state) }
}

fn go_back(edit state: App) {
  stop = state.trail.pop() else return
  match stop {
    :part(child) => state.serial = child
    :clocks_page(cursor) => (state.page, state.clocks_cursor) = (:clocks, cursor)
  }
}

fn visit_parent(edit state: App, slot: Slot) {
  :cut(maker) = state.shop.ledger.parts[state.serial].origin else return
  state.trail.push(:part(state.serial))
  state.serial = maker.setup.part(slot).serial
}

fn details(records: Ledger, clocks: Commissions, serial: Serial) {
  part = records.parts[serial]
  widgets.pair(wording.part_name(serial, part), "generation {part.generation}", widgets.strong)
  :cut(maker) = part.origin else return ui.label("It came with the shop, at {part.error} µm.")
  ui.label("Cut on the {maker.tool.name}, {widgets.date(maker.hour)}")
  ui.label("{part.origin.error()} µm as cut, {fate(part)}")
  ui.label(clock_of(clocks, maker.tool, serial, part), style: widgets.accent)
  ui.label("Made by these, as worn as they were:", style: widgets.muted)
  ancestors(records, part, "", 1)
}

fn fate(part: Part) -> Text {
  tolerance = match part.kind {
    :clock_part(good) => good.tolerance
    :commissioned_part(_, design) => design.tolerance
    :machine_part(_) => return "{part.error} µm after {part.passes.with_noun("pass", "passes")}"
  }

  if part.error <= tolerance { "fit for a clock" } else { "scrapped" }
}

// This is empty for a part that wasn't made for a commission.
fn clock_of(clocks: Commissions, tool: Tool, serial: Serial, part: Part) -> Text {
  :commissioned_part(_, design) = part.kind else return ""
  if part.error > design.tolerance {
    return "Cut for a {design.title}, within {design.tolerance} µm"
  }

  if clocks.open is some(open) and open.pieces[Int(tool)].has(serial) {
    return "Set aside for the {design.title}"
  }

  clock = clocks.delivery_with(tool, serial) else return "Cut for a {design.title} that lapsed"
  "In the {design.title} of {widgets.date(clock.hour)}"
}

fn ancestors(records: Ledger, child: Part, indent: Str, depth: Size) {
  :cut(maker) = child.origin else return
  for slot in Slot.all {
    parent = maker.setup.part(slot)
    (branch, stem) = if slot is :screw { ("├ ", "│ ") } else { ("└ ", "  ") }
    widgets.pair(
      "{indent}{branch}{maker.tool.name}'s {slot.name} #{parent.serial}",
      "{parent.error_when_new} +{parent.wear()} µm",
      if depth == 1 { widgets.accent } else { widgets.plain },
    )
    if depth < generations_shown {
      ancestors(records, records.parts[parent.serial], indent + stem, depth + 1)
    }
  }
}
