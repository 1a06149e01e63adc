// The ledger: every part that the shop has had, and the family tree of the one that's selected.
import extra/term_ui as ui
import ../app { App }
import ../ledger { Ledger, Part }
import ../parts { Serial, Slot }
import ../widgets

const generations_shown = 3

pub fn show(edit state: App) {
  ui.row(height: :fill, () => {
    ui.panel("Parts", width: :fixed(31), () => {
      count = state.shop.ledger.parts.size
      state.serial = ui.list("parts", count, state.serial, serial => {
        part = state.shop.ledger.parts[serial]
        widgets.pair(name(serial, part), "{part.error} µm ")
      })
    })

    ui.panel(
      "Pedigree",
      width: :fill,
      padding: (1, 0),
      () => details(state.shop.ledger, state.serial),
    )
  })

  if ui.is_pressed(:char('s')) { visit_parent(edit state, :screw) }
  if ui.is_pressed(:char('b')) { visit_parent(edit state, :bearing) }
  if ui.is_pressed(:left) and state.trail.pop() is some(child) { state.serial = child }
}

fn visit_parent(edit state: App, slot: Slot) {
  :cut(maker) = state.shop.ledger.parts[state.serial].origin else return
  state.trail.push(state.serial)
  state.serial = maker.setup.part(slot).serial
}

fn name(serial: Serial, part: Part) -> Text {
  match part.kind {
    :machine_part(slot) => "#{serial} {slot.name}"
    :clock_part(good) | :commissioned_part(good, _) => "#{serial} {good.name}"
  }
}

fn details(records: Ledger, serial: Serial) {
  part = records.parts[serial]
  widgets.pair(name(serial, part), "generation {part.generation}", widgets.strong)
  :cut(maker) = part.origin else return ui.label("It came with the shop, at {part.error} µm.")
  ui.label("Cut on the {maker.tool.name}, {widgets.date(maker.hour)}")
  ui.label("{part.origin.error()} µm as cut, {fate(part)}")
  ui.label("")
  ui.label("Made by these, as worn as they were:", style: widgets.muted)
  ancestors(records, part, "", 1)
}

fn fate(part: Part) -> Text {
  tolerance = match part.kind {
    :clock_part(good) => good.tolerance
    :commissioned_part(_, design) => design.tolerance
    :machine_part(_) => return "{part.error} µm after {part.passes.with_noun("pass", "passes")}"
  }

  if part.error <= tolerance { "fit for a clock" } else { "scrapped" }
}

fn ancestors(records: Ledger, child: Part, indent: Str, depth: Size) {
  :cut(maker) = child.origin else return
  for slot in Slot.all {
    parent = maker.setup.part(slot)
    (branch, stem) = if slot is :screw { ("├ ", "│ ") } else { ("└ ", "  ") }
    widgets.pair(
      "{indent}{branch}{maker.tool.name}'s {slot.name} #{parent.serial}",
      "{parent.error_when_new} +{parent.wear()} µm",
      if depth == 1 { widgets.accent } else { widgets.plain },
    )
    if depth < generations_shown {
      ancestors(records, records.parts[parent.serial], indent + stem, depth + 1)
    }
  }
}
