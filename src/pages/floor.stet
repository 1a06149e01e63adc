// The Floor page: each machine, what its last inspection found, and its standing orders.
import extra/term_ui as ui
import extra/tui { Style }
import ./floor/art
import ./floor/bulletin
import ../app { App }
import ../goods
import ../machine { Machine, Place }
import ../orders { Dial }
import ../parts { Slot, Tool }
import ../shop { Shop }
import ../widgets

// A lower screen leaves out the pictures, to keep the orders and the news in sight.
const rows_for_art = 21

table caption(dial: Dial) -> (Str, Str) {
  :inspection_interval => ("Inspect every", " h")
  :wear_limit          => ("Replace at wear", " µm")
  :tolerance           => ("Cut within", " µm")
  :passes              => ("Hand passes", "")
}

table explanation(dial: Dial) -> Str {
  :inspection_interval => "An inspection stops the machine for 3 h. Between them, wear goes unseen."
  :wear_limit          => "A new part is ordered when an inspection finds this much wear on the old one."
  :tolerance           => "Only a machine that reads this or better may cut this one's new parts."
  :passes              => "Each pass takes a fifth off a new part's error, and is slower than the last."
}

pub fn show(edit state: App, rows: Size) {
  ui.row(
    height: :fit,
    () => for tool in Tool.all { machine_panel(state, tool, rows >= rows_for_art) },
  )
  ui.label(" {explanation(state.dial)}", style: widgets.muted)
  bulletin.show(state.shop)

  state.tool = Tool.all[widgets.step(Int(state.tool), Tool.all.size, :left, :right)]
  state.dial = Dial.all[widgets.step(Int(state.dial), Dial.all.size, :up, :down)]
  if ui.is_pressed(:char('+')) or ui.is_pressed(:char('=')) {
    state.shop.turn(state.tool, state.dial, :up)
  }

  if ui.is_pressed(:char('-')) { state.shop.turn(state.tool, state.dial, :down) }
  if ui.is_pressed(:char('a')) { state.shop.copy_to_all(state.tool, state.dial) }
  if ui.is_pressed(:char('i')) { state.shop.request_inspection(state.tool) }
  if ui.is_pressed(:char('r')) { state.shop.request_rebuild(state.tool) }
}

fn machine_panel(state: App, tool: Tool, has_art: Bool) {
  station = state.shop.station(tool)
  border = if tool == state.tool { widgets.accent } else { widgets.muted }
  ui.panel(tool.title, width: :fill, padding: (1, 0), border_style: border, () => {
    if has_art {
      is_cutting = station.machine.activity is :cutting(_)
      ui.canvas(
        height: :fixed(art.height),
        (edit frame) => art.draw(edit frame, tool, is_cutting, state.shop.hour),
      )
    }

    activity_row(station.machine)
    reading_row(state.shop, tool)
    ui.sparkline(station.readings, style: widgets.accent)
    for slot in Slot.all { part_rows(state.shop, Place { tool, slot }) }
    for dial in Dial.all {
      (title, unit) = caption(dial)
      is_selected = tool == state.tool and dial == state.dial
      style = if is_selected { widgets.selected } else { widgets.accent }
      widgets.pair(title, "{station.orders.setting(dial)}{unit}", style)
    }
  })
}

fn activity_row(shown: Machine) {
  (title, style): (Text, Style) = match shown.activity {
    :idle => return ui.label("no job it can take", style: widgets.bad)
    :inspecting => ("inspection", widgets.warning)
    :fitting(slot) => ("fitting {slot.name}", widgets.warning)
    :cutting(:replacement(place, _)) => ("{place.tool.name} {place.slot.name}", widgets.warning)
    :cutting(:for_sale(good)) => (good.title, widgets.good)
    :cutting(:commissioned(commission)) =>
      ("{commission.design.tolerance} µm {goods.clock_part(shown.tool).name}", widgets.accent)
  }

  widgets.pair(title, widgets.bar(shown.hours_done + 1, shown.activity.hours(), 6), style)
}

fn reading_row(workshop: Shop, tool: Tool) {
  station = workshop.station(tool)
  last = station.machine.inspection else return ui.label("Not inspected", style: widgets.muted)
  age = if station.is_inspection_requested { "due" } else { "{workshop.hour - last.hour}h ago" }
  widgets.pair("Read {last.found.error()} µm", age, widgets.strong)
}

fn part_rows(workshop: Shop, place: Place) {
  station = workshop.station(place.tool)
  if station.machine.inspection is some(last) {
    part = last.found.part(place.slot)
    style = if part.wear() >= station.orders.wear_limit { widgets.warning } else { widgets.plain }
    widgets.pair(place.slot.name, "{part.error_when_new} +{part.wear()} wear", style)
  } else {
    widgets.pair(place.slot.name, "?")
  }

  spare_row(workshop, place)
}

fn spare_row(workshop: Shop, place: Place) {
  stage = workshop.spares.stage(place) else return ui.label("")
  progress: Text = match stage {
    :wanted => {
      maker =
        workshop.maker_for(place) else return ui.label("└ nothing can cut it", style: widgets.bad)
      "waits for {maker.name}"
    }
    :cutting => "being cut"
    :finishing(serial, _) => {
      part = workshop.ledger.parts[serial]
      "bench {part.passes}/{workshop.station(place.tool).orders.passes}: {part.error} µm"
    }
    :ready(serial) => "ready: {workshop.ledger.parts[serial].error} µm"
  }

  ui.label("└ {progress}", style: widgets.muted)
}
