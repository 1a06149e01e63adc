// The Goods page: what the shop can sell, and which machines have a standing order to make each.
import extra/term_ui as ui
import extra/tui { Style }
import ../app { App }
import ../goods { Good }
import ../machine { Machine }
import ../parts { Tool }
import ../shop { Station }
import ../widgets

const legend = """
  Each machine makes the best-paid good that's on order, if its last inspection says it can meet the tolerance. If it has worn past that since, it makes scrap, which earns nothing. Stop all of a machine's orders and it only wears while it cuts parts for the others, or for a commission.
  """

pub fn show(edit state: App) {
  ui.panel("Standing orders for goods", height: :fill, padding: (1, 1), () => {
    ui.row(style: widgets.strong, () => {
      figures("Good", ["Tolerance", "Hours", "Price", "Sold", "Scrap"])
      for tool in Tool.all { cell(tool.title, widgets.plain) }
    })

    for good in Good.all { good_row(state, good) }
    ui.label("")
    ui.text(legend, style: widgets.muted)
  })

  state.tool = Tool.all[widgets.step(Int(state.tool), Tool.all.size, :left, :right)]
  state.good = Good.all[widgets.step(Int(state.good), Good.all.size, :up, :down)]
  if ui.is_pressed(:enter) { state.shop.toggle_good(state.tool, state.good) }
}

fn good_row(state: App, good: Good) {
  tally = state.shop.books.tally(good)
  ui.row(() => {
    figures(good.title, [
      "{good.tolerance} µm",
      "{good.hours}",
      "${good.price}",
      pieces(tally.sold),
      pieces(tally.scrapped),
    ])
    for tool in Tool.all {
      (word, style) = status(state.shop.station(tool), good)
      cell(word, Style { ..style, reverse: tool == state.tool and good == state.good })
    }
  })
}

fn pieces(count: Size) -> Text {
  if count < 1_000_000 { "{count}" } else { widgets.millions(count) }
}

fn figures(title: Str, values: [Text; 5]) {
  ui.label(title, width: :fixed(12))
  for at, width in [10, 6, 6, 7, 7] { ui.label(values[at], align: :right, width: :fixed(width)) }
  ui.label(" ")
}

fn cell(word: Str, style: Style) {
  ui.label(word, style: style, align: :center, width: :fixed(9))
}

fn status(station: Station, good: Good) -> (Str, Style) {
  if not goods.suits(good, station.machine.tool) { return ("·", widgets.muted) }
  if not station.orders.wants(good) { return ("stopped", widgets.bad) }
  if is_making(station.machine, good) { return ("making", widgets.good) }
  if station.machine.inspection is none { return ("?", widgets.muted) }
  if station.machine.may_take(:for_sale(good)) {
    ("able", widgets.plain)
  } else {
    ("unable", widgets.muted)
  }
}

fn is_making(cutter: Machine, good: Good) -> Bool {
  cutter.activity == :cutting(:for_sale(good))
    or (cutter.activity is :cutting(:commissioned(_)) and good == goods.clock_part(cutter.tool))
}
