// The commissions that are on offer, and the one that's open.
import extra/term_ui as ui
import extra/tui { Style }
import ./bulletin
import ../app { App }
import ../commissions { Design }
import ../shop { Shop }
import ../widgets

pub fn show(edit state: App) {
  ui.panel("Commissions", height: :fit, padding: (1, 0), () => {
    columns("  Commission", ["Tolerance", "Days", "Outlay", "Fee"], widgets.strong)
    for design in Design.all { offer_row(state.shop, design, design == state.design) }
    (text, style) = prospect(state.shop, state.design)
    ui.label(text, style: style)
  })

  ui.label(
    " {bulletin.commission_goal(state.shop) else "No commission is open."}",
    style: widgets.strong,
  )
  ui.spacer()

  state.design = Design.all[widgets.step(Int(state.design), Design.all.size, :up, :down)]
  if state.shop.refusal(state.design) is none and ui.is_pressed(:enter) {
    state.shop.take_commission(state.design)
  }
}

fn columns(title: Str, values: [Text; 4], style: Style) {
  ui.row(style: style, () => {
    ui.label(title, width: :fixed(18))
    for value in values { ui.label(value, align: :right, width: :fixed(12)) }
  })
}

fn offer_row(workshop: Shop, design: Design, is_selected: Bool) {
  columns(
    "{if is_selected { "▶" } else { " " }} {design.title}",
    [
      "{design.tolerance} µm",
      "{design.days}",
      "${design.outlay.with_commas()}",
      "${design.fee.with_commas()}",
    ],
    if workshop.refusal(design) is none { widgets.good } else { widgets.muted },
  )
}

// What Enter would do, or why it wouldn't.
fn prospect(workshop: Shop, design: Design) -> (Text, Style) {
  refusal = workshop.refusal(design)
    else return ("Enter takes it, and pays its outlay, which is never returned.", widgets.plain)
  reason: Text = match refusal {
    :no_first_clock => "You need a first clock before you can take a commission."
    :already_open => "A commission is already open, and you can only take one at a time."
    :too_dear => "There isn't enough money for the outlay of ${design.outlay.with_commas()}."
  }

  (reason, widgets.warning)
}
