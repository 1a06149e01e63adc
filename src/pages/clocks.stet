// The Clocks page: the commissions on offer, the one that's open, and the delivered clocks.
import extra/term_ui as ui
import extra/tui { Style }
import ../app { App, ClocksCursor }
import ../commissions { Design }
import ../parts { Serial }
import ../shop { Shop }
import ../widgets
import ../wording

pub fn show(edit state: App) {
  claim identical(state.shop, old state.shop)

  ui.panel("Commissions", height: :fit, padding: (1, 0), () => {
    offer_columns("  Commission", ["Tolerance", "Days", "Outlay", "Fee"], widgets.strong)
    for design in Design.all {
      offer_row(state.shop, design, state.clocks_cursor == :offer(design))
    }

    (text, style) = prospect(state.shop, state.clocks_cursor)
    ui.label(text, style: style)
  })

  ui.label(
    " {wording.commission_goal(state.shop) else "No commission is open."}",
    style: widgets.strong,
  )

  // These come before the lists, so that Up can leave the top of one.
  match state.clocks_cursor {
    :offer(design) => offer_keys(edit state, design)
    :delivery(clock) => delivery_keys(edit state, clock)
    :piece(clock, at) => piece_keys(edit state, clock, at)
  }

  ui.row(height: :fill, () => {
    ui.panel("Delivered", width: :fill, padding: (1, 0), () => deliveries(edit state))
    ui.panel("Its parts", width: :fixed(28), padding: (1, 0), () => pieces(edit state))
  })
}

fn offer_keys(edit state: App, design: Design) {
  delivered = state.shop.commissions.delivered.size
  if design == Design.all.last() and delivered > 0 and ui.is_pressed(:down) {
    state.clocks_cursor = :delivery(delivered - 1)
    return
  }

  state.clocks_cursor = :offer(Design.all[widgets.step(Int(design), Design.all.size, :up, :down)])
  if state.shop.refusal(design) is none and ui.is_pressed(:enter) {
    state.dialog = :confirm_take(design)
  }
}

fn delivery_keys(edit state: App, clock: Size) {
  is_newest = clock == state.shop.commissions.delivered.size - 1
  if ui.is_pressed(:left) or (is_newest and ui.is_pressed(:up)) {
    state.clocks_cursor = :offer(:chronometer)
  }

  if ui.is_pressed(:enter) or ui.is_pressed(:right) { state.clocks_cursor = :piece(clock, 0) }
}

fn piece_keys(edit state: App, clock: Size, at: Size) {
  if ui.is_pressed(:left) { state.clocks_cursor = :delivery(clock) }
  if ui.is_pressed(:enter) {
    state.open_in_ledger(state.shop.commissions.delivered[clock].serials()[at])
  }
}

fn deliveries(edit state: App) {
  count = state.shop.commissions.delivered.size
  if count == 0 {
    return ui.label("No commission has been delivered yet.", style: widgets.muted)
  }

  newest = count - 1
  delivery_columns("Clock", "Date", "Worst", widgets.strong)
  match state.clocks_cursor {
    :offer(_) => first_rows(count, row => delivery_row(state.shop, newest - row))
    :delivery(clock) => {
      row = ui.list(
        "clocks",
        count,
        newest - clock,
        takes_focus: false,
        row => delivery_row(state.shop, newest - row),
      )
      state.clocks_cursor = :delivery(newest - row)
    }
    :piece(clock, _) => delivery_row(state.shop, clock)
  }
}

fn pieces(edit state: App) {
  match state.clocks_cursor {
    :offer(_) => if not state.shop.commissions.delivered.is_empty() {
      ui.text("Go down past the offers to choose a clock.", style: widgets.muted)
    }
    :delivery(clock) => {
      serials = state.shop.commissions.delivered[clock].serials()
      first_rows(serials.size, row => piece_row(state.shop, serials[row]))
    }
    :piece(clock, at) => {
      serials = state.shop.commissions.delivered[clock].serials()
      row = ui.list(
        "pieces",
        serials.size,
        at,
        takes_focus: false,
        row => piece_row(state.shop, serials[row]),
      )
      state.clocks_cursor = :piece(clock, row)
    }
  }
}

// As much as there's room for of a list that the cursor isn't in.
fn first_rows(count: Size, draw: fn(Size)) {
  ui.with_size((_, rows) => for row in 0..min(count, rows) { draw(row) })
}

fn delivery_row(workshop: Shop, clock: Size) {
  delivery = workshop.commissions.delivered[clock]
  worst = delivery.serials().map(serial => workshop.ledger.parts[serial].error).max()
    else panic("a clock has parts")
  delivery_columns(delivery.design.title, widgets.date(delivery.hour), "{worst} µm", widgets.plain)
}

fn delivery_columns(kind: Str, date: Str, worst: Str, style: Style) {
  ui.label(kind.pad_end(17) + date.pad_end(20) + worst.pad_start(5), style: style)
}

fn piece_row(workshop: Shop, serial: Serial) {
  part = workshop.ledger.parts[serial]
  ui.label(wording.part_name(serial, part).pad_end(17) + "{part.error} µm".pad_start(5))
}

fn offer_columns(title: Str, values: [Text; 4], style: Style) {
  ui.row(style: style, () => {
    ui.label(title, width: :fixed(18))
    for value in values { ui.label(value, align: :right, width: :fixed(12)) }
  })
}

fn offer_row(workshop: Shop, design: Design, is_selected: Bool) {
  offer_columns(
    "{if is_selected { "▶" } else { " " }} {design.title}",
    [
      "{design.tolerance} µm",
      "{design.days}",
      "${design.outlay.with_commas()}",
      "${design.fee.with_commas()}",
    ],
    if workshop.refusal(design) is none { widgets.good } else { widgets.muted },
  )
}

// What Enter would do, or why it wouldn't.
fn prospect(workshop: Shop, cursor: ClocksCursor) -> (Text, Style) {
  design = match cursor {
    :offer(offered) => offered
    :delivery(_) => return ("Enter goes to this clock's parts.", widgets.plain)
    :piece(_, _) => return ("Enter shows this part in the Ledger.", widgets.plain)
  }

  refusal = workshop.refusal(design)
    else return ("Enter asks whether to take it. Its outlay is never returned.", widgets.plain)
  reason: Text = match refusal {
    :no_first_clock => "You need a first clock before you can take a commission."
    :already_open => "A commission is already open, and you can only take one at a time."
    :too_dear => "There isn't enough money for the outlay of ${design.outlay.with_commas()}."
  }

  (reason, widgets.warning)
}
