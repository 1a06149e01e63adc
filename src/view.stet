// The frame around the pages, and the keys that work on all of them.
import extra/term_ui as ui
import ./app { App }
import ./pages/floor
import ./widgets

// This runs again after every key or timer, so the state only changes inside a handler.
pub fn show(edit state: App) {
  if not state.is_paused and ui.every("hour", state.speed.beat()) { state.shop.run_hour() }

  header(state)
  ui.with_size((_, rows) => floor.show(edit state, rows))
  widgets.pair(
    " ←↑↓→  +/- set  a to all  i inspect  r rebuild",
    "space pause  f speed  q quit ",
    widgets.muted,
  )

  if ui.is_pressed(:char(' ')) { state.is_paused = not state.is_paused }
  if ui.is_pressed(:char('f')) { state.speed = state.speed.next() }
  if ui.is_pressed(:char('q')) { ui.quit() }
}

fn header(state: App) {
  ui.row(gap: 2, padding: (1, 0), () => {
    ui.spacer()
    ui.label("${state.shop.books.money.with_commas()}", style: widgets.good)
    ui.label(widgets.date(state.shop.hour))
    if state.is_paused {
      ui.label("paused", style: widgets.warning)
    } else {
      ui.label("{state.speed.factor}×")
    }
  })
}
