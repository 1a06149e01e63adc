// The frame around the pages, and the keys that work on all of them.
import extra/term_ui as ui
import ./app { App, Page }
import ./dialogs
import ./header
import ./pages/clocks
import ./pages/floor
import ./pages/goods
import ./pages/ledger
import ./pages/supplies
import ./widgets

// This runs again after every key or timer, so the state only changes inside a handler.
pub fn show(edit state: App) {
  // The shop waits while it asks whether to quit, to take a commission or to give one up.
  claim if old state.dialog is some(:confirm_quit | :confirm_take(_) | :confirm_give_up) {
    state.shop.hour == old state.shop.hour
  }

  if state.is_running() and ui.every("hour", state.speed.beat()) { state.run_hour() }

  header.show(state)
  if state.save_failure is some(reason) { ui.label(" Not saved: {reason}", style: widgets.bad) }
  ui.with_size((_, rows) => match state.page {
    :floor => floor.show(edit state, rows)
    :goods => goods.show(edit state)
    :supplies => supplies.show(edit state)
    :ledger => ledger.show(edit state)
    :clocks => clocks.show(edit state)
  })

  widgets.pair(" {state.page.keys}", "space pause  f speed  q quit ", widgets.muted)

  for page in Page.all {
    if ui.is_pressed(:char(page.key)) { state.open(page) }
  }

  if ui.is_pressed(:char(' ')) { state.is_paused = not state.is_paused }
  if ui.is_pressed(:char('f')) { state.speed = state.speed.next() }
  if ui.is_pressed(:char('q')) { state.request_quit() }
  if ui.is_pressed(:char('?')) { state.dialog = :help }
  if state.shop.commissions.open is not none and ui.is_pressed(:char('x')) {
    state.dialog = :confirm_give_up
  }

  dialogs.show(edit state)
}
