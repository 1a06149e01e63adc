// The Supplies page: the upgrades that the shop has, and the next of each that it can buy.
import extra/term_ui as ui
import ../app { App }
import ../upgrades { Level, Upgrade }
import ../widgets

table title(upgrade: Upgrade) -> Str {
  :hands    => "Hands at the bench"
  :abrasive => "Abrasive"
  :oil      => "Oil"
}

fn describe(upgrade: Upgrade, level: Level) -> Text {
  effect: Text = match upgrade {
    :hands => "{upgrades.hand_count(level).with_noun("part", "parts")} finished at a time"
    :abrasive => "finishes a part down to {upgrades.finest_error(level)} µm"
    :oil => "{upgrades.wear_percent(level)}% wear"
  }

  "{upgrades.offer(upgrade, level).title.pad_end(17)}{effect}"
}

pub fn show(edit state: App) {
  for upgrade in Upgrade.all { upgrade_panel(state, upgrade) }

  state.upgrade = Upgrade.all[widgets.step(Int(state.upgrade), Upgrade.all.size, :up, :down)]
  if state.shop.can_buy(state.upgrade) and ui.is_pressed(:enter) { state.shop.buy(state.upgrade) }
}

fn upgrade_panel(state: App, upgrade: Upgrade) {
  is_selected = upgrade == state.upgrade
  border = if is_selected { widgets.accent } else { widgets.muted }
  marker = if is_selected { "▶" } else { " " }
  ui.panel(title(upgrade), height: :fit, padding: (1, 0), border_style: border, () => {
    level = state.shop.levels.level(upgrade)
    ui.label("  Now   {describe(upgrade, level)}")
    offer = state.shop.levels.next_offer(upgrade)
      else return ui.label("{marker} There's nothing better.", style: widgets.muted)
    style = if state.shop.can_buy(upgrade) { widgets.good } else { widgets.muted }
    widgets.pair(
      "{marker} Next  {describe(upgrade, level + 1)}",
      "${offer.price.with_commas()}",
      style,
    )
  })
}
