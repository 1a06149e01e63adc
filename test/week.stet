// Checks the news of a shop that has run for a week at top speed.
import extra/term_ui as ui
import /src/app { App }
import /src/parts { Tool }
import /src/shop { Shop }
import /src/upgrades { Upgrade }
import /src/view

const latest_news =
  " day 1007999 00:00  Fitted grinder bearing #5038074: 10 → 4 µm, generation 3712…"

fn week_old_shop() -> Shop {
  var workshop = Shop(1)

  // That's 5 passes, inspections every 24 hours and a wear limit of 3.
  for tool in Tool.all {
    for _ in 0..2 { workshop.turn(tool, :passes, :up) }
    for _ in 0..2 { workshop.turn(tool, :inspection_interval, :down) }
    for _ in 0..4 { workshop.turn(tool, :wear_limit, :down) }
  }

  for day in 1..=1_008_000 {
    for _ in 0..24 { workshop.run_hour() }
    for upgrade in Upgrade.all {
      if workshop.can_buy(upgrade) { workshop.buy(upgrade) }
    }

    if day >= 160 and day % 40 == 0 { workshop.take_commission(:mantel) }
  }

  workshop
}

fn main() {
  var state = App { shop: week_old_shop() }, session = ui.Session.new((80, 24))
  screen =
    session.render((edit provider) => with ui.View = edit provider { view.show(edit state) }).text()
  if not screen.lines().has(latest_news) { panic("the news isn't as expected in {screen}") }
}
