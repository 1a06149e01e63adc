// Checks the news of a shop that has run for a week at top speed.
import extra/term_ui as ui
import /src/app { App }
import /src/shop { Shop }
import /src/testing/steward
import /src/view

const latest_news =
  " day 1007999 00:00  Fitted grinder bearing #5038074: 10 → 4 µm, generation 3712…"

fn week_old_shop() -> Shop {
  var workshop = Shop(1)
  steward.set_good_orders(edit workshop)
  for day in 1..=1_008_000 {
    steward.run_days(edit workshop, 1)
    if day >= 160 and day % 40 == 0 { workshop.take_commission(:mantel) }
  }

  workshop
}

fn main() {
  var state = App { shop: week_old_shop() }, session = ui.Session.new((80, 24))
  screen =
    session.render((edit provider) => with ui.View = edit provider { view.show(edit state) }).text()
  if not screen.lines().has(latest_news) { panic("the news isn't as expected in {screen}") }
}
