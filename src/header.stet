// The top line of the screen: the pages' names, the money, the date and the speed.
import extra/term_ui as ui
import ./app { App, Page }
import ./widgets

pub fn show(state: App) {
  date = widgets.date(state.shop.hour)
  ui.with_size(height: :fixed(1), (width, _) => ui.row(gap: 1, padding: (1, 0), () => {
    (tabs, money) = fit(state.shop.books.money, date, width)
    for page, tab in tabs {
      ui.label(tab, style: if page == Int(state.page) { widgets.selected } else { widgets.plain })
    }

    // `with_size` only takes the room that's left, so a narrow screen cuts these before the tabs.
    ui.with_size(height: :fixed(1), (_, _) => ui.row(gap: 1, () => {
      ui.spacer()
      ui.label("${money} ", style: widgets.good)
      ui.label(date)
      ui.label(
        if state.is_paused { "paused" } else { " {state.speed.factor}×" },
        style: widgets.warning,
      )
    }))
  }))
}

// Returns the tabs and the money, as they're shown at this width. The tabs are shortened first.
fn fit(money: Size, date: Str, width: Size) -> (List<Text>, Text) {
  in_full = money.with_commas()
  for times in 0..=2 {
    tabs = shortened_tabs(times)

    // Room is always kept for "paused", so that pausing doesn't change the rest.
    if " {tabs.join(" ")}  ${in_full}  {date} paused ".size <= width { return (tabs, in_full) }
  }

  shortened = widgets.millions(money)
  (shortened_tabs(2), if shortened.size < in_full.size { shortened } else { in_full })
}

fn shortened_tabs(times: Size) -> List<Text> {
  Page.all.map(page => "{page.key}:{page.titles[times]}") + ["?:Help"]
}
