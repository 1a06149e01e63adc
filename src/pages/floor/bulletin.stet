// What's under the machines: the next goal, the foreman's advice and the news.
import extra/term_ui as ui
import extra/tui { Run, Style }
import ../../foreman { Advice }
import ../../goods { Good, pieces_per_clock }
import ../../ledger { Ledger }
import ../../parts { Microns, Tool }
import ../../shop { Event, News, Shop }
import ../../upgrades
import ../../widgets
import ../../wording

pub fn show(workshop: Shop) {
  ui.label(" {goal(workshop)}", style: widgets.strong)
  if foreman.advice(workshop) is some(advice) {
    ui.label(" Foreman: {words(advice)}", style: widgets.warning)
  }

  ui.with_size((_, rows) => {
    var unshown = workshop.news[..]
    for _ in 0..rows {
      item = unshown.last() else break
      count = items_on_last_line(unshown)
      date = widgets.date(item.hour)
      (text, style) = headline(workshop.ledger, item.event, count)
      ui.styled_text(
        [Run { text: " {date}  ", style: widgets.muted }, Run { text, style }],
        wraps: false,
      )
      unshown = unshown[..unshown.size - count]
    }
  })
}

// Consecutive scrap shares a line, so that it doesn't crowd out the other news.
fn items_on_last_line(news: [News]) -> Size {
  last_other = news.find_last_where(item => item.event.scrapped_by() is none) else -1
  max(news.size - 1 - last_other, 1)
}

fn goal(workshop: Shop) -> Text {
  if wording.commission_goal(workshop) is some(text) { return text }
  if next_good(workshop) is some(good) {
    return "Next: a {good.title}, within {good.tolerance} µm. Clock parts need {goods.clock_part_tolerance} µm."
  }

  clocks = workshop.clocks()
  on_hand = Tool.all.map(
    tool => min(workshop.ordinary_pieces(tool) - clocks * pieces_per_clock, pieces_per_clock)
  )
  "Clock no. {clocks + 1}: {wording.progress(on_hand)}, each within {goods.clock_part_tolerance} µm."
}

// The next rung of the ladder, or none once only clock parts are left.
fn next_good(workshop: Shop) -> Good? {
  finest_sold = Good.all.last_where(good => workshop.books.tally(good).sold > 0) else return :hinge
  Good.all.first_where(good => good.tolerance < finest_sold.tolerance and not good.is_clock_part())
}

fn words(advice: Advice) -> Text {
  match advice {
    :finish_more(tool) =>
      "Errors are inherited. Raise the {tool.name}'s \"Hand passes\" to {foreman.advised_passes}."
    :loosen_tolerance(tool) => "Nothing can cut the {tool.name}'s parts. Raise its \"Cut within\"."
    :rebuild(tool) => "The {tool.name} can't even make hinges. Select it and press r."
    :rebuild_for(design, tool) =>
      "The {tool.name} reads over the commission's {design.tolerance} µm. Select it and press r."
    :inspect_sooner(tool) => "The {tool.name} is making scrap. Inspect it more often."
    :replace_sooner(tool) =>
      "Wear counts for more now. Lower the {tool.name}'s \"Replace at wear\"."
    :buy(:hands) => "We can afford more hands at the bench. Press 3."
    :buy(upgrade) => "We can afford a better {upgrade.name}. Press 3."
    :resume(tool, good) => "The {tool.name}'s {good.title}s are stopped. Press 2 to resume them."
    :inspect_for_clock(tool) => "This clock needs care. Lower the {tool.name}'s \"Inspect every\" to {foreman.interval_for_finest_clocks} h."
    :stop_goods(tool) => "Goods wear the {tool.name}. Press 2 and stop them all for this clock."
  }
}

// `count` is how many items of news the line stands for, of which `event` is the latest.
fn headline(records: Ledger, event: Event, count: Size) -> (Text, Style) {
  match event {
    :first_sale(good) => ("Sold our first {good.title}, for ${good.price}!", widgets.good)
    :scrapped(tool, good, error) => (scrap(count, tool, good, error, good.tolerance), widgets.bad)
    :scrapped_for(design, tool, error) =>
      (scrap(count, tool, goods.clock_part(tool), error, design.tolerance), widgets.bad)
    :knock(place) => ("Clunk! The {place.tool.name}'s {place.slot.name} took a knock.", widgets.bad)
    :fitted(place, serial) => {
      part = records.parts[serial]
      name = "{place.tool.name} {place.slot.name} #{serial}"
      (
        "Fitted {name}: {part.origin.error()} → {part.error} µm, generation {part.generation}.",
        widgets.plain,
      )
    }
    :bought(upgrade, level) =>
      ("The shop now has {upgrades.offer(upgrade, level).title}.", widgets.good)
    :clock(number) => ("Clock no. {number} is ticking!", widgets.good)
    :delivered(design) =>
      ("Delivered the {design.title}, for ${design.fee.with_commas()}!", widgets.good)
    :lapsed(design) => ("The commission for a {design.title} has lapsed.", widgets.bad)
  }
}

fn scrap(count: Size, tool: Tool, good: Good, error: Microns, tolerance: Microns) -> Text {
  piece = "{good.title} at {error} µm, over {tolerance}."
  if count == 1 {
    "Scrap from the {tool.name}: a {piece}"
  } else {
    "Scrap ×{count}, last: {tool.name}'s {piece}"
  }
}
