// Runs a shop as a sensible player would, by moves that the keys can make. It's only for tests, and
// is a .stet file so that the scripts in test/ can import it too.
import ../orders { Dial }
import ../parts { Tool }
import ../shop { Shop }
import ../upgrades { Upgrade }

// Turns a machine's dial until it's at this setting. No dial has as many as 20.
pub fn set(edit workshop: Shop, tool: Tool, dial: Dial, setting: Size) {
  for _ in 0..20 {
    current = workshop.station(tool).orders.setting(dial)
    if current == setting { return }
    workshop.turn(tool, dial, if current < setting { :up } else { :down })
  }

  panic("the dial has no such setting")
}

pub fn set_all(edit workshop: Shop, dial: Dial, setting: Size) {
  for tool in Tool.all { set(edit workshop, tool, dial, setting) }
}

// These take a new shop to its first clock in about four months.
pub fn set_good_orders(edit workshop: Shop, passes: Size = 5) {
  set_all(edit workshop, :inspection_interval, 24)
  set_all(edit workshop, :wear_limit, 3)
  set_all(edit workshop, :passes, passes)
}

// Buys the next level of each supply that there's money for. Returns the sum of their listed
// prices.
pub fn buy_what_it_can(edit workshop: Shop) -> Size {
  var spent = 0
  for upgrade in Upgrade.all {
    if workshop.can_buy(upgrade) {
      spent += workshop.levels.next_offer(upgrade)?.price else panic("it can be bought")
      workshop.buy(upgrade)
    }
  }

  spent
}

// Runs the shop on the orders that it has, and buys what it can at the end of each day.
pub fn run_days(edit workshop: Shop, days: Size) {
  for _ in 0..days {
    for _ in 0..24 { workshop.run_hour() }
    _ = buy_what_it_can(edit workshop)
  }
}
