// A player who does whatever the foreman says.
import ../foreman { Advice, advice }
import ../goods { Good }
import ../shop { Shop }

pub fn follow(edit workshop: Shop, given: Advice) {
  match given {
    :finish_more(tool) => workshop.turn(tool, :passes, :up)
    :loosen_tolerance(tool) => workshop.turn(tool, :tolerance, :up)
    :rebuild(tool) | :rebuild_for(_, tool) => workshop.request_rebuild(tool)
    :inspect_sooner(tool) | :inspect_for_clock(tool) =>
      workshop.turn(tool, :inspection_interval, :down)
    :replace_sooner(tool) => workshop.turn(tool, :wear_limit, :down)
    :buy(upgrade) => workshop.buy(upgrade)
    :resume(tool, good) => workshop.toggle_good(tool, good)
    :stop_goods(tool) => for good in Good.all {
      if workshop.station(tool).orders.wants(good) { workshop.toggle_good(tool, good) }
    }
  }
}

pub fn advice_makes_a_clock(edit workshop: Shop, days: Size) -> Bool {
  for _ in 0..24 * days {
    workshop.run_hour()
    if advice(workshop) is some(given) { follow(edit workshop, given) }
    if workshop.clocks() > 0 { return true }
  }

  false
}
