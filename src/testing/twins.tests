// The real shop and the plain model in model.tests, given the same orders. Each move expects the
// two to agree.
import ./steward
import ../commissions { Design }
import ../goods { Good }
import ../machine { Place }
import ../model { Model }
import ../orders { Dial, Direction }
import ../parts { Slot, Tool }
import ../shop { Shop }
import ../upgrades { Levels }

// What a player can do, short of spending money.
pub type Move =
  | wait(u8)
  | turn(Tool, Dial, Direction)
  | toggle(Tool, Good)
  | inspect(Tool)
  | rebuild(Tool)

pub data Twins { shop: Shop, model: Model, spent: Int = 0 }

pub fn Twins.new(seed: Int, levels: Levels = Levels {}) -> Twins {
  Twins { shop: shop.with_supplies(seed, levels), model: Model(seed) }
}

pub fn Twins.play(edit self, move: Move) {
  match move {
    :wait(hours) => for _ in 0..hours { @run_hour() }
    :turn(tool, dial, direction) => @shop.turn(tool, dial, direction)
    :toggle(tool, good) => @shop.toggle_good(tool, good)
    :inspect(tool) => {
      @shop.request_inspection(tool)
      @model.machines[Int(tool)].is_inspection_requested = true
    }
    :rebuild(tool) => {
      @shop.request_rebuild(tool)
      for slot in Slot.all { @model.order(Place { tool, slot }) }
    }
  }

  expect @shop.ledger.parts == @model.records
  expect @shop.commissions.delivered == @model.delivered
  expect Good.all.map(good => @shop.books.tally(good)) == @model.tallies
  for tool in Tool.all {
    expect @shop.station(tool).readings == @model.machines[Int(tool)].readings.last_items(200)
  }
}

fn Twins.run_hour(edit self) {
  @model.run_hour(@shop.stations.map(station => copy station.orders), @shop.levels)
  @shop.run_hour()
  expect @shop.books.money == @model.income - @spent
  expect @shop.news.filter(item => item.hour == @shop.hour and item.event is not :bought(_, _))
    == @model.news
  expect @shop.spares.wanted() == @model.wanted
  expect @shop.clocks() == @model.clocks
  expect @shop.commissions.open?.commission == @model.commission
  for tool in Tool.all {
    expect @shop.station(tool).machine.activity == @model.machines[Int(tool)].activity
    expect @shop.station(tool).machine.inspection == @model.machines[Int(tool)].inspection
  }
}

pub fn Twins.buy_what_it_can(edit self) { @spent += steward.buy_what_it_can(edit @shop) }

// Takes the commission if the model says that it may be taken.
pub fn Twins.try_to_take(edit self, design: Design) {
  outlay = model.bargain(design).outlay
  may_take = @model.clocks > 0 and @model.commission is none and @model.income - @spent >= outlay
  expect (@shop.refusal(design) is none) == may_take
  if not may_take { return }
  @shop.take_commission(design)
  @model.take_commission(design)
  @spent += outlay
}

pub fn Twins.give_up(edit self) {
  if @model.commission is none { return }
  @model.news.clear()
  @model.lapse()
  @shop.give_up()
  expect @shop.news.last_items(@model.news.size) == @model.news
}
