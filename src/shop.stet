// The whole workshop, which runs an hour at a time on its standing orders. It uses no ports, so a
// seed and the player's choices decide everything.
import random
import ./books { Books }
import ./goods { Good }
import ./ledger { Ledger, Maker }
import ./machine { Job, Machine, Place }
import ./orders { Orders }
import ./parts { Installed, Microns, Setup, Slot, Tool }

// About once in this many hours of cutting, a part takes a knock.
const hours_between_knocks = 700

// These are more than a screen shows.
const readings_kept = 200
const events_kept = 200

pub data Station {
  machine: Machine,
  orders: Orders = Orders {},
  readings: List<Size> = [],
  is_inspection_requested: Bool = false,
}

pub type Event = first_sale(Good) | scrapped(Tool, Good, Microns) | knock(Place) | clock(Size)

pub data News { hour: Size, event: Event }

pub type Shop {
  pub readonly hour: Size = 0,
  pub readonly stations: [Station; 3],
  pub readonly ledger: Ledger,
  pub readonly books: Books = Books(),
  pub readonly news: List<News> = [],
  rng: random.Rng,
}
  claim every method { ledger.keeps_records(old @ledger.parts, @ledger.parts) }

table starting_error(tool: Tool, slot: Slot) -> Microns {
  :lathe   | :screw   => 170
  :lathe   | :bearing => 230
  :drill   | :screw   => 180
  :drill   | :bearing => 160
  :grinder | :screw   => 160
  :grinder | :bearing => 140
}

fn starting_station(edit records: Ledger, tool: Tool) -> Station {
  screw = starting_part(edit records, tool, :screw)
  bearing = starting_part(edit records, tool, :bearing)
  Station { machine: Machine(tool, Setup { screw, bearing }) }
}

fn starting_part(edit records: Ledger, tool: Tool, slot: Slot) -> Installed {
  error = starting_error(tool, slot)
  Installed(records.record(:machine_part(slot), :came_with_shop(error)), error)
}

pub fn Shop.new(seed: Int) -> Shop {
  var records = Ledger()
  lathe = starting_station(edit records, :lathe)
  drill = starting_station(edit records, :drill)
  grinder = starting_station(edit records, :grinder)
  Shop { stations: [lathe, drill, grinder], ledger: records, rng: random.new(seed) }
}

pub fn Shop.station(self, tool: Tool) -> read Station { @stations[Int(tool)] }

pub fn Shop.toggle_good(edit self, tool: Tool, good: Good) {
  @stations[Int(tool)].orders.toggle(good)
}

// The machine finishes what it's doing first.
pub fn Shop.request_inspection(edit self, tool: Tool) {
  @stations[Int(tool)].is_inspection_requested = true
}

pub fn Shop.run_hour(edit self) {
  @hour += 1
  for tool in Tool.all {
    @wear(tool)
    @work(tool)
  }

  for tool in Tool.all {
    if @station(tool).machine.activity is :idle { @assign(tool) }
  }
}

fn Shop.wear(edit self, tool: Tool) {
  if @station(tool).machine.activity is not :cutting(_) { return }

  for slot in Slot.all {
    edit worn = @stations[Int(tool)].machine
    if @rng.below(1000) < worn.strain(slot) { worn.wear_by(slot, 1) }
    if @rng.below(hours_between_knocks) == 0 {
      worn.wear_by(slot, @rng.between(5, 25))
      @report(:knock(Place { tool, slot }))
    }
  }
}

fn Shop.work(edit self, tool: Tool) {
  match @stations[Int(tool)].machine.work(@hour) {
    :nothing => {}
    :inspected(found) => @review_inspection(tool, found)
    :made(:for_sale(good), setup) => @deliver(good, Maker { tool, setup, hour: @hour })
    :made(:replacement(_, _), _) => panic("nothing orders a replacement yet")
  }
}

fn Shop.review_inspection(edit self, tool: Tool, found: Setup) {
  edit station = @stations[Int(tool)]
  station.is_inspection_requested = false
  station.readings.push(found.error())
  if station.readings.size > readings_kept { station.readings.remove(0) }
}

fn Shop.deliver(edit self, good: Good, maker: Maker) {
  if good.is_clock_part() { _ = @ledger.record(:clock_part(good), :cut(maker)) }

  clocks_before = @books.clocks()
  error = maker.setup.error()
  if not @books.deliver(good, error) { return @report(:scrapped(maker.tool, good, error)) }
  if @books.tally(good).sold == 1 { @report(:first_sale(good)) }
  if @books.clocks() > clocks_before { @report(:clock(@books.clocks())) }
}

// Finds an idle machine something to do. Upkeep comes before goods.
fn Shop.assign(edit self, tool: Tool) {
  edit station = @stations[Int(tool)]
  if station.is_inspection_due(@hour) { return station.machine.inspect() }
  if station.best_good() is some(good) { station.machine.start(:for_sale(good)) }
}

fn Station.is_inspection_due(self, hour: Size) -> Bool {
  last = @machine.inspection else return true
  @is_inspection_requested or hour - last.hour >= @orders.inspection_interval
}

// The best-paid good that's on order here and that the machine may take.
pub fn Station.best_good(self) -> Good? {
  Good.all
    .filter(good => @orders.wants(good) and @machine.may_take(:for_sale(good)))
    .max_by(good => good.price)
}

fn Shop.report(edit self, event: Event) {
  @news.push(News { hour: @hour, event })
  if @news.size > events_kept { @news.remove(0) }
}
