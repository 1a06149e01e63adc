// The whole workshop, which runs an hour at a time on its standing orders. It uses no ports, so a
// seed and the player's choices decide everything.
part rules

import bytes { Bytes }
import random
import ./books { Books }
import ./commissions { Commission, Commissions, Design, Open, Pieces }
import ./goods { Good, pieces_per_clock }
import ./ledger { Kind, Ledger, Maker, Part }
import ./machine { Job, Machine, Place }
import ./orders { Dial, Direction, Orders }
import ./parts { Installed, Microns, Serial, Setup, Slot, Tool }
import ./spares { Bench, Spare, Spares }
import ./upgrades { Level, Levels, Upgrade }

// About once in this many hours of cutting, a part takes a knock.
const hours_between_knocks = 700

// These are more than a screen shows.
const readings_kept = 200
const events_kept = 200

pub data Station {
  machine: Machine,
  orders: Orders = Orders {},
  readings: List<Size> = [],
  is_inspection_requested: Bool = false,
}

pub type Event =
  | first_sale(Good)
  | scrapped(Tool, Good, Microns)
  | knock(Place)
  | fitted(Place, Serial)
  | bought(Upgrade, Level)
  | clock(Size)
  | delivered(Design)
  | lapsed(Design)
  | scrapped_for(Design, Tool, Microns)

// The machine that made the scrap, if that's what the news is.
pub fn Event.scrapped_by(self) -> Tool? {
  if self is :scrapped(tool, _, _) | :scrapped_for(_, tool, _) { tool } else { none }
}

pub data News { hour: Size, event: Event }

// Why a commission can't be taken.
pub type Refusal = no_first_clock | already_open | too_dear

pub type Shop {
  pub readonly hour: Size = 0,
  pub readonly stations: [Station; 3],
  pub readonly ledger: Ledger,
  pub readonly spares: Spares = Spares(),
  pub readonly books: Books = Books(),
  pub readonly levels: Levels = Levels {},
  pub readonly news: List<News> = [],
  rng: random.Rng,
  pub readonly commissions: Commissions = Commissions(),
}
  claim every i in 0..3 { Int(@stations[i].machine.tool) == i }
  // Each machine's parts are the ones in the ledger, and it made neither of them.
  claim every station in @stations { has_recorded_parts(station.machine, @ledger.parts) }
  // Each spare is a new part, made for its place by another machine.
  // allow(slow-guard): There are three machines, and a spare for each of six places at most.
  claim every spare in @spares.queue { is_new_for_place(spare, @stations, @ledger.parts) }
  // No part is meant for two places.
  // allow(slow-guard): There are six spares at most.
  claim every spare in @spares.queue {
    every other in @spares.queue {
      spare.place == other.place
        or spare.stage.part() is none
        or spare.stage.part() != other.stage.part()
    }
  }
  // A commission's pieces are parts in the ledger, of the right kind and within its tolerance.
  claim every clock in @commissions.delivered {
    are_good_for(clock.design, clock.pieces, @ledger.parts)
  }
  claim if @commissions.open is some(open) {
    are_good_for(open.commission.design, open.pieces, @ledger.parts)
  }
  // No job is for a commission that's yet to be taken.
  claim every station in @stations {
    if station.machine.activity is :cutting(:commissioned(commission)) {
      commission.number <= @commissions.taken
    }
  }
  claim every method { ledger.keeps_records(old @ledger.parts, @ledger.parts) }
  claim every method {
    commissions.keeps_deliveries(old @commissions.delivered, @commissions.delivered)
  }
  // A commission is never left open once it's complete, or its time is up.
  claim every pub method {
    if is_settled(old self) { is_settled(self) }
  }
  claim every pub method except [run_hour, take_commission, give_up] {
    identical(@commissions, old @commissions)
  }
  // The player only gives orders, and never touches a machine.
  claim every pub method except [run_hour] {
    every i in 0..3 { identical(@stations[i].machine, (old @stations)[i].machine) }
  }
  // Parts are only made and finished as the shop runs.
  claim every pub method except [run_hour] { identical(@ledger, old @ledger) }
  // Money only comes from work, and only goes on supplies and outlays.
  claim every pub method except [run_hour, buy, take_commission] { identical(@books, old @books) }

pub Shop is Bytes { is_saved = true }

table starting_error(tool: Tool, slot: Slot) -> Microns {
  :lathe   | :screw   => 170
  :lathe   | :bearing => 230
  :drill   | :screw   => 180
  :drill   | :bearing => 160
  :grinder | :screw   => 160
  :grinder | :bearing => 140
}

fn starting_station(edit records: Ledger, tool: Tool) -> Station {
  screw = starting_part(edit records, tool, :screw)
  bearing = starting_part(edit records, tool, :bearing)
  Station { machine: Machine(tool, Setup { screw, bearing }) }
}

fn starting_part(edit records: Ledger, tool: Tool, slot: Slot) -> Installed {
  error = starting_error(tool, slot)
  Installed(records.record(:machine_part(slot), :came_with_shop(error)), error)
}

pub fn Shop.new(seed: Int) -> Shop {
  var records = Ledger()
  lathe = starting_station(edit records, :lathe)
  drill = starting_station(edit records, :drill)
  grinder = starting_station(edit records, :grinder)
  Shop { stations: [lathe, drill, grinder], ledger: records, rng: random.new(seed) }
}

pub fn Shop.station(self, tool: Tool) -> read Station { @stations[Int(tool)] }

pub fn Shop.turn(edit self, tool: Tool, dial: Dial, direction: Direction) {
  @stations[Int(tool)].orders.turn(dial, direction)
}

// Gives every machine this one's setting of the dial.
pub fn Shop.copy_to_all(edit self, tool: Tool, dial: Dial) {
  setting = @station(tool).orders.setting(dial)
  for edit station in @stations { station.orders.set(dial, setting) }
}

pub fn Shop.toggle_good(edit self, tool: Tool, good: Good) {
  @stations[Int(tool)].orders.toggle(good)
}

// The machine finishes what it's doing first.
pub fn Shop.request_inspection(edit self, tool: Tool) {
  @stations[Int(tool)].is_inspection_requested = true
}

// Orders both of a machine's parts, however little they've worn.
pub fn Shop.request_rebuild(edit self, tool: Tool) {
  for slot in Slot.all { @spares.order(Place { tool, slot }) }
}

pub fn Shop.can_buy(self, upgrade: Upgrade) -> Bool {
  @levels.next_offer(upgrade) is some(offer) and offer.price <= @books.money
}

pub fn Shop.buy(edit self, upgrade: Upgrade) {
  require @can_buy(upgrade)

  claim @levels.level(upgrade) == old @levels.level(upgrade) + 1
  claim @books.money == old @books.money - upgrades.offer(upgrade, @levels.level(upgrade)).price
  claim every good: Good { @books.tally(good) == old @books.tally(good) }

  level = @levels.level(upgrade) + 1
  @books.pay(upgrades.offer(upgrade, level).price)
  @levels.level(upgrade) = level
  @report(:bought(upgrade, level))
}

// How many good clock parts a machine has made that count toward ordinary clocks.
pub fn Shop.ordinary_pieces(self, tool: Tool) -> Size {
  @books.tally(goods.clock_part(tool)).sold - @commissions.pieces_held(tool)
}

// How many ordinary clocks the shop has finished.
pub fn Shop.clocks(self) -> Size {
  // They take twelve each of the good parts that no commission has.
  claim every tool: Tool { 12 * result <= unclaimed(self, tool) }
  claim any tool: Tool { unclaimed(self, tool) < 12 * (result + 1) }

  min(@ordinary_pieces(:lathe), min(@ordinary_pieces(:drill), @ordinary_pieces(:grinder)))
    / pieces_per_clock
}

pub fn Shop.refusal(self, design: Design) -> Refusal? {
  if @clocks() == 0 { return :no_first_clock }
  if @commissions.open is not none { return :already_open }
  if design.outlay > @books.money { :too_dear } else { none }
}

pub fn Shop.take_commission(edit self, design: Design) {
  require @refusal(design) is none

  claim old @commissions.open is none and @commissions.delivered == old @commissions.delivered
  claim @books.money == old @books.money - design.outlay
  claim every good: Good { @books.tally(good) == old @books.tally(good) }

  // It starts with no pieces, and no job that's under way is for it.
  claim @commissions.open is some(open)
    and open.commission.design == design
    and open.deadline == @hour + 24 * design.days
    and (every serials in open.pieces { serials.is_empty() })
    and every station in @stations {
      station.machine.activity != :cutting(:commissioned(open.commission))
    }

  @books.pay(design.outlay)
  @commissions.begin(design, @hour)
}

// The player's move, which makes the open commission lapse before its deadline.
pub fn Shop.give_up(edit self) {
  claim @commissions.open is none and @commissions.delivered == old @commissions.delivered

  @lapse_commission()
}

// Ends the open commission with no fee, which frees its pieces for ordinary clocks.
fn Shop.lapse_commission(edit self) {
  claim @commissions.open is none and @commissions.delivered == old @commissions.delivered

  open = @commissions.open else panic("no commission is open")
  (design, clocks_before) = (open.commission.design, @clocks())
  @commissions.lapse()
  @report(:lapsed(design))
  @report_new_clock(clocks_before)
}

pub fn Shop.run_hour(edit self) {
  // Every piece that's within tolerance is paid for, and no scrap is. `worked` is the shop as its
  // jobs end, since a machine may then be given a new part in the same hour.
  claim last Shop.run_machines(worked) returned _
    and @books.money
      == old @books.money + Tool.all.sum(tool => owed(old self, worked, tool)) + fee_due(worked)

  // The open commission gains just the good pieces that were made for it, and is then delivered,
  // lapses or carries on.
  claim last Shop.run_machines(worked) returned _
    and gains_pieces(old self, worked, 3)
    and settles(worked, self)

  // Each good piece is counted as sold, once.
  claim last Shop.run_machines(worked) returned _ and every good: Good {
    @books.tally(good).sold == old @books.tally(good).sold + pieces_sold(old self, worked, good, 3)
  }

  // Every part that's made gets one record, which is true.
  claim last Shop.run_machines(worked) returned _
    and worked.hour == @hour
    and gains_records(@ledger.parts, old self, worked, 3)
  claim every tool: Tool { starts_within_orders(self, tool) }
  claim every tool: Tool {
    carries_on(old @station(tool).machine, @station(tool).machine)
  }

  claim keeps_orders(old self, self)

  // A machine that's short of its twelve never starts a replacement that one with its twelve can
  // cut.
  claim every tool: Tool { leaves_replacements_to_finished(self, tool) }

  // A machine only gets truer by being given a new part.
  claim every tool: Tool { only_wears_or_renews(old @station(tool), @station(tool)) }

  @hour += 1
  @run_machines()
  @run_bench()
  @settle_commission()
  for tool in Tool.all {
    if @station(tool).machine.activity is :idle { @assign(tool) }
  }
}

pub fn Shop.bench(self) -> Bench {
  Bench {
    hands: upgrades.hand_count(@levels.hands),
    finest: upgrades.finest_error(@levels.abrasive),
    passes: @stations.map(station => station.orders.passes),
  }
}

fn Shop.run_machines(edit self) {
  claim @books.money == old @books.money + Tool.all.sum(tool => owed(old self, self, tool))
  claim gains_records(@ledger.parts, old self, self, 3)
  claim gains_pieces(old self, self, 3)
  claim every good: Good {
    @books.tally(good).sold == old @books.tally(good).sold + pieces_sold(old self, self, good, 3)
  }

  claim every tool: Tool { has_worked(old @station(tool), @station(tool)) }

  for done, tool in Tool.all {
    invariant @books.money
      == old @books.money + Tool.all[..done].sum(each => owed(old self, self, each))
    invariant gains_records(@ledger.parts, old self, self, done)
    invariant gains_pieces(old self, self, done)
    invariant every good: Good {
      @books.tally(good).sold
        == old @books.tally(good).sold + pieces_sold(old self, self, good, done)
    }

    invariant every i in 0..done { has_worked((old @stations)[i], @stations[i]) }
    invariant every i in done..3 { identical(@stations[i], (old @stations)[i]) }

    @wear(tool)
    @work(tool)
  }
}

fn Shop.run_bench(edit self) {
  claim @ledger.parts.size == old @ledger.parts.size

  @spares.work(edit @ledger, @bench())

  // A part that's in a machine isn't on the bench, so its record stays as it was.
  prove every station in @stations {
    every spare in old @spares.queue {
      spare.stage.part() != station.machine.real_parts().screw.serial
        and spare.stage.part() != station.machine.real_parts().bearing.serial
    }
  }
}

// This comes after the hour's work, so a piece that's finished at the deadline is in time.
fn Shop.settle_commission(edit self) {
  claim settles(old self, self) and @books.money == old @books.money + fee_due(old self)
  claim every good: Good { @books.tally(good) == old @books.tally(good) }

  open = @commissions.open else return
  design = open.commission.design
  if open.is_complete() {
    @commissions.deliver(@hour)
    @books.receive(design.fee)
    @report(:delivered(design))
  } else if @hour >= open.deadline {
    @lapse_commission()
  }
}

fn Shop.wear(edit self, tool: Tool) {
  claim leaves_others(old self, self, tool)
  claim @station(tool).machine.activity == old @station(tool).machine.activity
  claim @station(tool).machine.hours_done == old @station(tool).machine.hours_done
  claim keeps_orders(old self, self)
  claim has_only_worn(old @station(tool).machine, @station(tool).machine)

  if @station(tool).machine.activity is not :cutting(_) { return }

  for slot in Slot.all {
    edit worn = @stations[Int(tool)].machine
    chance = worn.strain(slot) * upgrades.wear_percent(@levels.oil) / 100
    if @rng.below(1000) < chance { worn.wear_by(slot, 1) }
    if @rng.below(hours_between_knocks) == 0 {
      worn.wear_by(slot, @rng.between(5, 25))
      @report(:knock(Place { tool, slot }))
    }
  }
}

fn Shop.work(edit self, tool: Tool) {
  claim @books.money == old @books.money + owed(old self, self, tool)
  claim @ledger.parts.size
    == old @ledger.parts.size + if part_made(old self, tool) is none { 0 } else { 1 }
  claim is_recorded(@ledger.parts, old @ledger.parts.size, old self, self, tool)
  claim keeps_commission(old self, self)
  claim every other: Tool {
    gains_piece(
      old self,
      self,
      other,
      if other == tool and is_piece_made(old self, self, tool) {
        old @ledger.parts.size
      } else {
        none
      },
    )
  }

  claim every good: Good {
    @books.tally(good).sold
      == old @books.tally(good).sold + if good_sold(old self, self, tool) == good { 1 } else { 0 }
  }

  claim has_worked(old @station(tool), @station(tool))
  claim leaves_others(old self, self, tool)

  match @stations[Int(tool)].machine.work(@hour) {
    :nothing => {}
    :inspected(found) => @review_inspection(tool, found)
    :made(:for_sale(good), setup) => @finish_piece(good, none, Maker { tool, setup, hour: @hour })
    :made(:commissioned(commission), setup) =>
      @finish_piece(goods.clock_part(tool), commission, Maker { tool, setup, hour: @hour })
    :made(:replacement(place, _), setup) => {
      serial = @ledger.record(:machine_part(place.slot), :cut(Maker { tool, setup, hour: @hour }))
      @spares.move_to(place, :finishing(serial, 0))
    }
  }
}

fn Shop.review_inspection(edit self, tool: Tool, found: Setup) {
  edit station = @stations[Int(tool)]
  station.is_inspection_requested = false
  station.readings.push(found.error())
  if station.readings.size > readings_kept { station.readings.remove(0) }

  for slot in Slot.all {
    if found.part(slot).wear() >= station.orders.wear_limit { @spares.order(Place { tool, slot }) }
  }
}

// `commission` is the one that the piece's job was started for, which may have lapsed since.
fn Shop.finish_piece(edit self, good: Good, commission: Commission?, maker: Maker) {
  proved require commission is none or good == part_from(maker.tool)

  (tool, error) = (maker.tool, maker.setup.error())
  (kind, tolerance, scrap): (Kind, Microns, Event) = match commission?.design {
    some(design) =>
      (:commissioned_part(good, design), design.tolerance, :scrapped_for(design, tool, error))
    none => (:clock_part(good), good.tolerance, :scrapped(tool, good, error))
  }

  serial: Serial? = if good.is_clock_part() { @ledger.record(kind, :cut(maker)) } else { none }
  clocks_before = @clocks()
  if not @books.sell_or_scrap(good, error, tolerance) { return @report(scrap) }
  if @books.tally(good).sold == 1 { @report(:first_sale(good)) }

  is_wanted = commission is not none and @commissions.wanted_from(tool) == commission
  if is_wanted and serial is some(piece) { @commissions.set_aside(tool, piece) }
  @report_new_clock(clocks_before)
}

fn Shop.report_new_clock(edit self, clocks_before: Size) {
  if @clocks() > clocks_before { @report(:clock(@clocks())) }
}

// Finds an idle machine something to do. Upkeep comes first, then the commission, and then goods.
fn Shop.assign(edit self, tool: Tool) {
  require @station(tool).machine.activity is :idle

  claim starts_within_orders(self, tool)
  claim if replacement_started(self, tool) is some(place) { is_first_choice(old self, tool, place) }
  claim every each: Tool {
    if leaves_replacements_to_finished(old self, each) {
      leaves_replacements_to_finished(self, each)
    }
  }

  claim only_wears_or_renews(old @station(tool), @station(tool))
  claim @station(tool).machine.hours_done == old @station(tool).machine.hours_done
  claim leaves_others(old self, self, tool) and keeps_orders(old self, self)

  part_to_cut = @spares.wanted().first_where(place => @maker_for(place) == tool)
  edit station = @stations[Int(tool)]
  if @spares.take_ready(tool) is some((slot, serial)) {
    station.machine.fit(slot, Installed(serial, @ledger.parts[serial].error))
    @report(:fitted(Place { tool, slot }, serial))
  } else if station.is_inspection_due(@hour) {
    station.machine.inspect()
  } else if part_to_cut is some(place) {
    @stations[Int(tool)].machine.start(@replacement_job(place))
    @spares.move_to(place, :cutting)
  } else if @commissions.wanted_from(tool) is some(commission)
      and station.machine.may_take(:commissioned(commission)) {
    station.machine.start(:commissioned(commission))
  } else if station.machine.best_paid_good(good => station.orders.wants(good)) is some(good) {
    station.machine.start(:for_sale(good))
  }
}

fn Shop.replacement_job(self, place: Place) -> Job {
  :replacement(place, @station(place.tool).orders.tolerance)
}

// Of the machines that may cut a part for this place, the one with the best reading. One that's
// short of its twelve for the commission comes after any that isn't.
pub fn Shop.maker_for(self, place: Place) -> Tool? {
  claim if result is some(maker) {
    is_first_choice(self, maker, place)
  } else {
    every tool: Tool { not can_cut(self, tool, place) }
  }

  Tool.all.filter(tool => @station(tool).machine.may_take(@replacement_job(place))).min_by(tool => {
    is_short = @commissions.wanted_from(tool) is not none
    reading = @station(tool).machine.reading() else panic("it may take a job")
    (is_short, reading)
  })
}

fn Station.is_inspection_due(self, hour: Size) -> Bool {
  last = @machine.inspection else return true
  @is_inspection_requested or hour - last.hour >= @orders.inspection_interval
}

fn Shop.report(edit self, event: Event) {
  @news.push(News { hour: @hour, event })
  if @news.size > events_kept { @news.remove(0) }
}
