// One machine. Its true state is private, so the rest of the shop has to go by its last inspection.
import bytes { Bytes }
import ./commissions { Commission }
import ./goods { Good }
import ./parts { Installed, Microns, Setup, Slot, Tool }

const inspection_hours = 3
const fitting_hours = 2
const replacement_hours = 4

// The place in the shop that a part is for.
pub data Place { tool: Tool, slot: Slot }

pub type Job =
  | for_sale(Good)
  | replacement(place: Place, tolerance: Microns)
  | commissioned(Commission)  // the clock part that suits the machine

pub fn Job.tolerance(self) -> Microns {
  match self {
    :for_sale(good) => good.tolerance
    :replacement(_, tolerance) => tolerance
    :commissioned(commission) => commission.design.tolerance
  }
}

pub type Activity = idle | inspecting | fitting(Slot) | cutting(Job)

pub fn Activity.hours(self) -> Size {
  match self {
    :idle => 0
    :inspecting => inspection_hours
    :fitting(_) => fitting_hours
    :cutting(:for_sale(good)) => good.hours
    :cutting(:replacement(_, _)) => replacement_hours
    :cutting(:commissioned(_)) => goods.clock_part_hours
  }
}

pub data Inspection { hour: Size, found: Setup }

// What a machine has to show for an hour.
pub type Outcome = nothing | inspected(Setup) | made(Job, Setup)

pub type Machine {
  pub readonly tool: Tool,
  setup: Setup,
  // This is none from when a part is fitted until the next inspection.
  pub readonly inspection: Inspection? = none,
  pub readonly activity: Activity = :idle,
  pub readonly hours_done: Size = 0,
}
  // It only has a job that its last inspection says it can do.
  claim if @activity is :cutting(:for_sale(good)) {
    @inspection is some(last) and last.found.error() <= good.tolerance
  }
  claim if @activity is :cutting(:replacement(_, tolerance)) {
    @inspection is some(last) and last.found.error() <= tolerance
  }
  claim if @activity is :cutting(:commissioned(commission)) {
    @inspection is some(last) and last.found.error() <= commission.design.tolerance
  }
  // An inspection tells the truth.
  claim every method {
    if @inspection != old @inspection and @inspection is some(last) { last.found == @setup }
  }
  // That inspection was of the parts that it has now.
  claim if @inspection is some(last) { is_worn_from(last.found, @setup) }
  // It never makes its own parts.
  claim if @activity is :cutting(:replacement(place, _)) { place.tool != @tool }
  // Only a new part can make it truer.
  claim every method except [fit] { is_worn_from(old @setup, @setup) }
  // Nothing else but wear changes its parts at all.
  claim every method except [fit, wear_by] { @setup == old @setup }

pub spec fn is_worn_from(before: Setup, after: Setup) -> Bool {
  after.screw.serial == before.screw.serial
    and after.bearing.serial == before.bearing.serial
    and after.screw.error_when_new == before.screw.error_when_new
    and after.bearing.error_when_new == before.bearing.error_when_new
    and after.screw.error >= before.screw.error
    and after.bearing.error >= before.bearing.error
}

pub Machine is Bytes

pub fn Machine.new(tool: Tool, setup: Setup) -> Machine { Machine { tool, setup } }

// Only a claim can see these without an inspection.
pub spec fn Machine.real_parts(self) -> Setup { @setup }

// The job that's over after one more hour, if there is one.
pub spec fn Machine.ending_job(self) -> Job? {
  if @activity is :cutting(job) and @hours_done + 1 >= @activity.hours() { job } else { none }
}

// The error that the last inspection found.
pub fn Machine.reading(self) -> Microns? { (try @inspection).found.error() }

pub fn Machine.may_take(self, job: Job) -> Bool {
  is_suited = match job {
    :for_sale(good) => goods.suits(good, @tool)
    :replacement(place, _) => place.tool != @tool
    :commissioned(_) => true
  }

  is_suited and @reading() is some(error) and error <= job.tolerance()
}

// The best-paid good that it may take, of those that `is_wanted` allows.
pub fn Machine.best_paid_good(self, is_wanted: fn(Good) -> Bool) -> Good? {
  Good.all.filter(good => is_wanted(good) and @may_take(:for_sale(good))).max_by(good => good.price)
}

// No machine is ever too far gone to cut a part for another, so there's a way back from any drift.
pub proof fn can_always_cut_a_part(maker: Machine, place: Place) {
  claim if maker.inspection is not none and place.tool != maker.tool {
    maker.may_take(:replacement(place, parts.max_error))
  }
}

pub fn Machine.start(edit self, job: Job) {
  require @activity is :idle
  proved require @may_take(job)

  @activity = :cutting(job)
}

pub fn Machine.inspect(edit self) {
  require @activity is :idle

  @activity = :inspecting
}

pub fn Machine.fit(edit self, slot: Slot, part: Installed) {
  require @activity is :idle

  // The other part stays as worn as it was.
  claim @setup == match slot {
    :screw => Setup { screw: part, bearing: old @setup.bearing }
    :bearing => Setup { screw: old @setup.screw, bearing: part }
  }

  claim @inspection is none

  @inspection = none
  @activity = :fitting(slot)
  @setup.part(slot) = part
}

pub fn Machine.wear_by(edit self, slot: Slot, amount: Microns) { @setup.wear_by(slot, amount) }

// The chance, in thousandths, that an hour's cutting wears a part by a micron. A loose machine
// shakes itself looser.
pub fn Machine.strain(self, slot: Slot) -> Size { base_strain(@tool, slot) + @setup.error() / 3 }

table base_strain(tool: Tool, slot: Slot) -> Size {
  :lathe   | :screw   => 110
  :grinder | :bearing => 130
  :drill   | _        => 85
  _        | _        => 65
}

// Works through the hour that ends at `hour`.
pub fn Machine.work(edit self, hour: Size) -> Outcome {
  // What it makes has the errors of its real parts, whatever the inspection said.
  claim if result is :made(job, setup) { setup == old @setup and old @activity == :cutting(job) }
  claim (result is :made(_, _)) == (old @ending_job() is not none)

  claim @inspection == old @inspection or @inspection == Inspection { hour, found: @setup }

  if @hours_done + 1 < @activity.hours() {
    @hours_done += 1
    return :nothing
  }

  finished = @activity
  @activity = :idle
  @hours_done = 0
  match finished {
    :idle | :fitting(_) => :nothing
    :cutting(job) => :made(job, @setup)
    :inspecting => {
      @inspection = Inspection { hour, found: @setup }
      :inspected(@setup)
    }
  }
}
