fn Machine.finish(edit self) -> Outcome {
  for hour in 1..@activity.hours() { expect @work(hour) == :nothing }
  @work(@activity.hours())
}

fn inspected_lathe(error: Microns) -> Machine {
  var lathe = Machine(:lathe, Setup { screw: Installed(0, error - 1), bearing: Installed(1, 1) })
  expect not lathe.may_take(:for_sale(:hinge))
  lathe.inspect()
  expect lathe.finish() is :inspected(_)
  lathe
}

test "a reading that equals the tolerance is good enough, and one more isn't" {
  expect inspected_lathe(260).may_take(:for_sale(:axle))
  expect not inspected_lathe(261).may_take(:for_sale(:axle))
}

test "a machine makes parts for the others, and only the goods that suit it" {
  lathe = inspected_lathe(10)
  expect lathe.may_take(:replacement(Place { tool: :drill, slot: :screw }, 10))
  expect not lathe.may_take(:replacement(Place { tool: :drill, slot: :screw }, 9))
  expect not lathe.may_take(:replacement(Place { tool: :lathe, slot: :screw }, 10))
  expect lathe.may_take(:for_sale(:arbor)) and not lathe.may_take(:for_sale(:wheel))
}

test "wear gets into the work before an inspection finds it" {
  var lathe = inspected_lathe(260)
  lathe.wear_by(:bearing, 5)
  expect lathe.reading() == 260
  lathe.start(:for_sale(:axle))
  expect lathe.finish() is :made(:for_sale(:axle), setup) and setup.error() == 265

  lathe.inspect()
  _ = lathe.finish()
  expect lathe.reading() == 265 and not lathe.may_take(:for_sale(:axle))
}

test "a new part voids the last inspection" {
  var lathe = inspected_lathe(100)
  lathe.fit(:screw, Installed(2, 5))
  _ = lathe.finish()
  expect lathe.reading() is none and not lathe.may_take(:for_sale(:hinge))
}

test "a new part leaves the other one as worn as it was" {
  (slot, other) = each((Slot.screw, Slot.bearing), (Slot.bearing, Slot.screw))
  var lathe = Machine(:lathe, Setup { screw: Installed(0, 50), bearing: Installed(1, 50) })
  for worn in Slot.all { lathe.wear_by(worn, 30) }
  lathe.fit(slot, Installed(2, 5))
  _ = lathe.finish()
  lathe.inspect()
  expect lathe.finish() is :inspected(found)
    and found.part(slot) == Installed(2, 5)
    and found.part(other).wear() == 30
  expect lathe.reading() == 85
}
