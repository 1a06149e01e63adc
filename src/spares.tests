// Puts screws of 100 microns for the lathe and then the drill on the bench, for this many hours.
fn worked(hours: Size, bench: Bench) -> (Spares, List<Microns>) {
  var spares = Spares(), records = Ledger()
  for tool in [Tool.lathe, Tool.drill] {
    serial = records.record(:machine_part(:screw), :came_with_shop(100))
    spares.move_to(Place { tool, slot: :screw }, :finishing(serial, 0))
  }

  for _ in 0..hours { spares.work(edit records, bench) }
  (spares, records.parts.map(part => part.error))
}

test "each pair of hands finishes one part at a time" {
  bench = Bench { hands: 1, finest: 1, passes: [2, 2, 2] }
  expect worked(1, bench).1 == [100, 100]
  expect worked(5, bench).1 == [80, 100]
  expect worked(6, bench).1 == [64, 100]
  expect worked(8, bench).1 == [64, 80]
  expect worked(6, Bench { ..bench, hands: 2 }).1 == [64, 64]
}

test "a part that needs no finishing doesn't wait for the bench" {
  var spares = worked(1, Bench { hands: 1, finest: 1, passes: [2, 0, 0] }).0
  expect spares.take_ready(:lathe) is none
  expect spares.take_ready(:drill) == (:screw, 1)
  expect spares.take_ready(:drill) is none
}

test "a part is ready once the abrasive can do no more" {
  (spares, errors) = worked(9, Bench { hands: 1, finest: 90, passes: [9, 9, 9] })
  expect errors == [90, 90] and spares.queue.all(spare => spare.stage is :ready(_))
}

test "a part that's on its way isn't ordered again" {
  var spares = worked(1, Bench { hands: 1, finest: 1, passes: [2, 2, 2] }).0
  for slot in Slot.all { spares.order(Place { tool: :lathe, slot }) }
  expect spares.wanted() == [Place { tool: :lathe, slot: :bearing }]
}
