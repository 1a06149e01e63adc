import ./parts { Installed }

// Part 2 is cut by parts 0 and 1, when the screw has worn from 100 to 110.
fn family() -> Ledger {
  var ledger = Ledger.new()
  screw = Installed(ledger.record(:machine_part(:screw), :came_with_shop(100)), 100)
  bearing = Installed(ledger.record(:machine_part(:bearing), :came_with_shop(90)), 90)
  setup = Setup { screw: Installed { ..screw, error: 110 }, bearing }
  _ = ledger.record(:machine_part(:screw), :cut(Maker { tool: :drill, setup, hour: 9 }))
  ledger
}

test "a part inherits its parents' errors and their wear" {
  child = family().parts[2]
  expect child.error == 200 and child.generation == 1
}

test "four passes make it better than both parents, and its origin stays" {
  var ledger = family()
  for expected in [160, 128, 102, 81] {
    ledger.finish_by_hand(2, 1)
    expect ledger.parts[2].error == expected
  }

  expect ledger.parts[2] == Part { ..family().parts[2], error: 81, passes: 4 }
}

test "finishing stops at the abrasive's limit, and a coarse one does no harm" {
  var ledger = family()
  ledger.finish_by_hand(2, 190)
  ledger.finish_by_hand(2, each(190, 500))
  expect ledger.parts[2].error == 190 and ledger.parts[2].passes == 1
}

test "a part is one generation after its younger parent" {
  var ledger = family()
  setup = Setup { screw: Installed(2, 200), bearing: Installed(1, 90) }
  serial = ledger.record(:clock_part(:arbor), :cut(Maker { tool: :lathe, setup, hour: 20 }))
  expect ledger.parts[serial].generation == 2
}
