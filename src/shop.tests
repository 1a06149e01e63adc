fn Shop.run_for(edit self, hours: Size) {
  for _ in 0..hours { @run_hour() }
}

test "a new shop inspects its machines, and then makes hinges" {
  var shop = Shop(1)
  shop.run_hour()
  expect shop.stations.all(station => station.machine.activity is :inspecting)
  shop.run_for(7)
  expect shop.books.tally(:hinge).sold == 3 and shop.books.money == 6
}

test "a machine with no orders rests, and doesn't wear" {
  var shop = Shop(1)
  shop.toggle_good(:grinder, :hinge)
  shop.run_for(110)
  expect shop.station(:grinder).readings == [300, 300, 300]
  expect shop.station(:drill).readings is [340, second, third] and 340 < second < third
}

test "an inspection that's asked for comes once, after the job in hand" {
  var shop = Shop(1)
  shop.run_for(5)
  shop.request_inspection(:drill)
  shop.run_for(6)
  expect shop.station(:drill).machine.inspection?.hour == 11
  shop.run_for(30)
  expect shop.station(:drill).readings.size == 2 and shop.station(:lathe).readings.size == 1
}
