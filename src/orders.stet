// The standing orders for one machine.
import ./goods { Good }
import ./parts { Microns }

// As they stand, these let a shop drift slowly out of true.
pub data Orders {
  inspection_interval: Size = 48,  // in hours
  // A part is replaced when an inspection finds this much wear.
  wear_limit: Size = 20,
  // The error that's allowed when this machine's replacements are cut, before any hand finishing.
  tolerance: Microns = 500,
  passes: Size = 3,
  stopped_goods: Set<Good> = Set(),
}

// An order that's a number. Each has a few settings, so that a key can step through them.
pub type Dial = inspection_interval | wear_limit | tolerance | passes

fn Dial.settings(self) -> List<Size> {
  match self {
    :inspection_interval => [6, 12, 24, 36, 48, 72, 120, 240]
    :wear_limit => [1, 2, 3, 5, 8, 12, 20, 30, 50, 100]
    :tolerance => [15, 20, 30, 50, 75, 100, 150, 200, 300, 400, 500, 750, 1000, parts.max_error]
    :passes => [0, 1, 2, 3, 4, 5, 6, 7, 8, 10, 12]
  }
}

pub fn Orders.setting(self, dial: Dial) -> Size {
  match dial {
    :inspection_interval => @inspection_interval
    :wear_limit => @wear_limit
    :tolerance => @tolerance
    :passes => @passes
  }
}

pub type Direction = up | down

// Moves a dial to its next setting, if it has one in that direction.
pub fn Orders.turn(edit self, dial: Dial, direction: Direction) {
  current = @setting(dial)
  settings = dial.settings()
  next = match direction {
    :up => settings.first_where(setting => setting > current)
    :down => settings.last_where(setting => setting < current)
  }

  if next is some(setting) { @set(dial, setting) }
}

pub fn Orders.set(edit self, dial: Dial, setting: Size) {
  match dial {
    :inspection_interval => @inspection_interval = setting
    :wear_limit => @wear_limit = setting
    :tolerance => @tolerance = setting
    :passes => @passes = setting
  }
}

pub fn Orders.wants(self, good: Good) -> Bool { not @stopped_goods.has(good) }

pub fn Orders.toggle(edit self, good: Good) {
  if @wants(good) { @stopped_goods.add(good) } else { @stopped_goods.swap_remove(good) }
}

test "a dial steps through its settings, and stops at each end" {
  dial = each(Dial.all)
  var orders = Orders {}
  expect dial.settings().has(orders.setting(dial))
  for _ in dial.settings() { orders.turn(dial, :down) }
  for setting in dial.settings() {
    expect orders.setting(dial) == setting
    orders.turn(dial, :up)
  }

  expect orders.setting(dial) == dial.settings().last()
}
