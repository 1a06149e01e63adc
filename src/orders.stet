// The standing orders for one machine.
import ./goods { Good }

pub data Orders {
  inspection_interval: Size = 48,  // in hours
  stopped_goods: Set<Good> = Set(),
}

pub fn Orders.wants(self, good: Good) -> Bool { not @stopped_goods.has(good) }

pub fn Orders.toggle(edit self, good: Good) {
  if @wants(good) { @stopped_goods.add(good) } else { @stopped_goods.swap_remove(good) }
}
