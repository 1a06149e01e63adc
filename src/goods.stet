// What the shop can sell, from the roughest to the finest.
import ./parts { Microns, Tool }

pub table Good | title: Str     | tolerance: Microns | hours: Size | price: Size {
  hinge        | "rough hinge"  | 500                | 4           | 2
  axle         | "cart axle"    | 260                | 5           | 5
  lock         | "door lock"    | 180                | 6           | 10
  shears       | "shear blade"  | 120                | 6           | 16
  valve        | "pump valve"   | 75                 | 8           | 34
  gauge        | "steam gauge"  | 45                 | 10          | 70
  arbor        | "clock arbor"  | 24                 | 14          | 180
  wheel        | "clock wheel"  | 24                 | 14          | 180
  pinion       | "clock pinion" | 24                 | 14          | 180
}

// Each clock part has a machine of its own, so a clock takes the whole shop.
pub table suits(good: Good, tool: Tool) -> Bool {
  :hinge or :gauge | _                  => true
  :axle or :valve  | :lathe or :grinder => true
  :lock            | :lathe or :drill   => true
  :shears          | :drill or :grinder => true
  :arbor           | :lathe             => true
  :wheel           | :drill             => true
  :pinion          | :grinder           => true
  _                | _                  => false
}

pub fn Good.is_clock_part(self) -> Bool { self is :arbor | :wheel | :pinion }

// All three clock parts have the same terms, so the arbor's row can speak for any of them.
pub const clock_part_tolerance = Good.arbor.tolerance
pub const clock_part_hours = Good.arbor.hours

// A clock takes this many of each clock part.
pub const pieces_per_clock = 12

pub table clock_part(tool: Tool) -> Good {
  :lathe   => :arbor
  :drill   => :wheel
  :grinder => :pinion
}

test "every good has a machine, and finer work pays more by the hour" {
  good = each(Good.all)
  expect Tool.all.any(tool => suits(good, tool))
  for finer in Good.all.filter(other => other.tolerance < good.tolerance) {
    expect finer.price * good.hours > good.price * finer.hours
  }
}

test "every clock part has the same tolerance and hours" {
  good = clock_part(each(Tool.all))
  expect good.tolerance == clock_part_tolerance and good.hours == clock_part_hours
}
