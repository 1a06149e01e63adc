// The shop's money, and what it has sold and scrapped.
import bytes { Bytes }
import ./goods { Good }
import ./parts { Microns }

// A clock takes this many of each clock part.
pub const pieces_per_clock = 12

pub data Tally { sold: Size = 0, scrapped: Size = 0 }

pub type Books { pub readonly money: Size = 0, tallies: Map<Good, Tally> = Map() }

pub Books is Bytes

pub fn Books.new() -> Books { Books {} }

pub fn Books.tally(self, good: Good) -> Tally { @tallies.get(good) else Tally {} }

// Offers a finished piece to its buyer, and returns whether it sold.
pub fn Books.deliver(edit self, good: Good, error: Microns) -> Bool {
  claim result == (error <= good.tolerance)
  claim @money == old @money + if result { good.price } else { 0 }

  edit tally = @tallies.get_or_insert(good, Tally {})
  if error > good.tolerance {
    tally.scrapped += 1
    return false
  }

  tally.sold += 1
  @money += good.price
  true
}

pub fn Books.pay(edit self, price: Size) {
  proved require price <= @money

  @money -= price
}

pub fn Books.clocks(self) -> Size {
  min(@tally(:arbor).sold, min(@tally(:wheel).sold, @tally(:pinion).sold)) / pieces_per_clock
}

test "a piece at the tolerance sells, and one past it is scrap" {
  var books = Books()
  expect books.deliver(:axle, 260) and not books.deliver(:axle, 261)
  expect books.money == 5 and books.tally(:axle) == Tally { sold: 1, scrapped: 1 }
}

test "a clock takes twelve good pieces of each kind" {
  var books = Books()
  for _ in 0..12 {
    expect books.deliver(:arbor, 24) and books.deliver(:wheel, 24)
  }

  for error in 14..=25 { _ = books.deliver(:pinion, error) }
  expect books.clocks() == 0
  expect books.deliver(:pinion, 24) and books.clocks() == 1
}
