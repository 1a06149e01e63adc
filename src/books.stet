// The shop's money, and what it has sold and scrapped.
import bytes { Bytes }
import ./goods { Good }
import ./parts { Microns }

pub data Tally { sold: Size = 0, scrapped: Size = 0 }

pub type Books { pub readonly money: Size = 0, tallies: Map<Good, Tally> = Map() }

pub Books is Bytes

pub fn Books.new() -> Books { Books {} }

pub fn Books.tally(self, good: Good) -> Tally { @tallies.get(good) else Tally {} }

// Offers a finished piece to its buyer, and returns whether it sold.
pub fn Books.sell_or_scrap(edit self, good: Good, error: Microns, tolerance: Microns) -> Bool {
  claim result == (error <= tolerance)
  claim @money == old @money + if result { good.price } else { 0 }

  edit tally = @tallies.get_or_insert(good, Tally {})
  if error > tolerance {
    tally.scrapped += 1
    return false
  }

  tally.sold += 1
  @money += good.price
  true
}

pub fn Books.receive(edit self, fee: Size) { @money += fee }

pub fn Books.pay(edit self, price: Size) {
  proved require price <= @money

  @money -= price
}

test "a piece at the tolerance sells, and one past it is scrap" {
  var books = Books()
  expect books.sell_or_scrap(:axle, 260, 260) and not books.sell_or_scrap(:axle, 261, 260)
  expect books.money == 5 and books.tally(:axle) == Tally { sold: 1, scrapped: 1 }
}
