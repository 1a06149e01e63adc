// What money buys. None of it is a part: accuracy still has to be made in the shop.
import ./parts { Microns }

pub type Upgrade = hands | abrasive | oil

pub type Level = Int where 0 <= it <= 3

pub data Offer { title: Str, price: Size }

pub table offer(upgrade: Upgrade, level: Level) -> Offer {
  :hands    | 0 => Offer { title: "just you", price: 0 }
  :hands    | 1 => Offer { title: "an apprentice", price: 250 }
  :hands    | 2 => Offer { title: "a journeyman", price: 1500 }
  :hands    | 3 => Offer { title: "a master fitter", price: 5000 }
  :abrasive | 0 => Offer { title: "an old file", price: 0 }
  :abrasive | 1 => Offer { title: "a scraper", price: 500 }
  :abrasive | 2 => Offer { title: "emery laps", price: 2000 }
  :abrasive | 3 => Offer { title: "diamond paste", price: 6000 }
  :oil      | 0 => Offer { title: "tallow", price: 0 }
  :oil      | 1 => Offer { title: "rapeseed oil", price: 100 }
  :oil      | 2 => Offer { title: "mineral oil", price: 1000 }
  :oil      | 3 => Offer { title: "clock oil", price: 4000 }
}

pub data Levels { hands: Level = 0, abrasive: Level = 0, oil: Level = 0 }

pub fn Levels.level(self, upgrade: Upgrade) -> edit Level {
  match upgrade {
    :hands => @hands
    :abrasive => @abrasive
    :oil => @oil
  }
}

pub fn Levels.next_offer(self, upgrade: Upgrade) -> Offer? {
  offer(upgrade, try Level.of(@level(upgrade) + 1))
}

// How many parts the bench can finish at once.
pub fn hand_count(level: Level) -> Size { level + 1 }

// The least error that hand finishing can reach.
pub fn finest_error(level: Level) -> Microns { [60, 28, 14, 4][level] }

// How much of the usual wear gets past the oil.
pub fn wear_percent(level: Level) -> Size { [100, 80, 60, 40][level] }

// Money is never spent for nothing, or on something worse.
pub proof fn each_level_is_better(lower: Level, higher: Level) {
  claim if lower < higher {
    hand_count(higher) > hand_count(lower)
      and finest_error(higher) < finest_error(lower)
      and wear_percent(higher) < wear_percent(lower)
  }
}

test "each level costs and does what the player is told" {
  levels: List<Level> = [0, 1, 2, 3]
  expect levels.map(level => hand_count(level)) == [1, 2, 3, 4]
  expect levels.map(level => finest_error(level)) == [60, 28, 14, 4]
  expect levels.map(level => wear_percent(level)) == [100, 80, 60, 40]
  expect levels.map(level => offer(:hands, level).price) == [0, 250, 1500, 5000]
  expect levels.map(level => offer(:abrasive, level).price) == [0, 500, 2000, 6000]
  expect levels.map(level => offer(:oil, level).price) == [0, 100, 1000, 4000]
}
