// The shop, and the state of the screen that shows it.
import ./orders { Dial }
import ./parts { Tool }
import ./shop { Shop }

pub table Speed | factor: Size {
  normal        | 1
  fast          | 4
  fastest       | 16
}

// How long an hour in the shop takes on the screen.
pub fn Speed.beat(self) -> Duration { 400ms / @factor }

pub fn Speed.next(self) -> Speed { Speed.all[(Int(self) + 1) % Speed.all.size] }

pub data App {
  shop: Shop,
  speed: Speed = :normal,
  is_paused: Bool = false,
  // The cursor is on this machine and this order.
  tool: Tool = :lathe,
  dial: Dial = :passes,
}
