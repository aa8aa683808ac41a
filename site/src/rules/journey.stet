// A journey between two sites, and where on the moon it has got to.
import ./calendar { Quarter, in_years }
import ./sites { Site }
import ./vector { Vector }

// When a convoy was last diverted, and where it was then, in whole degrees. The number keeps it
// apart from any other convoy that ends up on the same course.
pub data Turn { number: Size, when: Quarter, latitude: Int, longitude: Int }

pub data Journey { from: Site, to: Site, left: Quarter, arrives: Quarter, turn: Turn? = none }
  where from != to and left < arrives

// Where and when the travelers began to head for `to`.
pub fn Journey.last_leg(self) -> (Vector, Quarter) {
  turn = @turn else return (@from.zenith(), @left)
  (Vector.at(F64(turn.latitude), F64(turn.longitude)), turn.when)
}

pub fn Journey.position(self, year: F64) -> Vector {
  (start, since) = @last_leg()
  part = (year - in_years(since)) / in_years(@arrives - since)
  start.along(@to.zenith(), part.clamp(0.0, 1.0))
}

// Those who set out on the same journey travel together.
pub data Convoy { journey: Journey, people: Size }
