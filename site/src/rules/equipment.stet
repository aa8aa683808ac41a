// What the colony can buy, what it costs, and how it ages.
import json { Json }
import ./calendar { Quarter, whole_years }
import ./sites { Site, distance }
import ./sky { Height, light }

// `most` is how many a site has room for.
pub table Kind | title: Str    | price: Size | most: Size {
  solar_field  | "solar field" | 1200        | 10
  ice_mine     | "ice mine"    | 1800        | 8
  habitat      | "habitat"     | 2400        | 5
}

pub const field_kilowatts = 150
pub const habitat_beds = 40
pub const mine_crew = 20
pub const kilowatts_a_miner = 3
pub const kilowatts_a_resident = 2

// This is for a quarter's work in a new mine, with full power and the richest ice.
pub const credits_a_miner = 8

const cable_credits_a_km = 2
const worst_condition = 30

pub data Building { kind: Kind, site: Site, new_since: Quarter }
pub data Cable { from: Site, to: Site, new_since: Quarter }

pub Building is Json
pub Cable is Json

pub type Condition = Int where worst_condition <= it <= 100

// All equipment loses a point of condition each year.
pub fn condition(new_since: Quarter, now: Quarter) -> Condition {
  (100 - whole_years(now - new_since)).clamp(worst_condition, 100)
}

// The page points out equipment that's this worn, though any wear can be refitted.
pub fn is_badly_worn(state: Condition) -> Bool { state <= 75 }

pub proof fn nothing_improves_with_age(new_since: Quarter, now: Quarter, later: Quarter) {
  claim if now <= later { condition(new_since, later) <= condition(new_since, now) }
}

// A refit costs the share of the price that has worn away.
pub fn refit_cost(price: Size, state: Condition) -> Size {
  claim result <= price

  price * (100 - state) / 100
}

// What one solar field makes, in kilowatts.
pub fn field_output(sun: Height, state: Condition) -> Size {
  claim if sun <= 0 { result == 0 }
  claim if sun >= 15 { result > 0 }
  claim result <= field_kilowatts

  field_kilowatts * light(sun) * state / 10_000
}

// What a settlement's homes draw, in kilowatts. Worn habitats leak heat.
pub fn home_draw(residents: Size, state: Condition) -> Size {
  claim result >= residents * kilowatts_a_resident

  residents * kilowatts_a_resident * (200 - state) / 100
}

pub fn cable_price(from: Site, to: Site) -> Size { distance(from, to) * cable_credits_a_km }

pub fn Cable.touches(self, site: Site) -> Bool { @from == site or @to == site }

pub fn Cable.joins(self, a: Site, b: Site) -> Bool {
  (@from == a and @to == b) or (@from == b and @to == a)
}

// A worn cable loses as much as a longer one that's new.
pub fn Cable.effective_km(self, now: Quarter) -> Size {
  claim result >= distance(@from, @to)
  claim if @from != @to { result > 300 }

  distance(@from, @to) * (200 - condition(@new_since, now)) / 100
}
