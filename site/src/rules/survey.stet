// Works out what each site makes, needs and earns, from its people and its equipment.
import ./calendar { Quarter, in_years, quarters_a_year }
import ./equipment {
  Condition, Kind, condition, credits_a_miner, field_output, home_draw, kilowatts_a_miner,
  mine_crew,
}
import ./power { BySite, Flow, Wiring }
import ./roll { Roll, Warmths }
import ./sites { Site, site_count }
import ./sky { Percent, sun_height, suns_of_day, watches }
import ./vector { Vector }
import ./works { Works }

pub data Headcount { residents: Size = 0, adults: Size = 0, on_the_way: Size = 0 }

pub type Census = List<Headcount> where it.size == site_count

pub fn take_census(roll: Roll, now: Quarter) -> Census {
  // Each person is counted once: where they live, or as being on the way to one place.
  claim result.sum(heads => heads.residents + heads.on_the_way) == roll.people.size
  claim every site: Site { result[Int(site)].residents == roll.residents(site) }

  var census = List.filled(site_count, Headcount {})
  for person in roll.people {
    edit heads = census[Int(person.bed())]
    if person.place is :moving(_) {
      heads.on_the_way += 1
    } else {
      heads.residents += 1
      if person.is_adult(now) { heads.adults += 1 }
    }
  }

  census
}

// The buildings of one kind at one site, with their average condition.
pub data Stock { count: Size, state: Condition }

fn stock(works: Works, kind: Kind, site: Site, now: Quarter) -> Stock {
  found = works.buildings.filter(building => building.site == site and building.kind == kind)
  if found.is_empty() { return Stock { count: 0, state: 100 } }
  Stock {
    count: found.size,
    state: found.sum(building => condition(building.new_since, now)) / found.size,
  }
}

pub data Settlement { heads: Headcount, fields: Stock, mines: Stock, habitats: Stock }

pub fn Settlement.stock(self, kind: Kind) -> Stock {
  match kind {
    :solar_field => @fields
    :ice_mine => @mines
    :habitat => @habitats
  }
}

pub fn Settlement.is_built(self) -> Bool { @fields.count + @mines.count + @habitats.count > 0 }

// Only adults work, and only in the mines where they live.
pub fn Settlement.miners(self) -> Size { min(@heads.adults, @mines.count * mine_crew) }

pub fn Settlement.idle_adults(self) -> Size { @heads.adults - @miners() }

pub type Survey {
  pub readonly now: Quarter,
  settlements: List<Settlement>,
  pub readonly wiring: Wiring,
}
  claim @settlements.size == site_count

pub fn Survey.new(works: Works, census: Census, now: Quarter) -> Survey {
  claim every site: Site { result.at(site).heads == census[Int(site)] }
  claim every cable in works.cables { result.wiring.connects(cable.from, cable.to) }

  settlements = Site.all.map(site => Settlement {
    heads: census[Int(site)],
    fields: stock(works, :solar_field, site, now),
    mines: stock(works, :ice_mine, site, now),
    habitats: stock(works, :habitat, site, now),
  })

  Survey { now, settlements, wiring: Wiring(works.cables, now) }
}

pub fn Survey.at(self, site: Site) -> Settlement { @settlements[Int(site)] }

pub fn Survey.supply(self, sun: Vector) -> BySite {
  claim every site: Site {
    if sun_height(sun, site.zenith()) <= 0 { result[Int(site)] == 0 }
  }

  Site.all.map(
    site => @at(site).fields.count
      * field_output(sun_height(sun, site.zenith()), @at(site).fields.state)
  )
}

fn Survey.homes(self) -> BySite {
  @settlements.map(it => home_draw(it.heads.residents, it.habitats.state))
}

fn Survey.mines(self) -> BySite { @settlements.map(it => it.miners() * kilowatts_a_miner) }

pub fn Survey.flow(self, sun: Vector) -> Flow {
  @wiring.share_out(@supply(sun), @homes(), @mines())
}

// A site's averages over a day. `warmth` and `mining` are the shares of the power they need that
// its homes and its mines get, and `income` is for a quarter of such days.
pub data Reading { made: Size, warmth: Percent, mining: Percent, income: Size }

pub fn Reading.yearly_income(self) -> Size { @income * quarters_a_year }

// Where the colony's power goes, in average kilowatts.
pub data Budget { homes: Size, mines: Size, lost: Size, unused: Size }

pub data Day { readings: List<Reading>, budget: Budget }

pub fn Day.at(self, site: Site) -> Reading { @readings[Int(site)] }

pub fn Day.income(self) -> Size { @readings.sum(reading => reading.income) }

pub fn Day.yearly_income(self) -> Size { @income() * quarters_a_year }

pub fn Day.warmths(self) -> Warmths { @readings.map(reading => reading.warmth) }

pub fn Day.coldest(self) -> Site {
  Site.all.min_by(site => @at(site).warmth) else panic("there are no sites")
}

pub fn Day.least_warmth(self) -> Percent { @at(@coldest()).warmth }

// Nothing stores power, so each watch of the day is shared out by itself.
pub fn Survey.day(self) -> Day {
  (homes, mines) = (@homes(), @mines())
  supplies = suns_of_day(in_years(@now)).map(sun => @supply(sun))
  flows = supplies.map(supply => @wiring.share_out(supply, homes, mines))
  made = List.filled_by(site_count, i => supplies.sum(supply => supply[i]))
  to_homes = List.filled_by(site_count, i => flows.sum(flow => homes[i] - flow.homes_short[i]))
  to_mines = List.filled_by(site_count, i => flows.sum(flow => mines[i] - flow.mines_short[i]))
  unused = flows.sum(flow => flow.spare.sum())

  readings = Site.all.map(site => {
    i = Int(site)
    mining = share_met(to_mines[i], mines[i] * watches)
    Reading {
      made: made[i] / watches,
      warmth: share_met(to_homes[i], homes[i] * watches),
      mining,
      income: @earnings(site, mining),
    }
  })

  budget = Budget {
    homes: to_homes.sum() / watches,
    mines: to_mines.sum() / watches,
    lost: (made.sum() - to_homes.sum() - to_mines.sum() - unused) / watches,
    unused: unused / watches,
  }

  Day { readings, budget }
}

fn share_met(got: Int, wanted: Int) -> Percent {
  if wanted == 0 { 100 } else { 100 * got / wanted }
}

// The ice's richness, the mines' condition and their power are all in percent.
fn Survey.earnings(self, site: Site, mining: Percent) -> Size {
  @at(site).miners() * credits_a_miner * site.band.ice * @at(site).mines.state * mining / 1_000_000
}
