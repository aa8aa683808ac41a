// Works out what each site makes, needs and earns, from its people and its equipment.
import ./calendar { Quarter, in_years, quarters_a_year }
import ./chains { is_joined }
import ./equipment {
  Condition, Kind, condition, credits_a_miner, field_output, home_draw, kilowatts_a_miner,
  mine_crew,
}
import ./ice { Deposit, Ice }
import ./network { is_best_share }
import ./power { BySite, Flow, Wiring }
import ./roll { Roll, Warmths }
import ./sites { Site, site_count }
import ./sky { Percent, sun_height, suns_of_day, watches }
import ./vector { Vector }
import ./works { Works }

part proofs/survey

pub data Headcount { residents: Size = 0, adults: Size = 0, on_the_way: Size = 0 }

pub type Census = List<Headcount> where it.size == site_count

pub fn take_census(roll: Roll, now: Quarter) -> Census {
  // Each person is counted once: where they live, or as being on the way to one place.
  claim result.sum(heads => heads.residents + heads.on_the_way) == roll.people.size
  claim every site: Site { result[Int(site)].residents == roll.residents(site) }
  claim every site: Site {
    result[Int(site)].adults
      == roll.people.count(it => it.lives_at(site) and now - it.born >= 18 * 4)
  }

  var census = List.filled(site_count, Headcount {})
  for person in roll.people {
    edit heads = census[Int(person.bed())]
    if person.place is :moving(_) {
      heads.on_the_way += 1
    } else {
      heads.residents += 1
      if person.is_adult(now) { heads.adults += 1 }
    }
  }

  census
}

// The buildings of one kind at one site, with their average condition.
pub data Stock { count: Size, state: Condition }

spec fn Stock.describes(self, works: Works, kind: Kind, site: Site, now: Quarter) -> Bool {
  total = works.buildings.sum(it => if (it.kind, it.site) == (kind, site) {
    condition(it.new_since, now)
  } else {
    0
  })

  @count == works.count(kind, site) and (@count == 0 or @state == total / @count)
}

fn stock(works: Works, kind: Kind, site: Site, now: Quarter) -> Stock {
  claim result.describes(works, kind, site, now)

  found = works.buildings.filter(building => building.site == site and building.kind == kind)
  if found.is_empty() { return Stock { count: 0, state: 100 } }
  Stock {
    count: found.size,
    state: found.sum(building => condition(building.new_since, now)) / found.size,
  }
}

pub data Settlement { heads: Headcount, fields: Stock, mines: Stock, habitats: Stock, ice: Deposit }

pub fn Settlement.stock(self, kind: Kind) -> Stock {
  match kind {
    :solar_field => @fields
    :ice_mine => @mines
    :habitat => @habitats
  }
}

pub fn Settlement.is_built(self) -> Bool { @fields.count + @mines.count + @habitats.count > 0 }

// Only adults work, and only in the mines where they live, until the ice there is gone.
pub fn Settlement.miners(self) -> Size {
  if @ice.stage() == :worked_out { 0 } else { min(@heads.adults, @mines.count * mine_crew) }
}

pub fn Settlement.idle_adults(self) -> Size { @heads.adults - @miners() }

pub type Survey {
  pub readonly now: Quarter,
  settlements: List<Settlement>,
  pub readonly wiring: Wiring,
}
  claim @settlements.size == site_count

// The survey has just the buildings and the cables that were built, as worn as they are by now.
pub spec fn Survey.describes(self, works: Works) -> Bool {
  every site: Site {
    (every kind: Kind { @at(site).stock(kind).describes(works, kind, site, @now) })
      and every to: Site {
        @wiring.connects(site, to) == is_joined(works.cables, site, to)
          and is_best_share(works.cables, @now, site, to, @wiring.network.share(site, to))
      }
  }
}

pub fn Survey.new(works: Works, census: Census, ice: Ice, now: Quarter) -> Survey {
  claim result.now == now and result.describes(works)
  claim every site: Site { result.at(site).heads == census[Int(site)] }
  claim every site: Site { result.at(site).ice == ice.at(site) }
  claim every cable in works.cables { result.wiring.connects(cable.from, cable.to) }

  settlements = Site.all.map(site => Settlement {
    heads: census[Int(site)],
    fields: stock(works, :solar_field, site, now),
    mines: stock(works, :ice_mine, site, now),
    habitats: stock(works, :habitat, site, now),
    ice: ice.at(site),
  })

  Survey { now, settlements, wiring: Wiring(works.cables, now) }
}

pub fn Survey.at(self, site: Site) -> Settlement { @settlements[Int(site)] }

pub fn Survey.supply(self, sun: Vector) -> BySite {
  claim every site: Site { result[Int(site)] == @own_power(site, sun) }
  claim every site: Site {
    if sun_height(sun, site.zenith()) <= 0 { result[Int(site)] == 0 }
  }

  Site.all.map(
    site => @at(site).fields.count
      * field_output(sun_height(sun, site.zenith()), @at(site).fields.state)
  )
}

fn Survey.homes(self) -> BySite {
  claim every site: Site { result[Int(site)] == @home_need(site) }

  @settlements.map(it => home_draw(it.heads.residents, it.habitats.state))
}

fn Survey.mines(self) -> BySite {
  claim every site: Site { result[Int(site)] == @mine_need(site) }

  @settlements.map(it => it.miners() * kilowatts_a_miner)
}

pub fn Survey.flow(self, sun: Vector) -> Flow {
  claim result.made == @supply(sun) and @wiring.balances(result, @homes(), @mines())
  claim @wiring.keeps_to_the_cables(result) and @wiring.wastes_nothing(result)
  claim @is_watch(sun, result)

  @wiring.share_out(@supply(sun), @homes(), @mines())
}

// Nothing stores power, so each watch of the day is shared out by itself.
fn Survey.flows(self) -> List<Flow> {
  spec suns = suns_of_day(in_years(@now))
  claim result.size == watches
  claim every watch, flow in result { flow == @flow(suns[watch]) }
  claim every watch, flow in result { @is_watch(suns[watch], flow) }

  suns_of_day(in_years(@now)).map(sun => @flow(sun))
}

// A site's averages over a day. `warmth` and `mining` are the shares of the power they need that
// its homes and its mines get, and `income` is for a quarter of such days.
pub data Reading { made: Size, warmth: Percent, mining: Percent, income: Size }

pub fn Reading.yearly_income(self) -> Size { @income * quarters_a_year }

// Where the colony's power goes, in average kilowatts.
pub data Budget { homes: Size, mines: Size, lost: Size, unused: Size }

pub data Day { readings: List<Reading>, budget: Budget }

pub fn Day.at(self, site: Site) -> Reading { @readings[Int(site)] }

pub fn Day.income(self) -> Size { @readings.sum(reading => reading.income) }

pub fn Day.yearly_income(self) -> Size { @income() * quarters_a_year }

pub fn Day.warmths(self) -> Warmths {
  claim every site: Site { result[Int(site)] == @at(site).warmth }

  @readings.map(reading => reading.warmth)
}

pub fn Day.coldest(self) -> Site {
  Site.all.min_by(site => @at(site).warmth) else panic("there are no sites")
}

pub fn Day.least_warmth(self) -> Percent { @at(@coldest()).warmth }

// What a site's homes and mines ask for, and what its own fields make under this sun, in kilowatts.
spec fn Survey.home_need(self, site: Site) -> Int {
  @at(site).heads.residents * 2 * (200 - @at(site).habitats.state) / 100
}

spec fn Survey.mine_need(self, site: Site) -> Int { 3 * @crew(site) }

spec fn Survey.crew(self, site: Site) -> Int {
  if @at(site).ice.left == 0 { 0 } else { min(@at(site).heads.adults, 20 * @at(site).mines.count) }
}

spec fn Survey.own_power(self, site: Site, sun: Vector) -> Int {
  @at(site).fields.count * field_output(sun_height(sun, site.zenith()), @at(site).fields.state)
}

// How much of their need a site's homes and mines would get from its own fields, in percent.
spec fn Survey.warmth_alone(self, site: Site, suns: [Vector]) -> Int {
  in_percent(suns.sum(sun => min(@own_power(site, sun), @home_need(site))), @home_need(site))
}

spec fn Survey.mining_alone(self, site: Site, suns: [Vector]) -> Int {
  got = suns.sum(sun => min(max(0, @own_power(site, sun) - @home_need(site)), @mine_need(site)))
  in_percent(got, @mine_need(site))
}

spec fn in_percent(got_in_a_day: Int, need: Int) -> Int {
  if need == 0 { 100 } else { 100 * got_in_a_day / (need * 12) }
}

spec fn Survey.is_unlit(self, site: Site, suns: [Vector]) -> Bool {
  every field: Site {
    if @wiring.connects(field, site) and @at(field).fields.count > 0 {
      every sun in suns { sun_height(sun, field.zenith()) <= 0 }
    }
  }
}

// A miner earns up to 8 credits a quarter, less for poor ice, for wear and for want of power.
spec fn Survey.full_wages(self, site: Site, mining: Percent) -> Int {
  claim if mining == 0 or @mine_need(site) == 0 { result == 0 }

  @crew(site) * 8 * site.band.ice * @at(site).mines.state * mining / 1_000_000
}

// A site earns half once it's down to a quarter of its ice, and never more than it has left.
spec fn Survey.wages(self, site: Site, mining: Percent) -> Int {
  claim if mining == 0 or @mine_need(site) == 0 { result == 0 }

  (ice, in_full) = (@at(site).ice, @full_wages(site, mining))
  min(if 4 * ice.left > ice.full { in_full } else { in_full / 2 }, ice.left)
}

// The day's warmth and mining are the shares of their need that these flows deliver, and its income
// follows from the mining.
spec fn Survey.averages(self, flows: [Flow], day: Day) -> Bool {
  day.readings.size == site_count and every site: Site {
    (i, homes, mines) = (Int(site), @home_need(site), @mine_need(site))
    day.readings[i].warmth == in_percent(flows.sum(flow => homes - flow.homes_short[i]), homes)
      and day.readings[i].mining
        == in_percent(flows.sum(flow => mines - flow.mines_short[i]), mines)
      and day.readings[i].income == @wages(site, day.readings[i].mining)
  }
}

pub fn Survey.day(self) -> Day {
  spec suns = suns_of_day(in_years(@now))
  claim @averages(@flows(), result)
  claim every site: Site { result.at(site).income <= @at(site).ice.left }

  // There's no warmth and no income if every field that a site can draw on is dark all day.
  claim every site: Site {
    if @is_unlit(site, suns) {
      result.at(site).income == 0
        and (result.at(site).warmth == 0 or @at(site).heads.residents == 0)
    }
  }

  // A site with no cable lives on its own fields alone, and cables never make it colder than that.
  claim every site: Site {
    if @wiring.leaves_alone(site) {
      result.at(site).warmth == @warmth_alone(site, suns)
        and result.at(site).mining == @mining_alone(site, suns)
    } else {
      result.at(site).warmth >= @warmth_alone(site, suns)
    }
  }

  // No working mine gets a greater share of its need than a home that's connected to it does.
  claim every home: Site {
    every mine: Site {
      if @wiring.connects(home, mine) and @mine_need(mine) > 0 {
        result.at(mine).mining <= result.at(home).warmth
      }
    }
  }

  flows = @flows()
  day = @add_up(flows)
  proof unlit_sites_get_nothing(self, suns, flows, day)
  proof own_fields_come_first(self, suns, flows, day)
  proof homes_lead_all_day(self, suns, flows, day)
  day
}

// This goes all the way from what was built. If the sun doesn't rise on any field that a chain of
// cables joins to a settlement, its homes get nothing and its mines earn nothing.
pub proof fn darkness_gives_nothing(survey: Survey, works: Works, suns: [Vector], site: Site) {
  require survey.describes(works), identical(suns, suns_of_day(in_years(survey.now)))
  require every field in works.buildings {
    if field.kind == :solar_field and is_joined(works.cables, field.site, site) {
      every sun in suns { sun_height(sun, field.site.zenith()) <= 0 }
    }
  }

  claim if survey.day() returns day and survey.at(site).heads.residents > 0 {
    day.at(site).warmth == 0 and day.at(site).income == 0
  }

  prove every field: Site {
    survey.at(field).fields.count == works.count(:solar_field, field)
  }

  prove survey.is_unlit(site, suns)
}

fn Survey.add_up(self, flows: [Flow]) -> Day {
  claim @averages(flows, result)

  (homes, mines) = (@homes(), @mines())
  made = List.filled_by(site_count, i => flows.sum(flow => flow.made[i]))
  to_homes = List.filled_by(site_count, i => flows.sum(flow => homes[i] - flow.homes_short[i]))
  to_mines = List.filled_by(site_count, i => flows.sum(flow => mines[i] - flow.mines_short[i]))
  unused = flows.sum(flow => flow.spare.sum())

  readings = Site.all.map(site => {
    i = Int(site)
    mining = share_met(to_mines[i], mines[i] * watches)
    Reading {
      made: made[i] / watches,
      warmth: share_met(to_homes[i], homes[i] * watches),
      mining,
      income: @earnings(site, mining),
    }
  })

  budget = Budget {
    homes: to_homes.sum() / watches,
    mines: to_mines.sum() / watches,
    lost: (made.sum() - to_homes.sum() - to_mines.sum() - unused) / watches,
    unused: unused / watches,
  }

  prove every site: Site {
    to_homes[Int(site)] == flows.sum(flow => @home_need(site) - flow.homes_short[Int(site)])
      and to_mines[Int(site)] == flows.sum(flow => @mine_need(site) - flow.mines_short[Int(site)])
  } by {
    prove homes[Int(site)] == @home_need(site) and mines[Int(site)] == @mine_need(site)
  }

  prove every site: Site {
    readings[Int(site)].warmth == in_percent(to_homes[Int(site)], @home_need(site))
      and readings[Int(site)].mining == in_percent(to_mines[Int(site)], @mine_need(site))
  }

  Day { readings, budget }
}

fn share_met(got: Int, wanted: Int) -> Percent {
  if wanted == 0 { 100 } else { 100 * got / wanted }
}

fn Survey.earnings(self, site: Site, mining: Percent) -> Size {
  claim result == @wages(site, mining)

  @at(site).ice.earnings(@full_earnings(site, mining))
}

// The ice's richness, the mines' condition and their power are all in percent.
pub fn Survey.full_earnings(self, site: Site, mining: Percent) -> Size {
  claim result == @full_wages(site, mining)

  @at(site).miners() * credits_a_miner * site.band.ice * @at(site).mines.state * mining / 1_000_000
}
