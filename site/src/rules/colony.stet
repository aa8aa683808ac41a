// The whole game: the player's orders, and the passing of time.
import json { Json }
import ./calendar { Quarter, last_quarter }
import ./colonist { Colonist }
import ./equipment { Building, Cable, Kind, cable_price, habitat_beds }
import ./ice { Ice }
import ./journey { Journey }
import ./orders { Order, Party, Refusal, fare, journey_quarters }
import ./roll {
  Roll, accounts_for_everyone, counts_deaths_fairly, founders, loses_no_traveler, moves_its_beds,
  sends_an_adult, spares_the_young_and_warm, takes_its_share_of_adults, turns_together,
}
import ./sites { Site }
import ./survey { Day, Reading, Survey, take_census }
import ./works { Works, is_refit, is_salvage, is_taking_up, runs_between }

pub const landing_site = Site.gertrude
const starting_credits = 6000

pub type Colony {
  pub readonly now: Quarter,
  pub readonly credits: Size,
  pub readonly works: Works,
  pub readonly roll: Roll,
  // A save from before the ice could run out opens with every deposit full.
  pub readonly ice: Ice = Ice(),
}
  // Everyone has a bed, and one is waiting for each traveler.
  claim every site in Site.all { @roll.beds_taken(site) <= @works.beds(site) }
  // No journey is overdue, so nobody is left on the road when the second orbit ends.
  claim every person in @roll.people {
    if person.place is :moving(journey) { @now < journey.arrives }
  }
  // Ice never comes back.
  claim every pub method {
    every site: Site { @ice.at(site).left <= (old @ice).at(site).left }
  }

pub Colony is Json

pub fn Colony.new() -> Colony {
  claim result.now == 0 and result.roll.people.size == 100
  claim every site: Site { result.ice.at(site).left == 1600 * site.band.ice }

  var works = Works {}
  for _ in 0..3 {
    for kind in Kind.all {
      works.buildings.push(Building { kind, site: landing_site, new_since: 0 })
    }
  }

  Colony { now: 0, credits: starting_credits, works, roll: Roll(landing_site) }
}

pub fn Colony.population(self) -> Size { @roll.people.size }

pub fn Colony.free_beds(self, site: Site) -> Int { @works.beds(site) - @roll.beds_taken(site) }

pub fn Colony.survey(self) -> Survey {
  claim result.now == @now and result.describes(@works)
  claim every site: Site { result.at(site).heads == take_census(@roll, @now)[Int(site)] }
  claim every site: Site { result.at(site).heads.residents == @roll.residents(site) }
  claim every site: Site { result.at(site).ice == @ice.at(site) }

  Survey(@works, take_census(@roll, @now), @ice, @now)
}

pub type Outcome = grew | dwindled | died_out

// This is none while the game goes on.
pub fn Colony.outcome(self) -> Outcome? {
  claim (result == some(:grew)) == (@now == 2 * 84 * 4 and @roll.people.size > 100)
  claim (result is none) == (@now < 2 * 84 * 4 and @roll.people.size > 0)
  claim (result == some(:died_out)) == @roll.people.is_empty()

  if @population() == 0 { return :died_out }
  if @now < last_quarter { return none }
  if @population() > founders { :grew } else { :dwindled }
}

pub fn Colony.is_over(self) -> Bool { @outcome() is not none }

// This is negative for an order that brings money in.
pub fn Colony.price(self, order: Order) -> Int {
  match order {
    :build(kind, _) => kind.price
    :salvage(kind, site) => -@works.salvage_value(kind, site, @now)
    :lay_cable(from, to) => cable_price(from, to)
    :take_up_cable(from, to) => -@works.cable_value(from, to, @now)
    :refit(area) => @works.refit_price(area, @now)
    :move(from, to, party) => party * fare(from, to)
    :divert(journey, to) => @roll.travelers(journey) * fare(journey.to, to)
  }
}

// This, like a diversion's arrival, may be after the game has ended.
pub fn Colony.arrival_if_moved(self, from: Site, to: Site) -> Int {
  @now + journey_quarters(from, to)
}

pub fn Colony.arrival_if_diverted(self, journey: Journey, to: Site) -> Int {
  max(@arrival_if_moved(journey.to, to), journey.arrives)
}

// What an order needs, apart from money.
spec fn Colony.has_means_for(self, order: Order) -> Bool {
  match order {
    :build(kind, site) =>
      @works.count(kind, site) < kind.most and (kind != :ice_mine or @ice.at(site).left > 0)
    :salvage(kind, site) => @works.count(kind, site) > 0
      and (kind != :habitat or @roll.beds_taken(site) <= 40 * (@works.count(kind, site) - 1))
    :lay_cable(from, to) => from != to and every cable in @works.cables {
      (cable.from, cable.to) != (from, to) and (cable.from, cable.to) != (to, from)
    }
    :take_up_cable(from, to) => any cable in @works.cables { runs_between(cable, from, to) }
    :refit(area) => @works.refit_price(area, @now) > 0
    :move(from, to, party) => from != to
      and party <= @roll.residents(from)
      and @roll.beds_taken(to) + party <= 40 * @works.count(:habitat, to)
      and @now + journey_quarters(from, to) <= 2 * 84 * 4
    :divert(journey, to) => @roll.travelers(journey) > 0
      and to != journey.to
      and to != journey.from
      and @roll.beds_taken(to) + @roll.travelers(journey) <= 40 * @works.count(:habitat, to)
      and @now + journey_quarters(journey.to, to) <= 2 * 84 * 4
  }
}

pub fn Colony.refusal(self, order: Order) -> Refusal? {
  // No order is refused that the colony could carry out and pay for.
  claim (result is none) == (not @is_over() and @has_means_for(order) and @price(order) <= @credits)

  if @is_over() { return :game_over }
  match order {
    :build(:ice_mine, site) if @ice.at(site).stage() == :worked_out => :worked_out
    :build(kind, site) if @works.count(kind, site) >= kind.most => :site_full
    :salvage(kind, site) if @works.count(kind, site) == 0 => :nothing_to_sell
    :salvage(:habitat, site) if @free_beds(site) < habitat_beds => :beds_in_use
    :lay_cable(from, to) | :move(from, to, _) if from == to => :same_site
    :lay_cable(from, to) if @works.cables.any(cable => cable.joins(from, to)) => :already_joined
    :take_up_cable(from, to) if not @works.cables.any(cable => cable.joins(from, to)) => :no_cable
    :refit(_) if @price(order) == 0 => :nothing_worn
    :move(from, _, party) if party > @roll.residents(from) => :too_few_people(@roll.residents(from))
    :move(_, to, party) if party > @free_beds(to) => @lack_of_beds(to)
    :move(from, to, _) if @arrival_if_moved(from, to) > last_quarter => :too_late
    :divert(journey, _) if @roll.travelers(journey) == 0 => :no_convoy
    :divert(journey, to) if to == journey.to => :already_bound
    // Whoever moves leaves one settlement and arrives at another.
    :divert(journey, to) if to == journey.from => :turning_back
    :divert(journey, to) if @roll.travelers(journey) > @free_beds(to) => @lack_of_beds(to)
    :divert(journey, to) if @arrival_if_diverted(journey, to) > last_quarter => :too_late
    _ if @price(order) > @credits => :too_dear(@price(order) - @credits)
    else => none
  }
}

fn Colony.lack_of_beds(self, site: Site) -> Refusal {
  :too_few_beds(@free_beds(site), @works.count(:habitat, site) < Kind.habitat.most)
}

// The order has been paid for at its quoted price and delivered, and nothing else has changed.
pub spec fn is_order_done(before: Colony, after: Colony, order: Order) -> Bool {
  after.now == before.now
    and after.credits == before.credits - before.price(order)
    and after.ice == before.ice
    and builds_as_ordered(before.works, after.works, order, before.now)
    and moves_as_ordered(before.roll, after.roll, order, before.now)
}

spec fn builds_as_ordered(before: Works, after: Works, order: Order, now: Quarter) -> Bool {
  match order {
    :build(kind, site) => after.cables == before.cables
      and after.buildings == before.buildings + [Building { kind, site, new_since: now }]
    :salvage(kind, site) => is_salvage(before, after, kind, site)
    :lay_cable(from, to) => after.buildings == before.buildings
      and after.cables == before.cables + [Cable { from, to, new_since: now }]
    :take_up_cable(from, to) => is_taking_up(before, after, from, to, now)
    :refit(area) => is_refit(before, after, area, now)
    :move(_, _, _) | :divert(_, _) => after == before
  }
}

spec fn moves_as_ordered(before: Roll, after: Roll, order: Order, now: Quarter) -> Bool {
  match order {
    :move(from, to, party) => is_departure(before, after, from, to, party, now)
    :divert(journey, to) => is_diversion(before, after, journey, to, now)
    else => identical(after, before)
  }
}

// Whoever a move changes has left the one site, and is bound for the other.
spec fn is_departure(
  before: Roll,
  after: Roll,
  from: Site,
  to: Site,
  party: Party,
  now: Quarter,
) -> Bool {
  after.residents(from) == before.residents(from) - party
    and takes_its_share_of_adults(before.people, after.people, from, party, now)
    and sends_an_adult(before.people, after.people, from, now)
    and (after.died_old, after.froze) == (before.died_old, before.froze)
    and after.people.size == before.people.size
    and every i, person in before.people {
      after.people[i] == person
        or (person.lives_at(from)
          and after.people[i].place is :moving(journey)
          and after.people[i] == Colonist { ..person, place: :moving(journey) }
          and (journey.from, journey.to, journey.left) == (from, to, now)
          and journey.arrives == now + journey_quarters(from, to))
    }
}

// The whole convoy is bound for the new site, no sooner than it was due, and nobody else changes.
spec fn is_diversion(before: Roll, after: Roll, journey: Journey, to: Site, now: Quarter) -> Bool {
  arrives = max(journey.arrives, now + journey_quarters(journey.to, to))
  (after.died_old, after.froze) == (before.died_old, before.froze)
    and turns_together(before.people, after.people, journey, to, arrives)
    and moves_its_beds(before.people, after.people, journey, to)
}

pub fn Colony.carry_out(edit self, order: Order) {
  claim fails == ((old self).refusal(order) is not none)
  claim if fails { identical(self, old self) } else { is_order_done(old self, self, order) }
  claim @population() == old @population()

  if @refusal(order) is some(refusal) { fail refusal }
  @credits -= @price(order)
  match order {
    :build(kind, site) => @works.buildings.push(Building { kind, site, new_since: @now })
    :salvage(kind, site) => @works.salvage(kind, site)
    :lay_cable(from, to) => @works.cables.push(Cable { from, to, new_since: @now })
    :take_up_cable(from, to) => @works.take_up_cable(from, to)
    :refit(area) => @works.refit(area, @now)
    :move(from, to, party) =>
      @roll.send(party, Journey { from, to, left: @now, arrives: @arrival_if_moved(from, to) })
    :divert(journey, to) => @roll.divert(journey, to, @now, @arrival_if_diverted(journey, to))
  }
}

// A quarter has passed, with the warmth and the income of the day on which it began.
pub spec fn is_quarter_passed(before: Colony, after: Colony, day: Day) -> Bool {
  (now, warmths) = (after.now, day.warmths())
  now == before.now + 1
    and after.credits == before.credits + day.readings.sum(reading => reading.income)
    and takes_a_tonne_a_credit(before.ice, after.ice, day)
    and after.works == before.works
    and loses_no_traveler(before.roll.people, after.roll.people, now)
    and spares_the_young_and_warm(before.roll.people, after.roll.people, now, warmths)
    and counts_deaths_fairly(before.roll, after.roll, now, warmths)
    and accounts_for_everyone(before.roll, after.roll.people, now, warmths)
}

spec fn takes_a_tonne_a_credit(before: Ice, after: Ice, day: Day) -> Bool {
  every site: Site {
    after.at(site).left == before.at(site).left - day.at(site).income
  }
}

pub fn Colony.pass_quarter(edit self) {
  claim if (old self).is_over() {
    identical(self, old self)
  } else {
    is_quarter_passed(old self, self, (old self).survey().day())
  }

  if @is_over() { return }
  day = @survey().day()
  @credits += day.income()
  @ice.mine(day.readings.map(reading => reading.income))
  @now += 1
  homes = @roll.expecting(@now, day.warmths())
  @roll.pass_quarter(@now, day.warmths())
  for home in homes {
    invariant loses_no_traveler(old @roll.people, @roll.people, @now)
    invariant spares_the_young_and_warm(old @roll.people, @roll.people, @now, day.warmths())
    invariant accounts_for_everyone(old @roll, @roll.people, @now, day.warmths())

    if @free_beds(home) > 0 { @roll.add_child(home, @now) }
  }
}

// No credit comes from nowhere, no ice goes unpaid for, and none is lost where nobody can mine.
pub proof fn ice_is_only_sold(before: Colony, after: Colony, survey: Survey, day: Day) {
  require identical(survey, before.survey()), identical(day, survey.day())
  require is_quarter_passed(before, after, day)
  claim after.credits + after.ice.tonnes.sum() == before.credits + before.ice.tonnes.sum()
  claim every site: Site {
    if survey.at(site).heads.adults == 0 or before.works.count(:ice_mine, site) == 0 {
      after.ice.at(site).left == before.ice.at(site).left
    }
  }

  incomes_add_up(before.ice.tonnes, after.ice.tonnes, day.readings)
}

proof fn incomes_add_up(before: [Size], after: [Size], readings: [Reading]) {
  require before.size == readings.size, after.size == readings.size
  require every i, reading in readings { after[i] == before[i] - reading.income }
  claim after.sum() == before.sum() - readings.sum(reading => reading.income)

  if readings.size > 0 { incomes_add_up(before[1..], after[1..], readings[1..]) }
}
