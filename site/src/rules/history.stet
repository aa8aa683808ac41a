// A colony together with its past: the yearly record of prosperity, and a chronicle in words.
import json { Json }
import ../words { colonists }
import ./calendar { Quarter, in_years, quarters_a_year }
import ./colony { Colony, is_order_done, is_quarter_passed }
import ./ice { Ice }
import ./names { name_of }
import ./orders { Order }
import ./prosperity { BandRecord, counts_each_once, shows_the_cold, year_record }
import ./roll { founders }
import ./sites { Band, Site }
import ./sky { daylight }

pub data Entry { when: Quarter, text: Text }

pub type History {
  pub readonly colony: Colony,
  pub readonly years: List<List<BandRecord>> = [],
  pub readonly chronicle: List<Entry>,
  // Deaths from the cold are written up once a year, and this many have been so far.
  frozen_mourned: Size = 0,
}
  // There's one record for each year that has ended.
  claim @years.size == @colony.now / 4
  // The record of a past year never changes.
  claim every pub method {
    @years.size >= old @years.size and @years[..old @years.size] == old @years
  }

pub History is Json

pub fn History.new() -> History {
  landing = Entry { when: 0, text: "{founders} founders land near the north pole." }
  History { colony: Colony(), chronicle: [landing] }
}

pub fn History.carry_out(edit self, order: Order) {
  claim fails == ((old @colony).refusal(order) is not none)
  claim if fails { identical(self, old self) } else { is_order_done(old @colony, @colony, order) }
  claim @years == old @years

  news = order_news(@colony, order)
  @colony.carry_out(order)
  if news is some(text) { @write(text) }
}

pub fn History.pass_quarter(edit self) {
  claim if (old @colony).is_over() {
    identical(self, old self)
  } else {
    is_quarter_passed(old @colony, @colony, (old @colony).survey().day())
  }

  claim every year in old @years.size..@years.size {
    counts_each_once(@years[year], @colony.roll.people) and every record in @years[year] {
      shows_the_cold(record, @colony.survey(), @colony.survey().day())
    }
  }

  if @colony.is_over() { return }
  before = copy @colony
  @colony.pass_quarter()
  is_new_year = @colony.now % quarters_a_year == 0
  if is_new_year { @years.push(year_record(@colony)) }
  for text in arrivals(before, @colony) + sky_news(before, @colony) + family_news(before, @colony) {
    @write(text)
  }

  for text in ice_news(before.ice, @colony.ice) { @write(text) }
  if is_new_year or @colony.is_over() { @mourn() }
}

fn History.write(edit self, text: Str) { @chronicle.push(Entry { when: @colony.now, text }) }

fn History.mourn(edit self) {
  dead = @colony.roll.froze - @frozen_mourned
  if dead > 0 { @write("The cold has taken {colonists(dead)}.") }
  @frozen_mourned = @colony.roll.froze
}

fn order_news(before: Colony, order: Order) -> Text? {
  match order {
    :move(from, to, party) => "A convoy leaves {from.title} for {to.title} with {colonists(party)}."
    :divert(journey, to) => {
      party = colonists(before.roll.travelers(journey))
      "A convoy bound for {journey.to.title} is diverted to {to.title} with {party}."
    }
    else => none
  }
}

fn arrivals(before: Colony, after: Colony) -> List<Text> {
  arrived = before.roll.convoys().filter(convoy => convoy.journey.arrives <= after.now)
  arrived.map(
    convoy => "A convoy reaches {convoy.journey.to.title} with {colonists(convoy.people)}."
  )
}

fn sky_news(before: Colony, after: Colony) -> List<Text> {
  var news = List<Text>()
  for band in Band.all {
    if not after.works.buildings.any(building => building.site.band == band) { continue }
    was_dark = daylight(in_years(before.now), band.latitude) == :polar_night
    is_dark = daylight(in_years(after.now), band.latitude) == :polar_night
    if is_dark and not was_dark {
      news.push("The long night falls on the {band.title.lower_ascii()}.")
    }

    if was_dark and not is_dark {
      news.push("The sun comes back to the {band.title.lower_ascii()}.")
    }
  }

  news
}

// Ice never comes back, so each site reaches each stage just once.
pub fn ice_news(before: Ice, after: Ice) -> List<Text> {
  changed = Site.all.filter(site => after.at(site).stage() != before.at(site).stage())
  changed.map(site => if after.at(site).stage() == :thin {
    "{site.title} is thin, and its mines now earn half."
  } else {
    "{site.title} is worked out, and its mines have stopped."
  })
}

fn family_news(before: Colony, after: Colony) -> List<Text> {
  var news = List<Text>()
  if before.roll.ever_lived == founders and after.roll.ever_lived > founders {
    news.push("{name_of(founders)} is the first child born on Titania.")
  }

  // The roll is in order of id, so any founders are at its head.
  if before.roll.people.first() is some(elder)
      and elder.id < founders
      and after.roll.people.all(person => person.id >= founders) {
    news.push("{name_of(elder.id)} dies, the last who remembered Earth.")
  }

  news
}
