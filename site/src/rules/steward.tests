// A simple player, which shows that the game can be won with the orders that a person has.
import ./calendar { last_quarter }
import ./equipment { Kind }
import ./forecast { census_after_arrivals }
import ./history { History }
import ./orders { Order }
import ./sites { Site, distance }
import ./sky { light, sun_height, suns_of_day }
import ./survey { Survey }

const towns: List<Site> = [
  :gertrude, :beatrice, :valeria, :katherine, :adriana, :ursula, :silvia, :calphurnia, :viola,
]

fn attempt(edit history: History, order: Order) -> ignorable Bool {
  history.carry_out(order) catch _ { return false }
  true
}

// Every cable runs straight from a town to a farm.
fn add_field(edit history: History, farm: Site, town: Site) -> Bool {
  is_joined = farm == town or history.colony.works.cables.any(cable => cable.joins(farm, town))
  (is_joined or attempt(edit history, :lay_cable(farm, town)))
    and attempt(edit history, :build(:solar_field, farm))
}

// The farm that would do most for a town in its worst watch.
fn best_farm(survey: Survey, town: Site) -> Site? {
  sun = try suns_of_day(F64(survey.now) / 4.0)
    .max_by(it => survey.flow(it).homes_short[Int(town)] + survey.flow(it).mines_short[Int(town)])
  with_room = Site.all.filter(site => survey.at(site).fields.count < Kind.solar_field.most)
  with_room.max_by(site => {
    head_start = if survey.at(site).fields.count > 0 { 500 } else { 0 }
    light(sun_height(sun, site.zenith())) * (3300 + head_start - distance(site, town))
  })
}

// Buys fields until all would be well that many years on. Returns false if it can't.
fn secure(edit history: History, years_ahead: Int, mining: Int) -> Bool {
  then = min(history.colony.now + 4 * years_ahead, last_quarter)
  loop {
    survey = Survey(history.colony.works, census_after_arrivals(history.colony), then)
    day = survey.day()
    town =
      towns.first_where(it => day.at(it).warmth < 92 or day.at(it).mining < mining) else return true
    if not add_field(edit history, best_farm(survey, town) else return false, town) { return false }
  }
}

fn grow(edit history: History) {
  for town in towns {
    if history.colony.roll.residents(town) > 0 and history.colony.free_beds(town) < 3 {
      attempt(edit history, :build(:habitat, town))
    }
  }

  next = towns.first_where(town => history.colony.works.beds(town) == 0) else return
  largest = towns.max_by(town => history.colony.roll.residents(town)) else return
  if history.colony.credits < 12_000 { return }
  attempt(edit history, :lay_cable(largest, next))
  attempt(edit history, :build(:habitat, next))
  attempt(edit history, :move(largest, next, 35))
}

pub fn played_for(years: Int) -> History {
  var history = History()
  for year in 0..years {
    for town in towns {
      if history.colony.survey().at(town).idle_adults() >= 12 {
        attempt(edit history, :build(:ice_mine, town))
      }
    }

    if year % 2 == 0 { attempt(edit history, :refit(:everywhere)) }
    var is_safe = secure(edit history, 1, 60)
    for ahead in 1..=19 by 3 { is_safe = is_safe and secure(edit history, ahead, 0) }
    if is_safe { grow(edit history) }
    for _ in 0..4 { history.pass_quarter() }
  }

  history
}

test "a player who looks ahead can pass a thousand, and lose nobody to the cold" {
  history = played_for(168)
  expect history.colony.outcome() == some(:grew)
  expect history.years.size == 168
  expect history.colony.population() >= 1000 and history.colony.roll.froze == 0
}
