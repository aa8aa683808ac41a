// A simple player, which shows that the game can be won with the orders that a person has.
import ./calendar { last_quarter }
import ./equipment { Kind }
import ./forecast { Snapshot }
import ./games { pass_time }
import ./history { History }
import ./orders { Order, Party }
import ./sites { Site, distance }
import ./sky { light, sun_height, suns_of_day }
import ./survey { Survey }

// These are in the order that it settles them.
const towns: List<Site> = [
  :gertrude, :ursula, :marina, :imogen, :lucetta, :beatrice, :viola, :jessica, :elinor, :katherine,
  :calphurnia, :mopsa, :olivia, :emilia,
]

fn attempt(edit history: History, order: Order) -> ignorable Bool {
  history.carry_out(order) catch _ { return false }
  true
}

// There's one grid, and a site joins it by the shortest cable that will do.
fn join_grid(edit history: History, site: Site) -> Bool {
  cables = copy history.colony.works.cables
  grid = Site.all.filter(it => it == :gertrude or cables.any(cable => cable.touches(it)))
  nearest = grid.min_by(it => distance(it, site)) else panic("Gertrude is on the grid")
  nearest == site or attempt(edit history, :lay_cable(nearest, site))
}

fn add_field(edit history: History, farm: Site) -> Bool {
  join_grid(edit history, farm) and attempt(edit history, :build(:solar_field, farm))
}

// The farm that would do most for a town in its worst watch.
fn best_farm(survey: Survey, town: Site) -> Site? {
  sun = try suns_of_day(F64(survey.now) / 4.0)
    .max_by(it => survey.flow(it).homes_short[Int(town)] + survey.flow(it).mines_short[Int(town)])
  with_room = Site.all.filter(site => survey.at(site).fields.count < Kind.solar_field.most)
  with_room.max_by(site => {
    head_start = if survey.at(site).fields.count > 0 { 500 } else { 0 }
    light(sun_height(sun, site.zenith())) * (3300 + head_start - distance(site, town))
  })
}

// Buys fields until all would be well that many years on. Returns false if it can't.
fn secure(edit history: History, years_ahead: Int, mining: Int) -> Bool {
  then = min(history.colony.now + 4 * years_ahead, last_quarter)
  loop {
    survey = Snapshot(history.colony).survey(then)
    day = survey.day()
    town =
      towns.first_where(it => day.at(it).warmth < 92 or day.at(it).mining < mining) else return true
    if not add_field(edit history, best_farm(survey, town) else return false) { return false }
  }
}

fn has_good_ice(history: History, town: Site) -> Bool {
  history.colony.ice.at(town).stage() == :plentiful
}

// Sends a party to the first town that has good ice and few people.
fn send_party(edit history: History, from: Site) {
  party = Party.of(min(history.colony.roll.residents(from), 35)) else return
  to = towns.first_where(
    town => has_good_ice(history, town) and history.colony.roll.beds_taken(town) <= 40
  ) else return
  if history.colony.credits < 12_000 or not join_grid(edit history, to) { return }
  if history.colony.free_beds(to) < party { attempt(edit history, :build(:habitat, to)) }
  attempt(edit history, :move(from, to, party))
}

// People move on from a town that's getting crowded, or whose ice is thin.
fn grow(edit history: History) {
  for town in towns {
    if history.colony.roll.residents(town) > 0 and history.colony.free_beds(town) < 3 {
      attempt(edit history, :build(:habitat, town))
    }
  }

  for town in towns {
    if history.colony.roll.residents(town) > 130 or not has_good_ice(history, town) {
      send_party(edit history, town)
    }
  }
}

// Builds mines where there are idle hands and good ice, and sells off the towns that are finished.
fn follow_the_ice(edit history: History) {
  survey = history.colony.survey()
  for town in towns {
    here = survey.at(town)
    if here.ice.stage() == :worked_out or here.heads.residents == 0 {
      for kind in [Kind.ice_mine, :habitat] { attempt(edit history, :salvage(kind, town)) }
    } else if has_good_ice(history, town) and here.idle_adults() >= 12 {
      attempt(edit history, :build(:ice_mine, town))
    }
  }
}

pub fn played_for(years: Int) -> History {
  var history = History()
  for year in 0..years {
    follow_the_ice(edit history)
    if year % 2 == 0 { attempt(edit history, :refit(:everywhere)) }
    var is_safe = secure(edit history, 1, 60)
    for ahead in 1..=19 by 3 { is_safe = is_safe and secure(edit history, ahead, 0) }
    if is_safe { grow(edit history) }
    pass_time(edit history, years: 1)
  }

  history
}

test "a player who looks ahead can pass a thousand, and lose nobody to the cold" {
  history = played_for(168)
  expect history.colony.outcome() == some(:grew)
  expect history.years.size == 168
  expect history.colony.population() >= 1000 and history.colony.roll.froze == 0
  expect history.colony.roll.residents(:gertrude) == 0
}
