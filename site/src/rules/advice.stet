// Notices what most needs the player's attention.
import ./calendar { in_years }
import ./cold { Cold, Severity }
import ./colony { Colony }
import ./equipment { Kind, condition, is_badly_worn, mine_crew }
import ./ice { Deposit }
import ./sites { Site }
import ./sky { sun_latitude }
import ./survey { Day, Survey }

// Mines that get this share of their power call for no advice.
const enough_power_for_mines = 75

pub type Urgency = hint | warning | danger

pub data Advice { urgency: Urgency, key headline: Text, remedy: Text, site: Site }

// The most urgent comes first.
pub fn advise(colony: Colony, survey: Survey, day: Day, colds: [Cold]) -> List<Advice> {
  if colony.is_over() { return [] }
  on_cold = colds.map(cold => cold_advice(colony, cold))
  hints = [dim_mines(day), idle_hands(survey), full_beds(colony), wear(colony)]
  on_cold + scarce_ice(survey, day) + hints.filter_map(it => it)
}

table urgency_of(severity: Severity) -> Urgency {
  :safe    => :hint
  :warning => :warning
  :deadly  => :danger
}

fn cold_advice(colony: Colony, cold: Cold) -> Advice {
  remedy = match cold.onset {
    :today(_) => where_the_light_is(in_years(colony.now), "is") + way_to_pay(colony)
    :forecast(year) => where_the_light_is(F64(year), "will be")
  }

  Advice { urgency: urgency_of(cold.severity), headline: cold.headline(), remedy, site: cold.site }
}

fn where_the_light_is(year: F64, verb: Str) -> Text {
  latitude = sun_latitude(year)
  if latitude.abs() < 30.0 {
    return "The sun {verb} near the equator. Build fields at three sites spread round it, and lay cable to them."
  }

  "The sun {verb} over the {if latitude > 0.0 { "north" } else { "south" }}. Build fields there, and lay cable or move people."
}

fn way_to_pay(colony: Colony) -> Text {
  if colony.credits >= Kind.habitat.price { return "" }
  " To pay, salvage dark fields and idle mines."
}

fn scarce_ice(survey: Survey, day: Day) -> List<Advice> {
  with_adults = Site.all.filter(site => survey.at(site).heads.adults > 0)
  with_adults.sorted_by(site => survey.at(site).ice.left).filter_map(site => some(Advice {
    urgency: :hint,
    headline: try ice_headline(site, survey.at(site).ice, day.at(site).yearly_income()),
    remedy: ice_remedy(survey, site),
    site,
  }))
}

fn ice_headline(site: Site, ice: Deposit, yearly_income: Size) -> Text? {
  if ice.stage() != :plentiful { return "{site.title} is {ice.stage().title}." }
  prospect = try ice.prospect(yearly_income)
  if prospect.years <= 10 { "{site.title} will be {prospect.words()}." } else { none }
}

fn ice_remedy(survey: Survey, site: Site) -> Text {
  here = survey.at(site)
  if Site.all.all(other => survey.at(other).ice.left <= here.ice.left) {
    return "No site has more ice. Save your credits to keep homes warm."
  }

  match here.ice.stage() {
    :plentiful => "Its income will halve. Save up to move people to a site with more ice."
    :thin => "Mines there earn half. Move people to a site with more ice."
    :worked_out if here.mines.count > 0 => "Salvage its mines, and move people to a site with ice."
    :worked_out => "Move people to a site with ice."
  }
}

fn dim_mines(day: Day) -> Advice? {
  site = try Site.all.min_by(site => day.at(site).mining)
  if day.at(site).mining >= enough_power_for_mines { return none }
  Advice {
    urgency: :hint,
    headline: "Mines at {site.title} get {day.at(site).mining}% of their power.",
    remedy: "Homes are served first. Add fields where it's light.",
    site,
  }
}

fn idle_hands(survey: Survey) -> Advice? {
  plentiful = Site.all.filter(site => survey.at(site).ice.stage() == :plentiful)
  with_room = plentiful.filter(site => survey.at(site).mines.count < Kind.ice_mine.most)
  site = try with_room.max_by(site => survey.at(site).idle_adults())
  idle = survey.at(site).idle_adults()
  if idle < mine_crew * 3 / 4 { return none }
  Advice {
    urgency: :hint,
    headline: "{idle} adults at {site.title} have no work.",
    remedy: "An ice mine there would employ up to {mine_crew}.",
    site,
  }
}

fn full_beds(colony: Colony) -> Advice? {
  homes = Site.all.filter(site => colony.works.beds(site) > 0 and colony.roll.beds_taken(site) > 0)
  full = homes.filter(site => colony.free_beds(site) == 0)
  site = try full.min_by(site => colony.works.beds(site))
  has_room = colony.works.count(:habitat, site) < Kind.habitat.most
  if not has_room and full.size < homes.size { return none }
  Advice {
    urgency: :hint,
    headline: "{site.title} has no beds for children.",
    remedy: if has_room { "Build a habitat there." } else { "Move some people to a new site." },
    site,
  }
}

fn wear(colony: Colony) -> Advice? {
  oldest = try colony.works.buildings.min_by(building => building.new_since)
  state = condition(oldest.new_since, colony.now)
  if not is_badly_worn(state) { return none }
  Advice {
    urgency: :hint,
    headline: "Some equipment at {oldest.site.title} is worn to {state}%.",
    remedy: "A refit makes it as good as new.",
    site: oldest.site,
  }
}
