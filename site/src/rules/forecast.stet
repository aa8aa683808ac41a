// What the coming years would be like, with today's people and nothing new built or refitted.
import ./calendar { game_years, quarters_a_year, whole_years }
import ./colony { Colony }
import ./ice { Ice }
import ./roll { Warmths }
import ./sites { Site }
import ./sky { Percent }
import ./survey { Census, Day, Headcount, Survey }

// This is half an orbit, so the next equinox is always in view.
pub const forecast_years = 42

pub data Outlook { year: Int, warmths: Warmths, yearly_income: Size }

pub fn Outlook.least_warmth(self) -> Percent { @warmths.min() else panic("there are no sites") }

pub fn forecast(colony: Colony) -> List<Outlook> {
  if colony.is_over() { return [] }
  census = census_after_arrivals(colony)
  this_year = whole_years(colony.now)
  var outlooks = List<Outlook>(), ice = copy colony.ice
  var survey = Survey(colony.works, census, ice, colony.now)
  var day = survey.day()
  for year in this_year + 1..=min(this_year + forecast_years, game_years) {
    for _ in survey.now..year * quarters_a_year { mine_for_a_quarter(edit ice, survey, day) }
    survey = Survey(colony.works, census, ice, year * quarters_a_year)
    day = survey.day()
    outlooks.push(Outlook { year, warmths: day.warmths(), yearly_income: day.yearly_income() })
  }

  outlooks
}

// Sharing out the power is costly, so one day's stands for each quarter until the next new year.
fn mine_for_a_quarter(edit ice: Ice, survey: Survey, day: Day) {
  mined =
    Site.all.map(site => ice.at(site).earnings(survey.full_earnings(site, day.at(site).mining)))
  ice.mine(mined)
}

// Counts travelers as if they'd arrived, so that a cold destination shows up before they reach it.
pub fn census_after_arrivals(colony: Colony) -> Census {
  var census = Site.all.map(_ => Headcount {})
  for person in colony.roll.people {
    edit heads = census[Int(person.bed())]
    heads.residents += 1
    if person.is_adult(colony.now) { heads.adults += 1 }
  }

  census
}
