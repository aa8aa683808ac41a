// What the coming years would be like, with today's people and nothing new built or refitted.
import ./calendar { Quarter, game_years, quarters_a_year, whole_years }
import ./colony { Colony }
import ./ice { Ice }
import ./roll { Warmths }
import ./sites { Site }
import ./sky { Percent }
import ./survey { Census, Day, Headcount, Survey }
import ./works { Works }

// This is half an orbit, so the next equinox is always in view.
pub const forecast_years = 42

pub data Outlook { year: Int, warmths: Warmths, yearly_income: Size }

pub fn Outlook.least_warmth(self) -> Percent { @warmths.min() else panic("there are no sites") }

// Today's people, works and ice, held still so that they can be looked at in another year's light.
pub type Snapshot { works: read Works, census: Census, ice: Ice }

pub fn Snapshot.new(colony: Colony) -> Snapshot {
  Snapshot { works: colony.works, census: census_after_arrivals(colony), ice: colony.ice }
}

// The works are as worn as they'd be by then.
pub fn Snapshot.survey(self, when: Quarter) -> Survey { Survey(@works, @census, @ice, when) }

pub fn forecast(colony: Colony) -> List<Outlook> {
  if colony.is_over() { return [] }
  this_year = whole_years(colony.now)
  var outlooks = List<Outlook>(), snapshot = Snapshot(colony)
  var survey = snapshot.survey(colony.now)
  var day = survey.day()
  for year in this_year + 1..=min(this_year + forecast_years, game_years) {
    new_year = year * quarters_a_year
    for _ in survey.now..new_year { mine_for_a_quarter(edit snapshot.ice, survey, day) }
    survey = snapshot.survey(new_year)
    day = survey.day()
    outlooks.push(Outlook { year, warmths: day.warmths(), yearly_income: day.yearly_income() })
  }

  outlooks
}

// Sharing out the power is costly, so one day's stands for each quarter until the next new year.
fn mine_for_a_quarter(edit ice: Ice, survey: Survey, day: Day) {
  mined =
    Site.all.map(site => ice.at(site).earnings(survey.full_earnings(site, day.at(site).mining)))
  ice.mine(mined)
}

// Counts travelers as if they'd arrived, so that a cold destination shows up before they reach it.
pub fn census_after_arrivals(colony: Colony) -> Census {
  var census = Site.all.map(_ => Headcount {})
  for person in colony.roll.people {
    edit heads = census[Int(person.bed())]
    heads.residents += 1
    if person.is_adult(colony.now) { heads.adults += 1 }
  }

  census
}
