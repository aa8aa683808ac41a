// How well each band of latitude is doing, which the game records once a year.
import json { Json }
import ./colonist { warm_enough_for_children, warm_enough_to_live }
import ./sites { Band, Site }
import ./survey { Day, Survey }

pub table Prosperity | title: Str | color: Literal | meaning: Str {
  freezing           | "Freezing" | "#f0506e"      | "Homes get under 70% of their power, and people die."
  chilly             | "Chilly"   | "#a583e8"      | "Homes get under 90% of their power, and nobody is born."
  poor               | "Poor"     | "#4f8fd6"      | "Homes are warm, but mines earn under ¢6 a head each year."
  steady             | "Steady"   | "#52d1b8"      | "Homes are warm, and mines earn at least ¢6 a head each year."
  thriving           | "Thriving" | "#ffe07a"      | "Homes are warm, and mines earn at least ¢14 a head each year."
}

pub fn prosperity(warmth: Int, yearly_income_a_head: Int) -> Prosperity {
  if warmth < warm_enough_to_live { return :freezing }
  if warmth < warm_enough_for_children { return :chilly }
  if yearly_income_a_head >= 14 {
    :thriving
  } else if yearly_income_a_head >= 6 {
    :steady
  } else {
    :poor
  }
}

pub data BandRecord { band: Band, people: Size, prosperity: Prosperity }

pub BandRecord is Json

// This has only the bands that someone lives in, from north to south.
pub fn band_records(survey: Survey, day: Day) -> List<BandRecord> {
  Band.all.filter_map(band => {
    sites = Site.all.filter(site => site.band == band)
    people = sites.sum(site => survey.at(site).heads.residents)
    if people == 0 { return none }
    warmth = sites.sum(site => survey.at(site).heads.residents * day.at(site).warmth) / people
    income = sites.sum(site => day.at(site).yearly_income()) / people
    some(BandRecord { band, people, prosperity: prosperity(warmth, income) })
  })
}
