// How well each band of latitude is doing, which the game records once a year.
import json { Json }
import ./colonist { Colonist, warm_enough_for_children, warm_enough_to_live }
import ./colony { Colony }
import ./sites { Band, Site }
import ./sky { Percent }
import ./survey { Day, Survey }

pub table Prosperity | title: Str | color: Literal | meaning: Str {
  freezing           | "Freezing" | "#f0506e"      | "Some homes get under 70% of their power, and people there die."
  chilly             | "Chilly"   | "#a583e8"      | "Some homes get under 90% of their power, and nobody is born there."
  poor               | "Poor"     | "#4f8fd6"      | "Homes are warm, but mines earn under ¢6 a head each year."
  steady             | "Steady"   | "#52d1b8"      | "Homes are warm, and mines earn at least ¢6 a head each year."
  thriving           | "Thriving" | "#ffe07a"      | "Homes are warm, and mines earn at least ¢14 a head each year."
}

pub fn prosperity(warmth: Int, yearly_income_a_head: Int) -> Prosperity {
  if warmth < warm_enough_to_live { return :freezing }
  if warmth < warm_enough_for_children { return :chilly }
  if yearly_income_a_head >= 14 {
    :thriving
  } else if yearly_income_a_head >= 6 {
    :steady
  } else {
    :poor
  }
}

pub data BandRecord { band: Band, people: Size, prosperity: Prosperity }

pub BandRecord is Json

spec fn residents_in(survey: Survey, band: Band) -> Int {
  Site.all.sum(site => if site.band == band { survey.at(site).heads.residents } else { 0 })
}

spec fn settled_in(people: [Colonist], band: Band) -> Int {
  people.count(person => person.place is :settled(home) and home.band == band)
}

// Each settled colonist is counted once, in the band that their home is in. The bands run from
// north to south, and none is empty or repeated.
pub spec fn counts_each_once(records: [BandRecord], people: [Colonist]) -> Bool {
  are_exact = every record in records {
    0 < record.people and record.people == settled_in(people, record.band)
  }

  are_complete = every band: Band {
    settled_in(people, band) == 0 or any record in records { record.band == band }
  }

  run_south = every i in 1..records.size { records[i - 1].band.latitude > records[i].band.latitude }
  add_up = records.sum(record => record.people) == people.count(it => it.place is :settled(_))
  are_exact and are_complete and run_south and add_up
}

// A band is freezing just when someone's home there is deadly, and warm just when everyone's is.
pub spec fn shows_the_cold(record: BandRecord, survey: Survey, day: Day) -> Bool {
  (record.prosperity == :freezing) == has_home_under(70, record.band, survey, day)
    and (record.prosperity is :freezing | :chilly) == has_home_under(90, record.band, survey, day)
}

spec fn has_home_under(warmth: Int, band: Band, survey: Survey, day: Day) -> Bool {
  any site: Site {
    site.band == band and survey.at(site).heads.residents > 0 and day.at(site).warmth < warmth
  }
}

pub fn year_record(colony: Colony) -> List<BandRecord> {
  claim counts_each_once(result, colony.roll.people)
  claim every record in result {
    shows_the_cold(record, colony.survey(), colony.survey().day())
  }

  spec people = colony.roll.people
  survey = colony.survey()
  day = survey.day()
  var records = List<BandRecord>()
  for at, band in Band.all {
    invariant every record in records { Int(record.band) < at }
    invariant every done: Band {
      if Int(done) < at and settled_in(people, done) > 0 {
        any record in records { record.band == done }
      }
    }

    invariant records.sum(record => record.people)
      == Band.all[..at].sum(done => settled_in(people, done))

    proof sites_add_up(survey, people, band)
    if band_record(survey, day, band) is some(record) { records.push(record) }
  }

  proof bands_add_up(people)
  records
}

// This is none if nobody lives in the band.
fn band_record(survey: Survey, day: Day, band: Band) -> BandRecord? {
  claim (result is none) == (residents_in(survey, band) == 0)
  claim if result is some(record) {
    record.band == band and record.people == residents_in(survey, band)
  }

  claim if result is some(record) { shows_the_cold(record, survey, day) }

  sites = Site.all.filter(site => site.band == band)
  people = sites.sum(site => survey.at(site).heads.residents)
  if people == 0 { return none }
  income = sites.sum(site => day.at(site).yearly_income()) / people
  BandRecord { band, people, prosperity: prosperity(least_warmth(survey, day, band), income) }
}

// An average would let a large warm town hide a small one that's dying.
fn least_warmth(survey: Survey, day: Day, band: Band) -> Percent {
  claim every limit in 0..=100 { (result < limit) == has_home_under(limit, band, survey, day) }

  var least: Percent = 100
  for site in Site.all {
    if site.band == band and survey.at(site).heads.residents > 0 {
      least = min(least, day.at(site).warmth)
    }
  }

  least
}

// A band's people are those of its sites.
proof fn sites_add_up(survey: Survey, people: [Colonist], band: Band) {
  require every site: Site {
    survey.at(site).heads.residents == people.count(it => it.lives_at(site))
  }

  claim residents_in(survey, band) == settled_in(people, band)

  sum_same(
    Site.all,
    site => if site.band == band { survey.at(site).heads.residents } else { 0 },
    site => if site.band == band { people.count(it => it.lives_at(site)) } else { 0 },
  )
  homes_add_up(people, band)
}

proof fn homes_add_up(people: [Colonist], band: Band) {
  claim settled_in(people, band) == Site.all.sum(site => if site.band == band {
    people.count(it => it.lives_at(site))
  } else {
    0
  })
}

// Everyone who's settled is in just one band.
proof fn bands_add_up(people: [Colonist]) {
  claim Band.all.sum(band => settled_in(people, band))
    == people.count(person => person.place is :settled(_))
}
