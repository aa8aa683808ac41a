// Games for any test to start from, and the way to pass time in one.
import json
import ./colony { Colony }
import ./history { History }
import ./orders { Order }
import ./sites { Site }
import ./sky { Percent }

// A test plays a History, or just its Colony if the past doesn't matter.
pub trait Game { advance(edit self) }

pub Colony is Game {
  fn advance(edit self) { @pass_quarter() }
}

pub History is Game {
  fn advance(edit self) { @pass_quarter() }
}

pub fn pass_time<T: Game>(edit game: T, years: Int = 0, quarters: Int = 0) {
  for _ in 0..4 * years + quarters { game.advance() }
}

pub fn warmth_at(colony: Colony, site: Site) -> Percent { colony.survey().day().at(site).warmth }

// A game in which these orders were given at the landing, and none since.
pub fn left_alone(years: Int, orders: [Order] = []) -> History {
  var history = History()
  for order in orders { history.carry_out(order) }
  pass_time(edit history, years: years)
  history
}

pub fn rich_landing() -> History {
  json.decode<History>(json.encode(History()).replace(`"credits":6000`, `"credits":90000`))
}

// The game's save, edited so that a site has this much ice left.
pub fn save_with_ice(history: History, site: Site, tonnes: Int) -> Text {
  before = history.colony.ice.tonnes
  after: List<Int> = Site.all.map(it => if it == site { tonnes } else { before[Int(it)] })
  json.encode(history).replace(json.encode(before), json.encode(after))
}

pub fn with_ice(history: History, site: Site, tonnes: Int) -> History {
  json.decode<History>(save_with_ice(history, site, tonnes))
}

// Gertrude had this much ice at the landing, which was so many quarters ago.
pub fn landing_with(tonnes: Int, quarters: Int = 0) -> History {
  var history = with_ice(History(), :gertrude, tonnes)
  pass_time(edit history, quarters: quarters)
  history
}

// Twenty people left for Katherine, which has no power, so many quarters after year 10 began. There
// are beds at Valeria and Imogen too, and a cable to Imogen.
pub fn convoy_game(quarters: Int = 0) -> History {
  var history = left_alone(10)
  for site in [Site.katherine, :valeria, :imogen] { history.carry_out(:build(:habitat, site)) }
  history.carry_out(:lay_cable(:gertrude, :imogen))
  history.carry_out(:move(:gertrude, :katherine, 20))
  pass_time(edit history, quarters: quarters)
  history
}

// The order that diverts the soonest convoy that's bound for one site to another.
pub fn diversion(colony: Colony, bound_for: Site, to: Site) -> Order {
  convoy = colony.roll.convoys().first_where(it => it.journey.to == bound_for)
    else panic("no convoy is bound there")
  :divert(convoy.journey, to)
}
