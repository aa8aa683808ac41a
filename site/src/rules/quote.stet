// The warmth that's quoted for a move or a diversion. A quote is a promise, so unlike the forecast
// it plays the game forward, with every birth, death and arrival.
import ./colony { Colony }
import ./orders { Order }
import ./sky { Percent }

// This is none if the order moves nobody, or would be refused. There are no dice, so it's exact,
// and no journey takes over seven quarters, so it's quick.
pub fn warmth_on_arrival(take colony: Colony, order: Order) -> Percent? {
  (site, arrival) = match order {
    :move(from, to, _) => (to, colony.arrival_if_moved(from, to))
    :divert(journey, to) => (to, colony.arrival_if_diverted(journey, to))
    else => return none
  }

  colony.carry_out(order) catch _ { return none }
  for _ in colony.now..arrival { colony.pass_quarter() }
  colony.survey().day().at(site).warmth
}
