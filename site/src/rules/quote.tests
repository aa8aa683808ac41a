import ./equipment { Kind }
import ./games { left_alone, pass_time, warmth_at }
import ./sites { Site }

test "there's no quote for an order that moves nobody, or that would be refused" {
  order = each(Order.build(:habitat, :ursula), Order.move(:gertrude, :ursula, 1))
  expect warmth_on_arrival(Colony(), order) is none
}

test "a move's quote counts those who are already on their way" {
  var colony = left_alone(13).colony
  for kind in [Kind.habitat, :habitat, :solar_field] { colony.carry_out(:build(kind, :ursula)) }
  colony.carry_out(:move(:gertrude, :ursula, 40))

  // The field makes 150 kW, and 80 people need 160.
  expect warmth_on_arrival(colony, :move(:gertrude, :ursula, 40)) == 93
}

test "a move's quote counts the power that the party stops using at home" {
  var colony = left_alone(13).colony
  colony.carry_out(:build(:habitat, :ursula))
  colony.carry_out(:lay_cable(:gertrude, :ursula))
  colony.carry_out(:salvage(:solar_field, :gertrude))

  // Those who stay use 180 of 260 kW. The cable passes 70 of the rest, and the party needs 80.
  expect warmth_on_arrival(colony, :move(:gertrude, :ursula, 40)) == 87
}

test "a move's quote is for the light on the day that the party arrives" {
  var colony = left_alone(27).colony
  for kind in [Kind.habitat, :solar_field] { colony.carry_out(:build(kind, :katherine)) }
  quote = warmth_on_arrival(colony, :move(:gertrude, :katherine, 30))
  colony.carry_out(:move(:gertrude, :katherine, 30))
  pass_time(edit colony, quarters: 5)
  warmth = warmth_at(colony, :katherine)
  expect 0 < warmth < 100 and quote == warmth
}

test "a diversion's quote counts the power that the convoy won't use at its old destination" {
  var colony = left_alone(13).colony
  for site in [Site.ursula, :imogen] {
    colony.carry_out(:build(:habitat, site))
    colony.carry_out(:lay_cable(:gertrude, site))
  }

  colony.carry_out(:salvage(:solar_field, :gertrude))
  colony.carry_out(:move(:gertrude, :ursula, 40))

  // Those who stay use 180 of 260 kW. The cable passes 67 of the rest, and the convoy needs 80.
  journey = colony.roll.convoys()[0].journey
  expect warmth_on_arrival(colony, :divert(journey, :imogen)) == 83
  colony.carry_out(:divert(journey, :imogen))
  pass_time(edit colony, quarters: 2)
  expect warmth_at(colony, :imogen) == 83 and colony.roll.residents(:gertrude) == 80
}

test "a diversion's quote is for the light on the day that the convoy arrives" {
  (first_choice, quarters) = each((Site.calphurnia, 6), (Site.ursula, 4))
  var colony = left_alone(27).colony
  for kind in [Kind.habitat, :solar_field] { colony.carry_out(:build(kind, :katherine)) }
  colony.carry_out(:build(:habitat, first_choice))
  colony.carry_out(:move(:gertrude, first_choice, 30))
  journey = colony.roll.convoys()[0].journey
  quote = warmth_on_arrival(colony, :divert(journey, :katherine))
  colony.carry_out(:divert(journey, :katherine))
  pass_time(edit colony, quarters: quarters)
  warmth = warmth_at(colony, :katherine)
  expect 0 < warmth < 100 and quote == warmth
}

// Gertrude then has beds to spare, so its people grow in number.
const spare_beds: List<Order> = [:build(:habitat, :gertrude), :build(:habitat, :gertrude)]

test "a diversion's quote counts the children who are born while it's on the road" {
  var colony = left_alone(17, orders: spare_beds).colony
  for site in [Site.valeria, :katherine] { colony.carry_out(:build(:habitat, site)) }
  colony.carry_out(:lay_cable(:gertrude, :valeria))
  colony.carry_out(:move(:gertrude, :katherine, 1))
  journey = colony.roll.convoys()[0].journey
  expect warmth_on_arrival(colony, :divert(journey, :valeria)) == 0
  colony.carry_out(:divert(journey, :valeria))
  pass_time(edit colony, quarters: 5)
  expect warmth_at(colony, :valeria) == 0 and colony.roll.residents(:valeria) == 1
}

test "a move's quote counts the children who are born while it's on the road" {
  var colony = left_alone(16, orders: spare_beds).colony
  colony.carry_out(:build(:habitat, :katherine))
  colony.carry_out(:lay_cable(:gertrude, :katherine))
  expect warmth_on_arrival(colony, :move(:gertrude, :katherine, 5)) == 70
  colony.carry_out(:move(:gertrude, :katherine, 5))
  pass_time(edit colony, quarters: 5)
  expect warmth_at(colony, :katherine) == 70 and colony.roll.residents(:katherine) == 5
}

test "a move's quote leaves out a convoy that will arrive after it" {
  var colony = left_alone(15).colony
  for kind in [Kind.habitat, :habitat, :solar_field] { colony.carry_out(:build(kind, :ursula)) }
  colony.carry_out(:build(:habitat, :katherine))
  colony.carry_out(:move(:gertrude, :katherine, 40))
  colony.carry_out(:divert(colony.roll.convoys()[0].journey, :ursula))
  expect warmth_on_arrival(colony, :move(:gertrude, :ursula, 40)) == 100
  colony.carry_out(:move(:gertrude, :ursula, 40))
  pass_time(edit colony, quarters: 1)
  expect warmth_at(colony, :ursula) == 100 and colony.roll.residents(:ursula) == 40
}
