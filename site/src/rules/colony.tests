import ./games { convoy_game, diversion, left_alone, pass_time }

fn Colony.residents(self, site: Site) -> Size { @roll.residents(site) }

test "three full mines earn 480 credits in the first quarter" {
  var colony = Colony()
  colony.pass_quarter()
  expect colony.credits == 6480
}

test "a colony that does nothing fills its beds, and dies in the first night" {
  var colony = left_alone(10).colony
  expect colony.population() == 120
  pass_time(edit colony, quarters: last_quarter)
  expect colony.outcome() == some(:died_out)
  expect 34 * 4 < colony.now < 40 * 4
  expect colony.carry_out(:build(:solar_field, :ursula)) fails Refusal.game_over
}

test "a move is paid for at once, and holds its beds until it ends" {
  var colony = Colony()
  colony.carry_out(:build(:habitat, :ursula))
  colony.carry_out(:move(:gertrude, :ursula, 30))
  expect colony.credits == 6000 - 2400 - 30 * fare(:gertrude, :ursula)
  expect (colony.residents(:gertrude), colony.residents(:ursula)) == (70, 0)
  expect colony.carry_out(:move(:gertrude, :ursula, 11)) fails Refusal.too_few_beds(10, true)
  pass_time(edit colony, quarters: journey_quarters(:gertrude, :ursula))
  expect colony.residents(:ursula) == 30
}

test "the shortest move costs over two years of the best miner's earnings" {
  (from, to) = (each(Site.all), each(Site.all))
  expect from == to or fare(from, to) > 2 * 4 * 8
  expect fare(:gertrude, :calphurnia) == 167 and journey_quarters(:gertrude, :calphurnia) == 6
}

test "orders that make no sense are refused" {
  var colony = Colony()
  colony.carry_out(:lay_cable(:gertrude, :calphurnia))
  expect colony.carry_out(:lay_cable(:calphurnia, :gertrude)) fails Refusal.already_joined
  expect colony.carry_out(:lay_cable(:iras, :iras)) fails Refusal.same_site
  expect colony.carry_out(:move(:gertrude, :gertrude, 1)) fails Refusal.same_site
  expect colony.carry_out(:move(:iras, :gertrude, 1)) fails Refusal.too_few_people(0)
  expect colony.carry_out(:refit(:everywhere)) fails Refusal.nothing_worn
  expect colony.carry_out(:build(:habitat, :iras)) fails Refusal.too_dear(2400 - (6000 - 4626))
}

test "a site fills up, and nobody sets out who couldn't arrive" {
  var colony = Colony { ..Colony(), credits: 99_000, now: last_quarter - 5 }
  for _ in 0..5 { colony.carry_out(:build(:habitat, :calphurnia)) }
  expect colony.carry_out(:build(:habitat, :calphurnia)) fails Refusal.site_full
  expect colony.carry_out(:move(:gertrude, :calphurnia, 1)) fails Refusal.too_late
  colony.now -= 1
  colony.carry_out(:move(:gertrude, :calphurnia, 1))
  pass_time(edit colony, quarters: 6)
  expect colony.is_over() and colony.residents(:calphurnia) == 1
}

test "salvage sells the most worn building, and never a bed that's needed" {
  var colony = Colony { ..Colony(), now: 40 }
  colony.carry_out(:build(:solar_field, :gertrude))
  colony.carry_out(:salvage(:solar_field, :gertrude))
  expect colony.credits == 6000 - 1200 + 540
  expect colony.survey().at(:gertrude).fields.state == (90 + 90 + 100) / 3
  expect colony.carry_out(:salvage(:habitat, :gertrude)) fails Refusal.beds_in_use
  expect colony.carry_out(:salvage(:ice_mine, :iras)) fails Refusal.nothing_to_sell
}

test "it takes more people than landed to win" {
  var colony = Colony { ..Colony(), now: last_quarter }
  expect colony.outcome() == some(:dwindled)
  colony.roll.add_child(:gertrude, last_quarter)
  expect colony.outcome() == some(:grew)
}

test "after any orders, the colony can be saved and read back" (orders: List<Order>) {
  var colony = Colony { ..Colony(), credits: 99_000 }
  for order in orders {
    _ = colony.carry_out(order) catch _ {}
  }

  pass_time(edit colony, quarters: 2)
  expect json.try_decode<Colony>(json.encode(colony)) == colony
}

test "an order that takes the last credit, or the last bed, is carried out" {
  // It's 399 km to Ursula, so a fare is 75 + 15.
  var colony = Colony { ..Colony(), credits: 2400 + 40 * 90 }
  colony.carry_out(:build(:habitat, :ursula))
  poorer = Colony { ..colony, credits: colony.credits - 1 }
  expect poorer.refusal(:move(:gertrude, :ursula, 40)) == some(:too_dear(1))
  colony.carry_out(:move(:gertrude, :ursula, 40))
  expect colony.credits == 0 and colony.free_beds(:ursula) == 0
}

test "travelers keep the habitat ahead of them from being sold, but not the one behind" {
  var colony = Colony()
  colony.carry_out(:build(:habitat, :ursula))
  colony.carry_out(:move(:gertrude, :ursula, 19))
  expect colony.carry_out(:salvage(:habitat, each(:gertrude, :ursula))) fails Refusal.beds_in_use
  colony.carry_out(:move(:gertrude, :ursula, 1))
  colony.carry_out(:salvage(:habitat, :gertrude))
  expect colony.works.beds(:gertrude) == 80
}

test "a save in which a convoy is overdue isn't believed" {
  var colony = Colony()
  colony.carry_out(:build(:habitat, :ursula))
  colony.carry_out(:move(:gertrude, :ursula, 1))
  expect json.try_decode<Colony>(json.encode(colony)) == colony
  expect json.try_decode<Colony>(json.encode(colony).replace(`"now":0`, `"now":1`)) is none
}

test "a fare and a journey go by the distance from where the party sets out" {
  // It's 826 km from Adriana to Helena.
  expect Colony().price(:move(:adriana, :helena, 10)) == 10 * (75 + 33)
  expect journey_quarters(:adriana, :helena) == 3
}

test "each kind of building has its own price, salvage and limit" {
  (kind, price, most) =
    each((Kind.solar_field, 1200, 10), (Kind.ice_mine, 1800, 8), (Kind.habitat, 2400, 5))
  var colony = Colony { ..Colony(), credits: 99_000 }
  for _ in 0..most { colony.carry_out(:build(kind, :iras)) }
  expect colony.carry_out(:build(kind, :iras)) fails Refusal.site_full
  colony.carry_out(:salvage(kind, :iras))
  expect colony.credits == 99_000 - most * price + price / 2
}

test "a cable is taken up from either end, for half of its price times its condition" {
  (from, to) = each((Site.gertrude, Site.ursula), (Site.ursula, Site.gertrude))
  (years, refund) = each((0, 399), (10, 359), (100, 119))
  var colony = Colony()
  colony.carry_out(:lay_cable(:gertrude, :ursula))
  colony.now = 4 * years
  colony.carry_out(:take_up_cable(from, to))
  expect colony.credits == 6000 - 798 + refund and colony.works == Colony().works
}

test "only the cable that's named is taken up, and it can be laid again" {
  var colony = Colony()
  for site in [Site.imogen, :ursula, :marina] { colony.carry_out(:lay_cable(:gertrude, site)) }
  expect colony.carry_out(:take_up_cable(:imogen, :ursula)) fails Refusal.no_cable
  expect colony.carry_out(:take_up_cable(:gertrude, :gertrude)) fails Refusal.no_cable
  colony.carry_out(:take_up_cable(:ursula, :gertrude))
  expect colony.carry_out(:take_up_cable(:ursula, :gertrude)) fails Refusal.no_cable
  colony.carry_out(:lay_cable(:gertrude, :ursula))
  expect colony.works.cables.map(cable => cable.to) == [Site.imogen, :marina, :ursula]
}

fn Colony.divert(edit self, bound_for: Site, to: Site) {
  @carry_out(diversion(self, bound_for, to))
}

// Each convoy's people, destination and months left.
fn Colony.on_the_road(self) -> List<(Int, Site, Int)> {
  @roll.convoys().map(it => (Int(it.people), it.journey.to, 3 * (it.journey.arrives - @now)))
}

test "a diversion costs the fares between the destinations, and moves the beds at once" {
  var colony = convoy_game().colony
  expect colony.credits == 12_133
  colony.divert(:katherine, :valeria)
  expect colony.credits == 10_173 and colony.on_the_road() == [(20, Site.valeria, 15)]
  expect (colony.free_beds(:katherine), colony.free_beds(:valeria)) == (40, 20)
}

test "a longer way puts off the arrival, and keeps only the new habitat from being sold" {
  var colony = convoy_game(quarters: 4).colony
  expect colony.credits == 13_861 and colony.on_the_road() == [(20, Site.katherine, 3)]
  colony.divert(:katherine, :imogen)
  expect colony.credits == 10_741 and colony.on_the_road() == [(20, Site.imogen, 18)]
  expect colony.carry_out(:salvage(:habitat, :imogen)) fails Refusal.beds_in_use
  colony.carry_out(:salvage(:habitat, :katherine))
  expect colony.credits == 10_741 + 1188
}

test "a convoy can be diverted again, but not to where it's already bound" {
  var colony = convoy_game(quarters: 4).colony
  colony.divert(:katherine, :imogen)
  colony.divert(:imogen, :katherine)
  expect colony.credits == 7621 and colony.on_the_road() == [(20, Site.katherine, 18)]
  expect colony.divert(:katherine, :katherine) fails Refusal.already_bound
}

test "a convoy can't go back to the site that it left, even by way of another" {
  var colony = convoy_game().colony
  expect colony.free_beds(:gertrude) == 20
  expect colony.divert(:katherine, :gertrude) fails Refusal.turning_back
  colony.divert(:katherine, :valeria)
  expect colony.divert(:valeria, :gertrude) fails Refusal.turning_back
}

test "a diversion can't take the beds that are kept for another convoy" {
  var crowded = convoy_game(quarters: 4).colony, colony = convoy_game(quarters: 4).colony
  crowded.carry_out(:move(:gertrude, :imogen, 21))
  expect crowded.divert(:katherine, :imogen) fails Refusal.too_few_beds(19, true)
  colony.carry_out(:move(:gertrude, :imogen, 20))
  colony.divert(:katherine, :imogen)
  expect colony.credits == 8841
  expect colony.on_the_road() == [(20, Site.imogen, 6), (20, Site.imogen, 18)]
}

test "a diversion may take the last credit, but no more" {
  var colony = Colony { ..convoy_game().colony, credits: 1959 }
  expect colony.divert(:katherine, :valeria) fails Refusal.too_dear(1)
  colony.credits += 1
  colony.divert(:katherine, :valeria)
  expect colony.credits == 0
}

test "a diverted convoy may arrive as the game ends, but no later" {
  var colony = Colony { ..Colony(), credits: 99_000, now: last_quarter - 5 }
  for site in [Site.katherine, :valeria, :imogen] { colony.carry_out(:build(:habitat, site)) }
  colony.carry_out(:move(:gertrude, :katherine, 20))
  expect colony.divert(:katherine, :imogen) fails Refusal.too_late
  colony.divert(:katherine, :valeria)
  pass_time(edit colony, quarters: 5)
  expect colony.now == last_quarter and colony.residents(:valeria) == 20
}

test "an order for a convoy that has since turned, or arrived, is refused" {
  var colony = convoy_game().colony
  order = diversion(colony, :katherine, :valeria)
  if each(true, false) { colony.carry_out(order) } else { pass_time(edit colony, quarters: 5) }
  expect colony.carry_out(order) fails Refusal.no_convoy
}

// All three leave together, and are due together.
test "convoys that are diverted to the same site stay apart, and can part again" {
  var colony = Colony { ..Colony(), credits: 99_000 }
  for (site, party) in [(Site.emilia, 5), (Site.mopsa, 6), (Site.olivia, 7)] {
    colony.carry_out(:build(:habitat, site))
    colony.carry_out(:move(:gertrude, site, party))
  }

  for site in [Site.mopsa, :olivia] { colony.divert(site, :emilia) }
  expect colony.on_the_road() == [(7, Site.emilia, 18), (6, Site.emilia, 18), (5, Site.emilia, 18)]
  colony.divert(:emilia, :mopsa)
  expect colony.on_the_road() == [(7, Site.mopsa, 18), (6, Site.emilia, 18), (5, Site.emilia, 18)]
}

test "a convoy goes on from where it was each time that it's diverted" {
  var colony = convoy_game(quarters: each(0..=3)).colony
  for to in [Site.imogen, :valeria, :katherine] {
    (before, year) = (colony.roll.convoys()[0].journey, F64(colony.now) / 4.0)
    colony.carry_out(:divert(before, to))
    after = colony.roll.convoys()[0].journey
    expect after.position(year).angle_to(before.position(year)).to_degrees() < 1.0
    end = after.position(F64(after.arrives) / 4.0)
    expect end.latitude().is_near(F64(to.band.latitude), 0.01)
    expect end.longitude().is_near(F64(to.longitude), 0.01)
    pass_time(edit colony, quarters: 1)
  }
}

// The adults and the children who are on the road after these moves, in year 10.
fn travelers_after(parties: [Party]) -> (Int, Int) {
  var colony = left_alone(10).colony
  colony.carry_out(:build(:habitat, :ursula))
  for party in parties { colony.carry_out(:move(:gertrude, :ursula, party)) }
  travelers = colony.roll.people.filter(person => person.place is :moving(_))
  adults = travelers.count(person => person.age(colony.now) >= 18)
  (adults, travelers.size - adults)
}

test "a party from 100 adults and 20 children has its share of each" {
  expect travelers_after([1]) == (1, 0)
  expect travelers_after(List.filled(10, Party(1))) == (10, 0)
  expect travelers_after([3]) == (3, 0)
  expect travelers_after([10]) == (8, 2)
  expect travelers_after([20]) == (17, 3)
}
