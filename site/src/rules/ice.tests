import ./colony { Colony }
import ./games { landing_with, left_alone, pass_time, with_ice }
import ./history { Entry, History }
import ./orders { Refusal }

test "each site starts with 1,600 tonnes for each percent of its richness" {
  sites = [Site.gertrude, :ursula, :beatrice, :adriana]
  expect sites.map(site => Colony().ice.at(site).left) == [160_000, 136_000, 112_000, 88_000]
}

test "a site is thin with a quarter of its ice or less, and worked out with none" {
  stages = [40_001, 40_000, 1, 0].map(it => landing_with(it).colony.ice.at(:gertrude).stage())
  expect stages == [Stage.plentiful, :thin, :thin, :worked_out]
}

fn credits_and_ice(history: History) -> (Int, Int) {
  (history.colony.credits, history.colony.ice.at(:gertrude).left)
}

test "each credit takes a tonne from the site that earned it" {
  expect credits_and_ice(left_alone(1)) == (7920, 158_080)
  expect credits_and_ice(left_alone(10)) == (23_401, 142_599)
  expect left_alone(10).colony.ice.tonnes[1..] == Ice().tonnes[1..]
}

test "a quarter's earnings go by the ice that's left as it begins" {
  expect credits_and_ice(landing_with(40_001, quarters: 1)) == (6000 + 480, 39_521)
  expect credits_and_ice(landing_with(40_001, quarters: 2)) == (6000 + 480 + 240, 39_281)
  expect credits_and_ice(landing_with(40_000, quarters: 1)) == (6000 + 240, 39_760)
  expect credits_and_ice(landing_with(100, quarters: each(1, 2))) == (6000 + 100, 0)
}

test "a thin site earns half, rounded down, with the same miners and power" {
  plentiful = left_alone(1).colony.survey()
  thin = with_ice(left_alone(1), :gertrude, 40_000).colony.survey()
  expect (plentiful.day().income(), thin.day().income()) == (475, 237)
  expect thin.at(:gertrude).miners() == 60 and thin.day().budget == plentiful.day().budget
}

test "a worked-out site's mines employ nobody and draw no power" {
  survey = landing_with(100, quarters: 1).colony.survey()
  expect survey.at(:gertrude).miners() == 0 and survey.at(:gertrude).idle_adults() == 100
  expect survey.day().budget.mines == 0 and survey.day().least_warmth() == 100
}

test "the record's prosperity goes by what the ice lets a site earn" {
  levels = [160_000, 40_000, 100].map(it => landing_with(it, quarters: 4).years[0][0].prosperity)
  expect levels.map(level => level.name).join(" ") == "thriving steady poor"
}

test "a worked-out site refuses only a new mine" {
  var colony = with_ice(left_alone(4, orders: [:build(:ice_mine, :ursula)]), :ursula, 0).colony
  expect colony.carry_out(:build(:ice_mine, :ursula)) fails Refusal.worked_out
  expect colony.price(:refit(:only(:ursula))) == 4 * 18
  colony.carry_out(:refit(:only(:ursula)))
  colony.carry_out(:build(:solar_field, :ursula))
  colony.carry_out(:build(:habitat, :ursula))
  colony.carry_out(:move(:gertrude, :ursula, 5))
  colony.pass_quarter()
  expect colony.roll.residents(:ursula) == 5
  expect landing_with(1).colony.refusal(:build(:ice_mine, :gertrude)) is none
}

test "the chronicle tells of each stage once, at each site that reaches it" {
  history = left_alone(1, orders: [
    :lay_cable(:gertrude, :ursula), :build(:habitat, :ursula), :build(:ice_mine, :ursula),
    :move(:gertrude, :ursula, 10),
  ])
  var running_out = with_ice(with_ice(history, :gertrude, 40_001), :ursula, 1)
  pass_time(edit running_out, years: 2)
  expect running_out.chronicle.filter(entry => entry.text.contains("mines")) == [
    Entry { when: 5, text: "Gertrude is thin, and its mines now earn half." },
    Entry { when: 5, text: "Ursula is worked out, and its mines have stopped." },
  ]
}

test "the years to the next stage are rounded up" {
  (left, words) = each(
    (41_001, "thin in 2 years"),
    (41_000, "thin in 1 year"),
    (40_001, "thin in 1 year"),
    (40_000, "worked out in 40 years"),
    (1, "worked out in 1 year"),
  )
  deposit = Deposit { full: 160_000, left }
  expect deposit.prospect(1000)?.words() == words and deposit.prospect(0) is none
}
