import ../playing { landing_with }
import ./colony { Colony }

test "each site starts with 1,600 tonnes for each percent of its richness" {
  sites = [Site.gertrude, :ursula, :beatrice, :adriana]
  expect sites.map(site => Colony().ice.at(site).left) == [160_000, 136_000, 112_000, 88_000]
}

test "a site is thin with a quarter of its ice or less, and worked out with none" {
  stages = [40_001, 40_000, 1, 0].map(it => landing_with(it).colony.ice.at(:gertrude).stage())
  expect stages == [Stage.plentiful, :thin, :thin, :worked_out]
}
