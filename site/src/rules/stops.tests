fn cold_at(site: Site, severity: Severity) -> Cold { Cold { site, severity, onset: :forecast(30) } }

test "cold is news if its own site has got worse" {
  colds = [cold_at(:ursula, :deadly), cold_at(:gertrude, :warning), cold_at(:viola, :safe)]
  told = Told(colds)
  news = each(cold_at(:gertrude, :deadly), cold_at(:viola, :warning), cold_at(:iras, :warning))
  expect told.news([cold_at(:ursula, :deadly), news]) == news
  expect told.news(colds) is none
  expect told.news([cold_at(:ursula, :warning), cold_at(:iras, :safe)]) is none
}

test "what was told of a site eases with its cold, and never grows" {
  told = Told([cold_at(:ursula, :deadly), cold_at(:gertrude, :warning), cold_at(:viola, :deadly)])
  eased = told.eased_to([cold_at(:gertrude, :deadly), cold_at(:ursula, :warning)])
  expect (eased.at(:ursula), eased.at(:gertrude)) == (Severity.warning, Severity.warning)
  expect eased.at(:viola) == :safe and eased.at(:iras) == :safe
}
