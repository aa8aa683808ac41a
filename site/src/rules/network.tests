fn cable(from: Site, to: Site, new_since: Quarter = 0) -> Cable { Cable { from, to, new_since } }

expect share_after(0) == 1000 and share_after(1000) == 700 and share_after(9000) == 100

test "losses add up along a chain of cables, in either direction" {
  network = Network([cable(:adriana, :helena), cable(:iras, :helena)], 0)
  expect network.share(:adriana, :adriana) == 1000
  expect network.share(:adriana, :helena) == 753
  expect network.share(:iras, :adriana) == 505
  expect network.hops(:iras, :adriana) == [(Site.iras, Site.helena), (Site.helena, Site.adriana)]
}

test "power goes round by new cables when the straight one is worn out" {
  cables = [
    cable(:ursula, :imogen),
    cable(:ursula, :gertrude, new_since: 400),
    cable(:gertrude, :imogen, new_since: 400),
  ]
  expect Network(cables, 0).hops(:ursula, :imogen).size == 1
  expect Network(cables, 400).hops(:ursula, :imogen).size == 2
}

fn reached_from(start: Site, cables: [Cable]) -> Set<Site> {
  var reached = Set.of([start])
  for _ in cables {
    for link in cables {
      if reached.has(link.from) { reached.add(link.to) }
      if reached.has(link.to) { reached.add(link.from) }
    }
  }

  reached
}

test "sites share a grid just when cables lead between them" (cables: List<Cable>, start: Site) {
  (grids, reached) = (number_grids(cables), reached_from(start, cables))
  network = Network(cables, 672)
  for site in Site.all {
    expect (grids[Int(site)] == grids[Int(start)]) == reached.has(site)
    if not reached.has(site) { continue }
    for hop in network.hops(start, site) { expect cables.any(link => link.joins(hop.0, hop.1)) }
  }
}

// No order lays a second cable, but a save may have been edited to have one.
test "of two cables between the same sites, power takes the better" {
  (new, worn) = (cable(:adriana, :helena, new_since: 200), cable(:helena, :adriana))
  expect Network(each([new, worn], [worn, new]), 200).share(:adriana, :helena) == 753
}

test "the hops are the way whose losses are charged" (cables: List<Cable>, now: Quarter) {
  network = Network(cables, now)
  start = cables.first()?.from else :gertrude
  for site in reached_from(start, cables) {
    km = network.hops(start, site).sum(((near, far)) => {
      between = cables.filter(link => link.joins(near, far))
      between.map(link => link.effective_km(now)).min() else panic("no cable makes this hop")
    })

    expect network.share(start, site) == share_after(km)
  }
}
