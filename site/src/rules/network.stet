// Which sites the cables connect, and how much power survives the way between them.
import ./calendar { Quarter }
import ./chains {
  is_joined, is_within, joined_across, joined_sites_agree, joined_to_itself, no_chain_is_shorter,
  other_sites_are_far, within_both, within_no_distance, within_one_cable,
}
import ./equipment { Cable }
import ./sites { Site, site_count }

part proofs/network

// The part of the power that arrives, in thousandths.
pub type Share = Int where 100 <= it <= 1000

// Cable loses 3% of what was sent every 100 km, until just a tenth is left.
pub fn share_after(km: Size) -> Share { max(100, 1000 - km * 3 / 10) }

pub proof fn farther_loses_more(near: Size, far: Size) {
  claim if near <= far { share_after(far) <= share_after(near) }
  claim if near + 4 <= far <= 3000 { share_after(far) < share_after(near) }
}

// Numbers each site by its grid, which is a set of sites that are joined by cables.
pub fn number_grids(cables: [Cable]) -> List<Int> {
  claim result.size == site_count
  claim every cable in cables { result[Int(cable.from)] == result[Int(cable.to)] }
  claim every a: Site {
    every b: Site {
      (result[Int(a)] == result[Int(b)]) == is_joined(cables, a, b)
    }
  }

  var grids = List.filled_by(site_count, site => site)
  prove every site: Site { is_joined(cables, site, site) } by { joined_to_itself(cables, site) }
  for cable in cables {
    invariant grids.size == site_count
    invariant every a: Site {
      every b: Site {
        if grids[Int(a)] == grids[Int(b)] { is_joined(cables, a, b) }
      }
    }

    proof joined_across(cables, cable)
    (kept, merged) = (grids[Int(cable.from)], grids[Int(cable.to)])
    grids = grids.map(grid => if grid == merged { kept } else { grid })
  }

  proof joined_sites_agree(cables, grids)

  grids
}

// The best way from one site to another.
data Way { km: Length, first_stop: Site }

// This is longer than any real way.
const no_way = 1_000_000

type Length = Int where 0 <= it <= no_way

// There's a row for each site that power leaves, and a column for each that it reaches.
type Row = List<Way> where it.size == site_count
type Ways = List<Row> where it.size == site_count

pub type Network { ways: Ways }
  claim every from: Site {
    every to: Site {
      if from == to { km_of(@ways, from, to) == 0 } else { km_of(@ways, from, to) > 300 }
    }
  }

// No chain between the sites delivers more than this. Unless it's the least share, one delivers it.
pub spec fn is_best_share(
  cables: [Cable],
  now: Quarter,
  from: Site,
  to: Site,
  share: Share,
) -> Bool {
  is_real = any km: Size {
    is_within(cables, now, from, to, km) and share == share_after(km)
  }

  is_unbeaten = every km: Size {
    not is_within(cables, now, from, to, km) or share >= share_after(km)
  }

  (is_real or share == 100) and is_unbeaten
}

// This is Floyd and Warshall's search for all the shortest paths.
pub fn Network.new(cables: [Cable], now: Quarter) -> Network {
  claim every from: Site {
    every to: Site { is_best_share(cables, now, from, to, result.share(from, to)) }
  }

  var ways: Ways = direct_ways(cables, now)
  for done, via in Site.all {
    invariant are_real(ways, cables, now)
    invariant beat_each_cable(ways, cables, now)
    invariant every stop: Site {
      if Int(stop) < done { beat_going_by(ways, stop) }
    }

    spec before = ways
    shorten(edit ways, via)
    proof stay_real(before, ways, via, cables, now)
    prove every stop: Site {
      if Int(stop) <= done { beat_going_by(ways, stop) }
    } by {
      stay_unbeaten(before, ways, via, stop)
    }
  }

  proof unbeaten_ways_are_best(ways, cables, now)
  proof real_ways_are_long(ways, cables, now)
  Network { ways }
}

// The ways that take one cable at most.
fn direct_ways(cables: [Cable], now: Quarter) -> Ways {
  claim are_real(result, cables, now) and beat_each_cable(result, cables, now)

  var ways: Ways = Site.all.map(from => Site.all.map(to => Way {
    km: if from == to { 0 } else { no_way },
    first_stop: to,
  }))

  prove every site: Site { is_within(cables, now, site, site, 0) } by {
    within_no_distance(cables, now, site)
  }

  for at, cable in cables {
    invariant are_real(ways, cables, now)
    invariant beat_each_cable(ways, cables[..at], now)

    proof within_one_cable(cables, now, cable)
    (from, to, km) = (Int(cable.from), Int(cable.to), cable.effective_km(now))
    ways[from][to].km = min(ways[from][to].km, km)
    ways[to][from].km = min(ways[to][from].km, km)
  }

  ways
}

// Sends each way through `via`, if that's shorter.
fn shorten(edit ways: Ways, via: Site) {
  claim is_shortened(old ways, ways, via)

  spec before = ways
  for from in 0..site_count {
    invariant every a in 0..site_count {
      every b in 0..site_count {
        ways[a][b].km == if a < from { shorter_of(before, a, Int(via), b) } else { before[a][b].km }
      }
    }

    start = ways[from][Int(via)]
    if start.km == no_way { continue }
    for to in 0..site_count {
      invariant every a in 0..site_count {
        every b in 0..site_count {
          ways[a][b].km
            == if a < from or (a == from and b < to) {
              shorter_of(before, a, Int(via), b)
            } else {
              before[a][b].km
            }
        }
      }

      km = start.km + ways[Int(via)][to].km
      if km < ways[from][to].km { ways[from][to] = Way { km, first_stop: start.first_stop } }
    }
  }
}

pub fn Network.share(self, from: Site, to: Site) -> Share {
  // Nothing is lost within a site, and at least 9% is lost on the way to any other.
  claim if from == to { result == 1000 } else { result <= 910 }

  share_after(@ways[Int(from)][Int(to)].km)
}

// The cables that power takes between two sites of a grid, each as its near end and its far end.
pub fn Network.hops(self, from: Site, to: Site) -> List<(Site, Site)> {
  var hops = List<(Site, Site)>(), here = from
  while here != to {
    next = @ways[Int(here)][Int(to)].first_stop
    hops.push((here, next))
    here = next
  }

  hops
}
