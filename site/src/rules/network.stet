// Which sites the cables connect, and how much power survives the way between them.
import ./calendar { Quarter }
import ./chains { is_joined, joined_across, joined_sites_agree, joined_to_itself }
import ./equipment { Cable }
import ./sites { Site, site_count }

// The part of the power that arrives, in thousandths.
pub type Share = Int where 100 <= it <= 1000

// Cable loses 3% of what was sent every 100 km, until just a tenth is left.
pub fn share_after(km: Size) -> Share { max(100, 1000 - km * 3 / 10) }

pub proof fn farther_loses_more(near: Size, far: Size) {
  claim if near <= far { share_after(far) <= share_after(near) }
  claim if near + 4 <= far <= 3000 { share_after(far) < share_after(near) }
}

// Numbers each site by its grid, which is a set of sites that are joined by cables.
pub fn number_grids(cables: [Cable]) -> List<Int> {
  claim result.size == site_count
  claim every cable in cables { result[Int(cable.from)] == result[Int(cable.to)] }
  claim every a: Site {
    every b: Site {
      (result[Int(a)] == result[Int(b)]) == is_joined(cables, a, b)
    }
  }

  var grids = List.filled_by(site_count, site => site)
  prove every site: Site { is_joined(cables, site, site) } by { joined_to_itself(cables, site) }
  for at, cable in cables {
    invariant grids.size == site_count
    invariant every done in cables[..at] { grids[Int(done.from)] == grids[Int(done.to)] }
    invariant every a: Site {
      every b: Site {
        if grids[Int(a)] == grids[Int(b)] { is_joined(cables, a, b) }
      }
    }

    proof joined_across(cables, cable)
    (kept, merged) = (grids[Int(cable.from)], grids[Int(cable.to)])
    grids = grids.map(grid => if grid == merged { kept } else { grid })
  }

  proof joined_sites_agree(cables, grids)

  grids
}

// The best way from one site to another.
data Way { km: Size, first_stop: Site }

// This is longer than any real way.
const no_way = 1_000_000

// `ways` has a row for each site that power leaves.
pub type Network { ways: List<List<Way>> }

pub fn Network.new(cables: [Cable], now: Quarter) -> Network {
  var ways = Site.all.map(from => Site.all.map(to => Way {
    km: if from == to { 0 } else { no_way },
    first_stop: to,
  }))

  for cable in cables {
    ways[Int(cable.from)][Int(cable.to)].km = cable.effective_km(now)
    ways[Int(cable.to)][Int(cable.from)].km = cable.effective_km(now)
  }

  // This is Floyd and Warshall's search for all the shortest paths.
  for via in 0..site_count {
    for from in 0..site_count {
      start = ways[from][via]
      if start.km == no_way { continue }
      for to in 0..site_count {
        km = start.km + ways[via][to].km
        if km < ways[from][to].km { ways[from][to] = Way { km, first_stop: start.first_stop } }
      }
    }
  }

  Network { ways }
}

pub fn Network.share(self, from: Site, to: Site) -> Share {
  share_after(@ways[Int(from)][Int(to)].km)
}

// The cables that power takes between two sites of a grid, each as its near end and its far end.
pub fn Network.hops(self, from: Site, to: Site) -> List<(Site, Site)> {
  var hops = List<(Site, Site)>(), here = from
  while here != to {
    next = @ways[Int(here)][Int(to)].first_stop
    hops.push((here, next))
    here = next
  }

  hops
}
