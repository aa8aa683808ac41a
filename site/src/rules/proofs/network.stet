// What stays true as the search shortens the ways.
part of network

spec fn km_of(ways: Ways, from: Site, to: Site) -> Int { ways[Int(from)][Int(to)].km }

spec fn shorter_of(ways: Ways, from: Int, via: Int, to: Int) -> Int {
  require 0 <= from < site_count, 0 <= via < site_count, 0 <= to < site_count

  min(ways[from][to].km, ways[from][via].km + ways[via][to].km)
}

spec fn is_shortened(before: Ways, after: Ways, via: Site) -> Bool {
  every from: Site {
    every to: Site {
      km_of(after, from, to) == shorter_of(before, Int(from), Int(via), Int(to))
    }
  }
}

// Each way that has been found is along a chain of cables.
spec fn are_real(ways: Ways, cables: [Cable], now: Quarter) -> Bool {
  every from: Site {
    every to: Site {
      km = km_of(ways, from, to)
      km == no_way or (km < no_way and is_within(cables, now, from, to, km))
    }
  }
}

spec fn beat_each_cable(ways: Ways, cables: [Cable], now: Quarter) -> Bool {
  (every site: Site { km_of(ways, site, site) == 0 }) and every cable in cables {
    max(km_of(ways, cable.from, cable.to), km_of(ways, cable.to, cable.from))
      <= cable.effective_km(now)
  }
}

spec fn beat_going_by(ways: Ways, stop: Site) -> Bool {
  every from: Site {
    every to: Site {
      km_of(ways, from, to) <= km_of(ways, from, stop) + km_of(ways, stop, to)
    }
  }
}

proof fn stay_real(before: Ways, after: Ways, via: Site, cables: [Cable], now: Quarter) {
  require is_shortened(before, after, via), are_real(before, cables, now)
  claim are_real(after, cables, now)

  prove every from: Site {
    every to: Site {
      if km_of(after, from, to) < km_of(before, from, to) {
        is_within(cables, now, from, to, km_of(after, from, to))
      }
    }
  } by {
    within_both(cables, now, from, via, to, km_of(before, from, via), km_of(before, via, to))
  }
}

proof fn stay_unbeaten(before: Ways, after: Ways, via: Site, stop: Site) {
  require is_shortened(before, after, via), stop == via or beat_going_by(before, stop)
  claim beat_going_by(after, stop)
}

proof fn unbeaten_ways_are_best(ways: Ways, cables: [Cable], now: Quarter) {
  require are_real(ways, cables, now), beat_each_cable(ways, cables, now)
  require every stop: Site { beat_going_by(ways, stop) }
  claim every from: Site {
    every to: Site {
      is_best_share(cables, now, from, to, share_after(km_of(ways, from, to)))
    }
  } by {
    no_chain_is_shorter(cables, now, (a, b) => km_of(ways, a, b))
    shortest_is_best(cables, now, from, to, km_of(ways, from, to))
  }
}

proof fn shortest_is_best(cables: [Cable], now: Quarter, from: Site, to: Site, least: Length) {
  require least == no_way or is_within(cables, now, from, to, least)
  require every km: Size { not is_within(cables, now, from, to, km) or least <= km }
  claim is_best_share(cables, now, from, to, share_after(least))
}

proof fn real_ways_are_long(ways: Ways, cables: [Cable], now: Quarter) {
  require are_real(ways, cables, now)
  claim every from: Site {
    every to: Site { from == to or km_of(ways, from, to) > 300 }
  } by {
    other_sites_are_far(cables, now, from, to, km_of(ways, from, to))
  }
}
