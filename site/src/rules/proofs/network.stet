// What stays true as the search shortens the ways.
part of network

spec fn km_of(ways: Ways, from: Site, to: Site) -> Int { ways[Int(from)][Int(to)].km }

spec fn shorter_of(ways: Ways, from: Int, via: Int, to: Int) -> Int {
  require 0 <= from < site_count, 0 <= via < site_count, 0 <= to < site_count

  min(ways[from][to].km, ways[from][via].km + ways[via][to].km)
}

spec fn is_shortened(before: Ways, after: Ways, via: Site) -> Bool {
  every from: Site {
    every to: Site {
      km_of(after, from, to) == shorter_of(before, Int(from), Int(via), Int(to))
    }
  }
}

// Each way that has been found is along a chain of cables.
spec fn are_real(ways: Ways, cables: [Cable], now: Quarter) -> Bool {
  every from: Site {
    every to: Site {
      km = km_of(ways, from, to)
      km == no_way or (km < no_way and is_within(cables, now, from, to, km))
    }
  }
}

spec fn beat_each_cable(ways: Ways, cables: [Cable], now: Quarter) -> Bool {
  (every site: Site { km_of(ways, site, site) == 0 }) and every cable in cables {
    max(km_of(ways, cable.from, cable.to), km_of(ways, cable.to, cable.from))
      <= cable.effective_km(now)
  }
}

spec fn beat_going_by(ways: Ways, stop: Site) -> Bool {
  every from: Site {
    every to: Site {
      km_of(ways, from, to) <= km_of(ways, from, stop) + km_of(ways, stop, to)
    }
  }
}

proof fn stay_real(before: Ways, after: Ways, via: Site, cables: [Cable], now: Quarter) {
  require is_shortened(before, after, via), are_real(before, cables, now)
  claim are_real(after, cables, now)

  prove every from: Site {
    every to: Site {
      if km_of(after, from, to) < km_of(before, from, to) {
        is_within(cables, now, from, to, km_of(after, from, to))
      }
    }
  } by {
    within_both(cables, now, from, via, to, km_of(before, from, via), km_of(before, via, to))
  }
}

proof fn stay_unbeaten(before: Ways, after: Ways, via: Site, stop: Site) {
  require is_shortened(before, after, via), stop == via or beat_going_by(before, stop)
  claim beat_going_by(after, stop)
}
