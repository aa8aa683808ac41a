// Lemmas about chains of cables.
part of chains

pub proof fn joined_to_itself(cables: [Cable], site: Site) {
  claim is_joined(cables, site, site)

  prove Chain { links: [] }.joins(cables, site, site)
}

pub proof fn alone_without_a_cable(cables: [Cable], site: Site) {
  require every cable in cables { cable.from != site and cable.to != site }
  claim every other: Site { other == site or not is_joined(cables, site, other) }
}

proof fn joined_by_one(cables: [Cable], cable: Cable) {
  require cables.has(cable)
  claim is_joined(cables, cable.from, cable.to) and is_joined(cables, cable.to, cable.from)

  prove Chain { links: [cable] }.joins(cables, cable.from, cable.to)
}

proof fn joined_through(cables: [Cable], from: Site, via: Site, to: Site) {
  require is_joined(cables, from, via), is_joined(cables, via, to)
  claim is_joined(cables, from, to)

  prove every first: Chain {
    every second: Chain {
      if first.joins(cables, from, via) and second.joins(cables, via, to) {
        is_joined(cables, from, to)
      }
    }
  } by {
    end_to_end(first.links, second.links, from, via, to)

    // The chain that's wanted is the two put end to end.
    prove Chain { links: first.links + second.links }.joins(cables, from, to)
  }
}

proof fn end_to_end(first: [Cable], second: [Cable], from: Site, via: Site, to: Site) {
  claim if lead(first, from, via) and lead(second, via, to) { lead(first + second, from, to) }

  if first.size > 0 {
    end_to_end(first[1..], second, first[0].to, via, to)
    end_to_end(first[1..], second, first[0].from, via, to)
  }
}

// A cable joins all that's joined to one of its ends with all that's joined to the other.
pub proof fn joined_across(cables: [Cable], cable: Cable) {
  require cables.has(cable)
  claim every a: Site {
    every b: Site {
      if (is_joined(cables, a, cable.from) and is_joined(cables, cable.to, b))
          or (is_joined(cables, a, cable.to) and is_joined(cables, cable.from, b)) {
        is_joined(cables, a, b)
      }
    }
  } by {
    joined_by_one(cables, cable)

    // The chain goes to the cable's near end, along it, and on from its far end.
    if is_joined(cables, a, cable.from) and is_joined(cables, cable.to, b) {
      joined_through(cables, a, cable.from, cable.to)
      joined_through(cables, a, cable.to, b)
    } else {
      joined_through(cables, a, cable.to, cable.from)
      joined_through(cables, a, cable.from, b)
    }
  }
}

// If each cable's ends have the same label, so do any two sites that are joined.
pub proof fn joined_sites_agree(cables: [Cable], labels: [Int]) {
  require labels.size == site_count
  require every cable in cables { labels[Int(cable.from)] == labels[Int(cable.to)] }
  claim every a: Site {
    every b: Site {
      if is_joined(cables, a, b) { labels[Int(a)] == labels[Int(b)] }
    }
  } by {
    prove every chain: Chain {
      if chain.joins(cables, a, b) { labels[Int(a)] == labels[Int(b)] }
    } by {
      ends_agree(chain.links, labels, a, b)
    }
  }
}

proof fn ends_agree(links: [Cable], labels: [Int], from: Site, to: Site) {
  require labels.size == site_count
  require every link in links { labels[Int(link.from)] == labels[Int(link.to)] }
  claim if lead(links, from, to) { labels[Int(from)] == labels[Int(to)] }

  if links.size > 0 {
    ends_agree(links[1..], labels, links[0].to, to)
    ends_agree(links[1..], labels, links[0].from, to)
  }
}

pub proof fn within_no_distance(cables: [Cable], now: Quarter, site: Site) {
  claim is_within(cables, now, site, site, 0)

  prove Chain { links: [] }.joins(cables, site, site)
}

pub proof fn within_one_cable(cables: [Cable], now: Quarter, cable: Cable) {
  require cables.has(cable)
  claim is_within(cables, now, cable.from, cable.to, cable.effective_km(now))
  claim is_within(cables, now, cable.to, cable.from, cable.effective_km(now))

  prove Chain { links: [cable] }.joins(cables, cable.from, cable.to)
}

pub proof fn within_both(
  cables: [Cable],
  now: Quarter,
  from: Site,
  via: Site,
  to: Site,
  near: Int,
  far: Int,
) {
  require is_within(cables, now, from, via, near), is_within(cables, now, via, to, far)
  claim is_within(cables, now, from, to, near + far)

  prove every first: Chain {
    every second: Chain {
      if first.joins(cables, from, via)
          and length(first.links, now) <= near
          and second.joins(cables, via, to)
          and length(second.links, now) <= far {
        is_within(cables, now, from, to, near + far)
      }
    }
  } by {
    end_to_end(first.links, second.links, from, via, to)

    // The chain that's wanted is the two put end to end.
    prove Chain { links: first.links + second.links }.joins(cables, from, to)
  }
}

// No chain is shorter than a measure that no cable and no detour is shorter than.
pub proof fn no_chain_is_shorter(cables: [Cable], now: Quarter, measure: fn(Site, Site) -> Int) {
  require is_tight(cables, now, measure)
  claim every from: Site {
    every to: Site {
      every km: Int {
        if is_within(cables, now, from, to, km) { measure(from, to) <= km }
      }
    }
  } by {
    prove every chain: Chain {
      if chain.joins(cables, from, to) { measure(from, to) <= length(chain.links, now) }
    } by {
      links_are_no_shorter(cables, now, measure, chain.links, from, to)
    }
  }
}

spec fn is_tight(cables: [Cable], now: Quarter, measure: fn(Site, Site) -> Int) -> Bool {
  (every site: Site { measure(site, site) <= 0 })
    and (every cable in cables {
      max(measure(cable.from, cable.to), measure(cable.to, cable.from)) <= cable.effective_km(now)
    })
    and every from: Site {
      every via: Site {
        every to: Site { measure(from, to) <= measure(from, via) + measure(via, to) }
      }
    }
}

proof fn links_are_no_shorter(
  cables: [Cable],
  now: Quarter,
  measure: fn(Site, Site) -> Int,
  links: [Cable],
  from: Site,
  to: Site,
) {
  require is_tight(cables, now, measure)
  require every link in links { cables.has(link) }
  claim if lead(links, from, to) { measure(from, to) <= length(links, now) }

  if links.size > 0 {
    links_are_no_shorter(cables, now, measure, links[1..], links[0].to, to)
    links_are_no_shorter(cables, now, measure, links[1..], links[0].from, to)
  }
}

pub proof fn other_sites_are_far(cables: [Cable], now: Quarter, from: Site, to: Site, km: Int) {
  claim if from != to and is_within(cables, now, from, to, km) { km > 300 }

  prove every chain: Chain {
    if from != to and chain.joins(cables, from, to) { length(chain.links, now) > 300 }
  } by {
    links_are_long(chain.links, now, from, to)
  }
}

proof fn links_are_long(links: [Cable], now: Quarter, from: Site, to: Site) {
  claim length(links, now) >= 0
  claim if from != to and lead(links, from, to) { length(links, now) > 300 }

  if links.size > 0 { links_are_long(links[1..], now, from, to) }
}
