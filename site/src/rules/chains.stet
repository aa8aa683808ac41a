// What it means for cables to join two sites. Only claims use this file, and the searches in
// network.stet are proved against it.
import ./calendar { Quarter }
import ./equipment { Cable }
import ./sites { Site, site_count }

part proofs/chains

spec data Chain { links: List<Cable> }

// These cables run end to end from the one site to the other. Each can be used in either direction.
spec fn lead(links: [Cable], from: Site, to: Site) -> Bool {
  first = links.first() else return from == to
  (first.from == from and lead(links[1..], first.to, to))
    or (first.to == from and lead(links[1..], first.from, to))
}

spec fn Chain.joins(self, cables: [Cable], from: Site, to: Site) -> Bool {
  lead(@links, from, to) and every link in @links { cables.has(link) }
}

// Some chain of these cables leads from the one site to the other. A site is joined to itself.
pub spec fn is_joined(cables: [Cable], from: Site, to: Site) -> Bool {
  opaque

  any chain: Chain { chain.joins(cables, from, to) }
}

// They're joined by a chain that loses no more than this length of new cable would.
pub spec fn is_within(cables: [Cable], now: Quarter, from: Site, to: Site, km: Int) -> Bool {
  opaque

  any chain: Chain {
    chain.joins(cables, from, to) and length(chain.links, now) <= km
  }
}

spec fn length(links: [Cable], now: Quarter) -> Int { links.sum(link => link.effective_km(now)) }
