// All that the colony has built.
import json { Json }
import ./calendar { Quarter }
import ./equipment { Building, Cable, Kind, cable_price, condition, habitat_beds, refit_cost }
import ./sites { Site }

pub data Works { buildings: List<Building> = [], cables: List<Cable> = [] }

pub Works is Json

pub fn Works.count(self, kind: Kind, site: Site) -> Size {
  @buildings.count(building => building.kind == kind and building.site == site)
}

pub fn Works.beds(self, site: Site) -> Int { @count(:habitat, site) * habitat_beds }

// Where the most worn of a site's buildings of one kind is in the list.
fn Works.most_worn(self, kind: Kind, site: Site) -> Size? {
  matching = @buildings.filter(building => building.kind == kind and building.site == site)
  @buildings.find(try matching.min_by(building => building.new_since))
}

// Salvage recovers half of the value that's left in a building.
pub fn Works.salvage_value(self, kind: Kind, site: Site, now: Quarter) -> Size {
  // Buying and selling never makes money, and nothing is sold for nothing.
  claim 2 * result <= kind.price
  claim (result > 0) == (@count(kind, site) > 0)

  at = @most_worn(kind, site) else return 0
  kind.price * condition(@buildings[at].new_since, now) / 200
}

// Just one building has gone, which was the most worn of its kind at the site.
pub spec fn is_salvage(before: Works, after: Works, kind: Kind, site: Site) -> Bool {
  after.cables == before.cables and any at, sold in before.buildings {
    sold.kind == kind
      and sold.site == site
      and after.buildings == before.buildings.without(at)
      and every other in before.buildings {
        if other.kind == kind and other.site == site { sold.new_since <= other.new_since }
      }
  }
}

pub fn Works.salvage(edit self, kind: Kind, site: Site) {
  claim if old @count(kind, site) > 0 { is_salvage(old self, self, kind, site) }

  _ = @buildings.remove(@most_worn(kind, site) else return)
}

fn Works.cable_between(self, a: Site, b: Site) -> Size? {
  @cables.find_where(cable => cable.joins(a, b))
}

pub spec fn runs_between(cable: Cable, a: Site, b: Site) -> Bool {
  (cable.from, cable.to) == (a, b) or (cable.from, cable.to) == (b, a)
}

// Like salvage, taking up a cable recovers half of the value that's left in it.
pub fn Works.cable_value(self, a: Site, b: Site, now: Quarter) -> Size {
  cable = @cables[@cable_between(a, b) else return 0]
  cable_price(cable.from, cable.to) * condition(cable.new_since, now) / 200
}

// Just one cable has gone, which ran between the two sites. It was valued at half of its price
// times its condition, so laying cable and taking it up never makes money.
pub spec fn is_taking_up(before: Works, after: Works, a: Site, b: Site, now: Quarter) -> Bool {
  after.buildings == before.buildings and any at, sold in before.cables {
    (value, price) = (before.cable_value(a, b, now), cable_price(sold.from, sold.to))
    runs_between(sold, a, b)
      and after.cables == before.cables.without(at)
      and value == price * condition(sold.new_since, now) / 200
      and 2 * value <= price
  }
}

pub fn Works.take_up_cable(edit self, a: Site, b: Site) {
  _ = @cables.remove(@cable_between(a, b) else return)
}

// A site's refit includes the cables that end there.
pub type Area = everywhere | only(Site)

fn Area.has(self, site: Site) -> Bool { self == :everywhere or self == :only(site) }

fn Area.has_cable(self, cable: Cable) -> Bool { @has(cable.from) or @has(cable.to) }

spec fn wear(price: Int, new_since: Quarter, now: Quarter) -> Int {
  price * (100 - condition(new_since, now)) / 100
}

pub fn Works.refit_price(self, area: Area, now: Quarter) -> Size {
  // The bill is for the wear on all that the refit covers, and on nothing else.
  spec for_buildings = @buildings.sum(it => if covers(area, it.site) {
    wear(it.kind.price, it.new_since, now)
  } else {
    0
  })

  spec for_cables = @cables.sum(it => if covers(area, it.from) or covers(area, it.to) {
    wear(cable_price(it.from, it.to), it.new_since, now)
  } else {
    0
  })

  claim result == for_buildings + for_cables

  buildings = @buildings.filter(building => area.has(building.site))
  cables = @cables.filter(cable => area.has_cable(cable))
  buildings.sum(it => refit_cost(it.kind.price, condition(it.new_since, now)))
    + cables.sum(it => refit_cost(cable_price(it.from, it.to), condition(it.new_since, now)))
}

// All that was a year old or more in the area is new, and nothing else has changed.
pub spec fn is_refit(before: Works, after: Works, area: Area, now: Quarter) -> Bool {
  after.buildings.size == before.buildings.size
    and after.cables.size == before.cables.size
    and (every i, building in before.buildings {
      is_renewed = covers(area, building.site) and now - building.new_since >= 4
      after.buildings[i]
        == if is_renewed { Building { ..building, new_since: now } } else { building }
    })
    and every i, cable in before.cables {
      is_renewed =
        (covers(area, cable.from) or covers(area, cable.to)) and now - cable.new_since >= 4
      after.cables[i] == if is_renewed { Cable { ..cable, new_since: now } } else { cable }
    }
}

spec fn covers(area: Area, site: Site) -> Bool {
  match area {
    :everywhere => true
    :only(chosen) => chosen == site
  }
}

// Whatever shows no wear yet costs nothing to refit, so it keeps its age.
pub fn Works.refit(edit self, area: Area, now: Quarter) {
  claim is_refit(old self, self, area, now)
  claim every site: Site { @count(:habitat, site) == old @count(:habitat, site) }

  for edit building in @buildings {
    if area.has(building.site) and condition(building.new_since, now) < 100 {
      building.new_since = now
    }
  }

  for edit cable in @cables {
    if area.has_cable(cable) and condition(cable.new_since, now) < 100 { cable.new_since = now }
  }
}
