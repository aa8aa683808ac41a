// All that the colony has built.
import json { Json }
import ./calendar { Quarter }
import ./equipment { Building, Cable, Kind, cable_price, condition, habitat_beds, refit_cost }
import ./sites { Site }

pub data Works { buildings: List<Building> = [], cables: List<Cable> = [] }

pub Works is Json

pub fn Works.count(self, kind: Kind, site: Site) -> Size {
  @buildings.count(building => building.kind == kind and building.site == site)
}

pub fn Works.beds(self, site: Site) -> Int { @count(:habitat, site) * habitat_beds }

// Where the most worn of a site's buildings of one kind is in the list.
fn Works.most_worn(self, kind: Kind, site: Site) -> Size? {
  matching = @buildings.filter(building => building.kind == kind and building.site == site)
  @buildings.find(try matching.min_by(building => building.new_since))
}

// Salvage recovers half of the value that's left in a building.
pub fn Works.salvage_value(self, kind: Kind, site: Site, now: Quarter) -> Size {
  at = @most_worn(kind, site) else return 0
  kind.price * condition(@buildings[at].new_since, now) / 200
}

pub fn Works.salvage(edit self, kind: Kind, site: Site) {
  _ = @buildings.remove(@most_worn(kind, site) else return)
}

// A site's refit includes the cables that end there.
pub type Area = everywhere | only(Site)

fn Area.has(self, site: Site) -> Bool { self == :everywhere or self == :only(site) }

fn Area.has_cable(self, cable: Cable) -> Bool { @has(cable.from) or @has(cable.to) }

pub fn Works.refit_price(self, area: Area, now: Quarter) -> Size {
  buildings = @buildings.filter(building => area.has(building.site))
  cables = @cables.filter(cable => area.has_cable(cable))
  buildings.sum(it => refit_cost(it.kind.price, condition(it.new_since, now)))
    + cables.sum(it => refit_cost(cable_price(it.from, it.to), condition(it.new_since, now)))
}

// Whatever shows no wear yet costs nothing to refit, so it keeps its age.
pub fn Works.refit(edit self, area: Area, now: Quarter) {
  claim every site: Site { @count(:habitat, site) == old @count(:habitat, site) }

  for edit building in @buildings {
    if area.has(building.site) and condition(building.new_since, now) < 100 {
      building.new_since = now
    }
  }

  for edit cable in @cables {
    if area.has_cable(cable) and condition(cable.new_since, now) < 100 { cable.new_since = now }
  }
}
