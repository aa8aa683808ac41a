// Which cold the clock has already stopped for, so that it stops just once for each.
import ./cold { Cold, Severity }
import ./sites { Site, site_count }

// For each site, in the order of Site.all, this is how bad its cold has been without a break since
// the clock last stopped for the cold.
pub type Told { severities: List<Severity> }
  claim @severities.size == site_count

// One stop tells of all the cold that stands.
pub fn Told.new(colds: [Cold]) -> Told {
  Told { severities: Site.all.map(site => severity_at(site, colds)) }
}

fn severity_at(site: Site, colds: [Cold]) -> Severity {
  colds.first_where(cold => cold.site == site)?.severity else :safe
}

fn Told.at(self, site: Site) -> Severity { @severities[Int(site)] }

// The first cold that's worse than what the player has been told of its site.
pub fn Told.news(self, colds: [Cold]) -> Cold? {
  colds.first_where(cold => cold.severity.is_worse_than(@at(cold.site)))
}

// Forgets whatever is worse than today's cold, so that it's news again if it comes back.
pub fn Told.eased_to(self, colds: [Cold]) -> Told {
  severities = Site.all.map(site => {
    today = severity_at(site, colds)
    if @at(site).is_worse_than(today) { today } else { @at(site) }
  })

  Told { severities }
}

// Whatever was told before, deadly cold is news if its site has been out of danger in between.
pub proof fn returning_cold_is_news(told: Told, between: [Cold], now: [Cold], site: Site) {
  require every it in between { it.site != site or it.severity != :deadly }
  require any it in now { it.site == site and it.severity == :deadly }
  claim told.eased_to(between).news(now) is not none
}
