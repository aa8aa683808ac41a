// Finds the sites whose homes are cold, or will be. The advice and the clock's stops go by these.
import ./calendar { whole_years }
import ./colonist { warm_enough_for_children, warm_enough_to_live }
import ./colony { Colony }
import ./forecast { Outlook }
import ./roll { Warmths }
import ./sites { Site }
import ./sky { Percent }
import ./survey { Day }

// The page shows these homes as cold, well before they're deadly.
pub fn counts_as_cold(warmth: Percent) -> Bool { warmth < warm_enough_for_children }

// Homes are safe until their cold is this near.
const years_of_warning = 10

pub type Severity = safe | warning | deadly

pub fn Severity.is_worse_than(self, other: Severity) -> Bool { Int(self) > Int(other) }

pub type Onset = today(warmth: Percent) | forecast(year: Int)

pub data Cold { site: Site, severity: Severity, onset: Onset }

pub fn Cold.headline(self) -> Text {
  match @onset {
    :today(warmth) => "Homes at {@site.title} get {warmth}% of their power."
    :forecast(year) => "Homes at {@site.title} go cold by year {year}."
  }
}

// Each site that's cold, or soon will be, is named once, and the most urgent comes first. If
// there's none, the next to go cold is named.
pub fn find_colds(colony: Colony, day: Day, outlooks: [Outlook]) -> List<Cold> {
  if colony.is_over() { return [] }
  var colds = cold_sites(day.warmths()).map(site => cold_today(site, day.at(site).warmth))
  for outlook in outlooks {
    is_soon = outlook.year - whole_years(colony.now) <= years_of_warning
    severity: Severity = if is_soon { :warning } else { :safe }
    for site in cold_sites(outlook.warmths) {
      if colds.is_empty() or (is_soon and colds.all(it => it.site != site)) {
        colds.push(Cold { site, severity, onset: :forecast(outlook.year) })
      }
    }
  }

  colds
}

// The coldest comes first.
fn cold_sites(warmths: Warmths) -> List<Site> {
  sites = Site.all.filter(site => counts_as_cold(warmths[Int(site)]))
  sites.sorted_by(site => warmths[Int(site)])
}

fn cold_today(site: Site, warmth: Percent) -> Cold {
  severity: Severity = if warmth < warm_enough_to_live { :deadly } else { :warning }
  Cold { site, severity, onset: :today(warmth) }
}
