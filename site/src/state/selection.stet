// Which site the player is looking at, and any cable, move or diversion that they're planning.
import widgets/dialog
import ../rules/colony { landing_site }
import ../rules/journey { Journey }
import ../rules/sites { Site }
import ./camera
import ./clock
import ./game

pub type Purpose = cable(from: Site) | move(from: Site) | divert(Journey)

// A diversion starts on the road, and not at any site.
fn Purpose.starts_at(self, site: Site) -> Bool {
  match self {
    :cable(from) | :move(from) => from == site
    :divert(_) => false
  }
}

pub data Plan { purpose: Purpose, to: Site? = none }

pub table Tab | title: Str {
  site        | "Site"
  colony      | "Colony"
  people      | "People"
  chronicle   | "Chronicle"
}

pub var tab = Tab.site
pub var site = landing_site
pub var plan: Plan? = none

// While there's a plan, a pick chooses its far end, which can't be where it starts.
pub fn pick(picked: Site) {
  if edit @plan is some(plan) {
    if not plan.purpose.starts_at(picked) { plan.to = picked }
  } else {
    (@site, @tab) = (picked, :site)
  }
}

// This is for a pick from the map or a table, which may be of a site that the globe isn't showing.
pub fn pick_and_face(picked: Site) {
  pick(picked)
  camera.look_at(picked)
}

pub fn open(chosen: Tab) {
  drop_plan()
  @tab = chosen
}

// Unlike a pick, this always opens the site's panel, so it gives up any plan.
pub fn go_to(chosen: Site) {
  drop_plan()
  pick_and_face(chosen)
}

// The clock stops, so that the globe and the figures hold still while the player decides.
pub fn begin_plan(purpose: Purpose) {
  clock.set_speed(:paused)
  @plan = Plan { purpose }
}

pub fn drop_plan() { @plan = none }

// A convoy can arrive, or its order be undone, while the player is still deciding where to send it.
task drop_plan_without_convoy {
  run while @plan?.purpose is some(:divert(journey)) and game.colony.roll.travelers(journey) == 0

  drop_plan()
}

pub action ask_to_start_over() {
  skip if running

  clock.set_speed(:paused)
  if await dialog.confirm(
    "Abandon this colony?",
    detail: "Its record will be lost.",
    accept: "Abandon it",
    is_destructive: true,
  ) {
    game.start_over()
    go_to(landing_site)
  }
}
