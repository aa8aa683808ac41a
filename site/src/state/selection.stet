// Which site the player is looking at, and any cable, move or diversion that they're planning.
import widgets/dialog
import ../rules/colony { landing_site }
import ../rules/journey { Journey }
import ../rules/sites { Site }
import ./camera
import ./clock
import ./game

pub type Purpose = cable | move | divert(Journey)

pub data Plan { purpose: Purpose, to: Site? = none }

pub table Tab | title: Str {
  site        | "Site"
  colony      | "Colony"
  people      | "People"
  chronicle   | "Chronicle"
}

pub var tab = Tab.site
pub var site = landing_site
pub var plan: Plan? = none

// While there's a plan, a pick chooses its far end.
pub fn pick(picked: Site) {
  if edit @plan is some(plan) {
    if picked != @site or plan.purpose is :divert(_) { plan.to = picked }
  } else {
    (@site, @tab) = (picked, :site)
  }
}

pub fn open(chosen: Tab) {
  drop_plan()
  @tab = chosen
}

pub fn go_to(chosen: Site) {
  drop_plan()
  pick(chosen)
  camera.look_at(chosen)
}

// The clock stops, so that the globe and the figures hold still while the player decides.
pub fn begin_plan(purpose: Purpose) {
  clock.set_speed(:paused)
  @plan = Plan { purpose }
}

pub fn drop_plan() { @plan = none }

// A convoy can arrive, or its order be undone, while the player is still deciding where to send it.
task drop_plan_without_convoy {
  run while @plan?.purpose is some(:divert(journey)) and game.colony.roll.travelers(journey) == 0

  drop_plan()
}

pub action ask_to_start_over() {
  skip if running

  clock.set_speed(:paused)
  if await dialog.confirm(
    "Abandon this colony?",
    detail: "Its record will be lost.",
    accept: "Abandon it",
    is_destructive: true,
  ) {
    game.start_over()
    go_to(landing_site)
  }
}
