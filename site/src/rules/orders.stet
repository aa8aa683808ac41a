// What the player can ask for, and why the answer may be no.
import ./equipment { Kind }
import ./journey { Journey }
import ./sites { Site, distance }
import ./works { Area }

pub type Party = Int where 1 <= it <= 999_999, "Enter a whole number of colonists."

pub type Order =
  | build(kind: Kind, site: Site)
  | salvage(kind: Kind, site: Site)
  | lay_cable(from: Site, to: Site)
  | take_up_cable(from: Site, to: Site)
  | refit(Area)
  | move(from: Site, to: Site, party: Party)
  // A convoy is known by the journey that its people are on.
  | divert(journey: Journey, to: Site)

pub type Refusal =
  | game_over
  | worked_out
  | site_full
  | nothing_to_sell
  | beds_in_use
  | same_site
  | already_joined
  | no_cable
  | nothing_worn
  | no_convoy
  | already_bound
  | turning_back
  | too_few_people(residents: Size)
  | too_few_beds(free: Int, has_room_to_build: Bool)
  | too_late
  | too_dear(short_by: Int)

pub fn Refusal.reason(self) -> Text {
  match self {
    :game_over => "The game is over."
    :worked_out => "This site is worked out, so there's no ice to mine."
    :site_full => "There's no room for another here."
    :nothing_to_sell => "There's none here to sell."
    :beds_in_use => "Its beds are needed."
    :same_site => "Choose another site."
    :already_joined => "A cable already joins these sites."
    :no_cable => "No cable joins these sites."
    :nothing_worn => "Nothing is worn yet."
    :no_convoy => "That convoy is no longer on its way there."
    :already_bound => "The convoy is already bound there."
    :turning_back => "A convoy can't go back to the site that it left."
    :too_few_people(residents) => "This site has {residents.with_noun("resident", "residents")}."
    :too_few_beds(free, has_room_to_build) => {
      remedy = if has_room_to_build { "Build a habitat there." } else { "It has no room to grow." }
      "That site has {free.with_noun("free bed", "free beds")}. {remedy}"
    }
    :too_late => "They wouldn't arrive before the second orbit ends."
    :too_dear(short_by) => "You're ¢{short_by.with_commas()} short."
  }
}

// What it costs to move one person.
pub fn fare(from: Site, to: Site) -> Size { 75 + distance(from, to) / 25 }

pub fn journey_quarters(from: Site, to: Site) -> Size { 1 + distance(from, to) / 400 }
