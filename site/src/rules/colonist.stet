// One person: where they are, and how age and the cold treat them.
import json { Json }
import ./calendar { Quarter, last_quarter, quarters_a_year, whole_years }
import ./journey { Journey }
import ./sites { Site }
import ./sky { Percent }

// A home's warmth is the share of the power it needs that it gets, over a day.
pub const warm_enough_to_live = 70
pub const warm_enough_for_children = 90

const adult_age = 18
const quarters_between_children = 30 * quarters_a_year

pub type Place = settled(Site) | moving(Journey)

// The founders were born before the landing, when the count of quarters was negative.
pub type Birthday = Int where -400 <= it <= last_quarter

// `chill` builds up in a cold home, and wears off in a warm one.
pub data Colonist { id: u32, born: Birthday, place: Place, chill: u16 = 0 }

pub Colonist is Json

pub fn Colonist.age(self, now: Quarter) -> Int { whole_years(now - @born) }

pub fn Colonist.is_adult(self, now: Quarter) -> Bool { @age(now) >= adult_age }

pub fn Colonist.lives_at(self, site: Site) -> Bool { @place == :settled(site) }

// A traveler's bed is kept for them at the end of their journey.
pub fn Colonist.bed(self) -> Site {
  match @place {
    :settled(site) => site
    :moving(journey) => journey.to
  }
}

// There are no dice. People differ by their ids, which these multipliers scatter over each range.
fn Colonist.lifespan(self) -> Int { 76 + Int(@id) * 7 % 23 }

fn Colonist.hardiness(self) -> Int { 150 + Int(@id) * 617 % 1000 }

pub fn Colonist.is_due_a_child(self, now: Quarter) -> Bool {
  @is_adult(now) and (now + Int(@id) * 47) % quarters_between_children == 0
}

pub type Fate = lives | dies_old | freezes

// What becomes of someone in the quarter that ends `now`.
pub fn Colonist.fate(self, now: Quarter, warmth: Percent) -> Fate {
  claim if @place is :moving(_) { result == :lives }
  claim if result == :freezes { warmth < 70 }
  claim if result == :dies_old { now - @born >= 76 * 4 }

  // Nobody at home outlives 98, or bears the cold for ever.
  claim if @place is :settled(_) and result == :lives {
    now - @born < 98 * 4 and (warmth >= 70 or @chill < 1150)
  }

  if @place is :moving(_) { return :lives }
  if @age(now) >= @lifespan() { return :dies_old }
  if warmth < warm_enough_to_live and @chill_after(warmth) > @hardiness() {
    :freezes
  } else {
    :lives
  }
}

fn Colonist.chill_after(self, warmth: Percent) -> u16 {
  u16((Int(@chill) + warm_enough_to_live - warmth).clamp(0, 9999))
}

pub fn Colonist.a_quarter_later(self, now: Quarter, warmth: Percent) -> Colonist {
  match @place {
    :settled(_) => Colonist { ..self, chill: @chill_after(warmth) }
    :moving(journey) if now >= journey.arrives => Colonist { ..self, place: :settled(journey.to) }
    :moving(_) => self
  }
}
