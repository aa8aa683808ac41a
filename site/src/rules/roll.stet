// The roll of everyone who is alive. Only this module can add, remove or move a person.
import json { Json }
import ./calendar { Quarter, in_years, quarters_a_year }
import ./colonist { Colonist, Fate, Place, warm_enough_for_children }
import ./journey { Convoy, Journey, Turn }
import ./sites { Site, site_count }
import ./sky { Percent }

part roll/party, roll/convoys, roll/lives, roll/specs, proofs/roll

pub const founders = 100

// How warm the homes are at each site, in the order of Site.all.
pub type Warmths = List<Percent> where it.size == site_count

pub type Roll {
  pub readonly people: List<Colonist>,
  pub readonly ever_lived: u32,
  pub readonly died_old: Size = 0,
  pub readonly froze: Size = 0,
}
  // Everyone who ever lived is either on the roll or among the dead, and nobody is on it twice.
  claim @people.size + @died_old + @froze == @ever_lived
  claim every person in @people { person.id < @ever_lived }
  claim every i in 1..@people.size { @people[i - 1].id < @people[i].id }

pub Roll is Json

// The founders are from 20 to 56 years old.
pub fn Roll.new(home: Site) -> Roll {
  claim result.people.size == founders and every person in result.people { person.lives_at(home) }

  people = List.filled_by(founders, id => Colonist {
    id: u32(id),
    born: -20 * quarters_a_year - id * 53 % 148,
    place: :settled(home),
  })

  Roll { people, ever_lived: founders }
}

fn living_at(people: [Colonist], site: Site) -> Size {
  people.count(person => person.lives_at(site))
}

pub fn Roll.residents(self, site: Site) -> Size { living_at(@people, site) }

fn beds_at(people: [Colonist], site: Site) -> Size { people.count(person => person.bed() == site) }

pub fn Roll.beds_taken(self, site: Site) -> Size { beds_at(@people, site) }
