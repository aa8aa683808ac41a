// The places on Titania where the colony can build. Like the moon's real craters, they're named
// after women in Shakespeare, but their positions are invented.
import ./vector { Vector }

const moon_radius_km = 789.0

pub type Kilometers = Int where 0 <= it <= 2500

// The bands of latitude, from north to south. `ice` is what a mine yields there, in percent.
pub table Band | title: Str   | latitude: Int | ice: Size {
  north_pole   | "North pole" | 84            | 100
  far_north    | "Far north"  | 56            | 85
  near_north   | "Near north" | 28            | 70
  equator      | "Equator"    | 0             | 55
  near_south   | "Near south" | -28           | 70
  far_south    | "Far south"  | -56           | 85
  south_pole   | "South pole" | -84           | 100
}

pub table Site | title: Str   | band: Band  | longitude: Int {
  gertrude     | "Gertrude"   | :north_pole | 0
  ursula       | "Ursula"     | :far_north  | 30
  imogen       | "Imogen"     | :far_north  | 120
  lucetta      | "Lucetta"    | :far_north  | -150
  marina       | "Marina"     | :far_north  | -60
  beatrice     | "Beatrice"   | :near_north | -15
  viola        | "Viola"      | :near_north | 75
  elinor       | "Elinor"     | :near_north | 165
  jessica      | "Jessica"    | :near_north | -105
  adriana      | "Adriana"    | :equator    | 15
  helena       | "Helena"     | :equator    | 75
  iras         | "Iras"       | :equator    | 135
  octavia      | "Octavia"    | :equator    | -165
  celia        | "Celia"      | :equator    | -105
  nerissa      | "Nerissa"    | :equator    | -45
  valeria      | "Valeria"    | :near_south | 45
  hermia       | "Hermia"     | :near_south | 135
  paulina      | "Paulina"    | :near_south | -135
  silvia       | "Silvia"     | :near_south | -45
  katherine    | "Katherine"  | :far_south  | 0
  mopsa        | "Mopsa"      | :far_south  | 90
  emilia       | "Emilia"     | :far_south  | 180
  olivia       | "Olivia"     | :far_south  | -90
  calphurnia   | "Calphurnia" | :south_pole | 0
}

pub const site_count = 24

// The direction that's straight up from the site.
pub fn Site.zenith(self) -> Vector { zeniths[Int(self)] }

// The distance over the ground.
pub fn distance(from: Site, to: Site) -> Kilometers {
  claim if from != to { result > 300 }

  distances[Int(from)][Int(to)]
}

const zeniths: List<Vector> =
  Site.all.map(site => Vector.at(F64(site.band.latitude), F64(site.longitude)))

// The build works these out, so that proofs can read them without following the trigonometry.
const distances: List<List<Kilometers>> =
  Site.all.map(from => Site.all.map(to => measure(from, to)))

fn measure(from: Site, to: Site) -> Kilometers {
  (from.zenith().angle_to(to.zenith()) * moon_radius_km).round().to_int_clamped(0, 2500)
}
