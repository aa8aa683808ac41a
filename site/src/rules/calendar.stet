// The game's time passes in quarters of an Earth year, counted from the landing.
pub const quarters_a_year = 4
pub const orbit_years = 84
pub const game_years = 2 * orbit_years
pub const last_quarter = game_years * quarters_a_year

pub type Quarter = Int where 0 <= it <= last_quarter

pub fn whole_years(quarters: Int) -> Int { quarters / quarters_a_year }

pub fn in_years(quarters: Int) -> F64 { F64(quarters) / F64(quarters_a_year) }

pub fn in_months(quarters: Int) -> Int { 3 * quarters }
