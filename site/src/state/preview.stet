// Another year that the player is pointing at on the record, whose light the globe then shows.
import ../rules/calendar { game_years, quarters_a_year }
import ../rules/forecast { census_after_arrivals }
import ../rules/survey { Survey }
import ./clock
import ./game

pub var year: Int? = none

pub live exact_year = if @year is some(year) { F64(year) } else { clock.exact_year }

pub live survey = match @year {
  some(other) => Survey(
    game.colony.works,
    census_after_arrivals(game.colony),
    game.colony.ice,
    other * quarters_a_year,
  )
  none => game.survey
}

pub live day = if @year is none { game.day } else { @survey.day() }

pub fn show(chosen: Int?) { @year = chosen }

pub fn step(years: Int) {
  @year = ((@year else game.year) + years).clamp(1, game_years)
}
