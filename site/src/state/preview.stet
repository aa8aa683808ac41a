// Another year that the player is pointing at on the record, whose light the globe then shows.
import ../rules/calendar { game_years, quarters_a_year }
import ../rules/forecast { Snapshot }
import ./clock
import ./game

pub var year: Int? = none

pub live exact_year = if @year is some(year) { F64(year) } else { clock.exact_year }

pub live survey = match @year {
  some(other) => Snapshot(game.colony).survey(other * quarters_a_year)
  none => game.survey
}

pub live day = if @year is none { game.day } else { @survey.day() }

pub fn show(chosen: Int?) { @year = chosen }

pub fn step(years: Int) {
  @year = ((@year else game.year) + years).clamp(1, game_years)
}
