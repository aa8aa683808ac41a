// Draws the record: latitude down the side and years across. The light is known in advance, and the
// colony's bands of prosperity are laid over it as the years pass. The forecast runs underneath.
import browser
import ../rules/calendar { game_years }
import ../rules/forecast { Outlook }
import ../rules/prosperity { BandRecord, prosperity }
import ../rules/sites { Band }
import ../rules/sky { band_light }
import ../words { latitude_text }
import ./pen { Pen, small_font }

const gutter = 58.0
const row_height = 17.0
const bands_height = 7.0 * row_height
const forecast_top = bands_height + 4.0
const forecast_height = 22.0
const axis_top = forecast_top + forecast_height

// The light on each band in each year, in percent.
const sunshine: List<List<Int>> = Band.all.map(
  band => List.filled_by(game_years, year => band_light(F64(year) + 0.5, band.latitude))
)

pub data Chart { pen: Pen, width: F64 }

pub fn year_under(x: F64, width: F64) -> Int {
  ((x - gutter) / (width - gutter) * F64(game_years)).ceil().to_int_clamped(1, game_years)
}

// Whole pixels leave no seams between the years.
fn Chart.x(self, year: F64) -> F64 {
  (gutter + (@width - gutter) * year / F64(game_years)).round()
}

// Fills part of the column for the twelve months that lead up to `year`.
fn Chart.fill_year(self, year: Int, top: F64, height: F64, color: Str) {
  left = @x(F64(year - 1))
  @pen.fill_style = color
  @pen.fill_rect(left, top, @x(F64(year)) - left, height)
}

pub fn Chart.draw_light(self) {
  for row, lights in sunshine {
    for index, light in lights {
      @fill_year(
        index + 1,
        F64(row) * row_height,
        row_height,
        "rgb({12 + light * 7 / 10} {20 + light / 2} {38 + light / 10})",
      )
    }
  }
}

// A band's thickness goes by its people, and the most crowded so far fills its row.
pub fn Chart.draw_bands(self, years: [List<BandRecord>]) {
  most = years.flat_map(records => records.map(record => record.people)).max() else return
  for index, records in years {
    for record in records {
      thickness = 2.0 + (row_height - 4.0) * F64(record.people) / F64(most)
      top = (F64(Int(record.band)) + 0.5) * row_height - thickness / 2.0
      @fill_year(index + 1, top, thickness, record.prosperity.color)
    }
  }
}

// A bar's height is the warmth of the coldest homes.
pub fn Chart.draw_forecast(self, outlooks: [Outlook], population: Int) {
  if population == 0 { return }
  for outlook in outlooks {
    height = 3.0 + (forecast_height - 3.0) * F64(outlook.least_warmth()) / 100.0
    level = prosperity(outlook.least_warmth(), outlook.yearly_income / population)
    @fill_year(outlook.year, axis_top - height, height, level.color)
    @pen.clear_rect(@x(F64(outlook.year)) - 1.0, forecast_top, 1, forecast_height)
  }
}

pub fn Chart.draw_axes(self) {
  @pen.font = small_font
  @pen.fill_style = "#97a5bd"
  @pen.text_baseline = :middle
  @pen.text_align = :right
  for row, band in Band.all {
    @pen.fill_text(latitude_text(band.latitude), gutter - 7.0, (F64(row) + 0.5) * row_height)
  }

  @pen.fill_text("Forecast", gutter - 7.0, forecast_top + forecast_height / 2.0)
  for year in 0..=game_years by 21 {
    if @width < 500.0 and year % 42 != 0 { continue }
    @pen.text_align = if year == game_years { :right } else { :center }
    @pen.fill_text("{year}", @x(F64(year)), axis_top + 11.0)
  }
}

pub fn Chart.draw_marker(self, year: F64, color: Str) {
  @pen.fill_style = color
  @pen.fill_rect(@x(year) - 1.0, 0, 1, axis_top + 3.0)
}
