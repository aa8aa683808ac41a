// The record of prosperity by latitude, with its legend.
import browser
import ../picture/chart { Chart, year_under }
import ../picture/pen { start_frame }
import ../rules/calendar { in_years }
import ../rules/prosperity { BandRecord, Prosperity }
import ../state/game
import ../state/preview
import ../words { latitude_text, money }

fn paint(canvas: HTMLCanvasElement) {
  pen = canvas.get_context("2d") else return
  chart = Chart { pen, width: start_frame(pen).0 }
  chart.draw_light()
  chart.draw_bands(game.history.years)
  chart.draw_forecast(game.outlooks, game.colony.population())
  chart.draw_axes()
  chart.draw_marker(in_years(game.colony.now), "#fff")
  if preview.year is some(year) { chart.draw_marker(F64(year), "#8fdcf5") }
}

fn describe_band(record: BandRecord) -> Text {
  (level, latitude) = (record.prosperity, latitude_text(record.band.latitude))
  match level {
    :freezing | :chilly => "{record.people} at {latitude} (some {level.name})"
    else => "{record.people} {level.name} at {latitude}"
  }
}

fn describe(year: Int) -> Text {
  if game.history.years.get(year - 1) is some(records) {
    if records.is_empty() { return "nobody at home" }
    return records.map(record => describe_band(record)).join(", ")
  }

  outlook = game.outlooks.first_where(it => it.year == year) else return "beyond the forecast"
  "forecast warmth {outlook.least_warmth()}%, income {money(outlook.yearly_income)}"
}

pub view Record() {
  var width = 0

  task repaint {
    restart on @width, game.colony.now, game.outlooks, preview.year

    await next_draw()
    paint(document.element("canvas#record"))
  }

  <section aria-label="Prosperity by latitude">
    <header>
      if preview.year is some(year) {
        <p id="reading" role="status">"Year {year}: {describe(year)}"</p>
      } else {
        <h2>"Prosperity by latitude " <small>"Point at a year to see its light"</small></h2>
        <ul>
          for level in Prosperity.all {
            <li tabindex="0" data-tip={level.meaning}>
              <i style.background-color={level.color}></i>{level.title}
            </li>
          }
        </ul>
      }
    </header>
    <canvas
      id="record"
      role="img"
      tabindex="0"
      aria-label="The record. Use the left and right arrows to read each year."
      on.mount={ResizeObserver(_ => @width = element.client_width).observe(element)}
      on.pointerdown={preview.show(year_under(event.x, event.width))}
      on.pointermove={preview.show(year_under(event.x, event.width))}
      on.pointerleave={preview.show(none)}
      on.blur={preview.show(none)}
      on.keydown.left={preview.step(-1)}
      on.keydown.right={preview.step(1)}
    ></canvas>
  </section>
}
