import browser
import site
import ./picture/lens { Lens, Viewpoint }
import ./picture/moon { Moon }
import ./picture/pen { start_frame }
import ./picture/space { draw_space }
import ./rules/sky { sun_at }

const config = site.Config { base: "./", wasm: ["site/src/picture/shading"] }

fn animate(canvas: HTMLCanvasElement) {
  pen = canvas.get_context("2d") else return
  var moon = Moon()
  loop {
    now = await Window.next_frame()
    (width, height) = start_frame(pen)
    turn = now / 30_000.0
    lens = Lens(Viewpoint { latitude: 35.0, longitude: 55.0 - 360.0 * turn }, width, height)
    draw_space(pen, lens, sun_at(0.0, turn))
    moon.draw(pen, lens, sun_at(0.0, turn))
  }
}

view Page() {
  <main class="dark">
    <canvas id="globe" role="img" aria-label="Titania" on.mount={await animate(element)}></canvas>
  </main>
}
