// The canvas that shows the moon.
import browser
import ../picture/lens { Lens }
import ../picture/moon { Moon }
import ../picture/pen { start_frame }
import ../picture/space { draw_space }
import ../rules/sky { sun_at }
import ../state/camera
import ../state/game

fn animate(canvas: HTMLCanvasElement) {
  pen = canvas.get_context("2d") else return
  var moon = Moon(), last_frame = await Window.next_frame()
  loop {
    now = await Window.next_frame()
    seconds = min(now - last_frame, 250.0) / 1000.0
    last_frame = now
    if game.speed != :paused { camera.spin(seconds) }

    (width, height) = start_frame(pen)
    lens = Lens(camera.viewpoint, width, height)
    sun = sun_at(game.exact_year, camera.turn)
    draw_space(pen, lens, sun)
    moon.draw(pen, lens, sun)
  }
}

pub view Globe() {
  <div class="stage">
    <canvas id="globe" role="img" aria-label="Titania" on.mount={await animate(element)}></canvas>
  </div>
}
