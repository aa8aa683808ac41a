// The canvas that shows the moon. It can be dragged round, and its sites can be picked.
import browser
import extra/gestures
import ../picture/lens { Lens }
import ../picture/moon { Moon }
import ../picture/pen { Pen, start_frame }
import ../picture/routes { draw_cables, draw_convoys, draw_parallels, draw_plan }
import ../picture/scene { Scene, site_under }
import ../picture/settlements { draw_sites }
import ../picture/space { draw_space }
import ../rules/sites { Site }
import ../rules/sky { sun_at }
import ../state/camera
import ../state/clock
import ../state/game
import ../state/preview
import ../state/selection

var pointers = gestures.Pointers.new()
var hovered: Site? = none

live aimed_from = match selection.plan?.purpose {
  some(:divert(journey)) => journey.position(clock.exact_year)
  else => selection.site.zenith()
}

live aimed_at: Site? = match selection.plan {
  none => none
  some(plan) if plan.to is none => @hovered
  some(plan) => plan.to
}

fn animate(canvas: HTMLCanvasElement) {
  pen = canvas.get_context("2d") else return
  var moon = Moon(), last_frame = await Window.next_frame()
  loop {
    now = await Window.next_frame()
    seconds = min(now - last_frame, 250.0) / 1000.0
    last_frame = now
    is_calm = Window.matches_media("(prefers-reduced-motion: reduce)")
    if clock.speed != :paused {
      camera.spin(seconds, holds_ground: is_calm or @pointers.count() > 0)
    }

    camera.glide(if is_calm { 1.0 } else { seconds })
    draw(pen, edit moon, if is_calm { 0.0 } else { now / 40.0 })
  }
}

fn draw(pen: Pen, edit moon: Moon, pulse: F64) {
  (width, height) = start_frame(pen)
  scene = Scene {
    lens: Lens(camera.viewpoint, width, height),
    sun: sun_at(preview.exact_year, camera.turn),
    year: clock.exact_year,
    survey: preview.survey,
    day: preview.day,
    cables: game.colony.works.cables,
    convoys: game.convoys,
    selected: selection.site,
    hovered: @hovered,
    aimed_from: @aimed_from,
    aimed_at: @aimed_at,
    pulse,
  }

  draw_space(pen, scene.lens, scene.sun)
  moon.draw(pen, scene.lens, scene.sun)
  draw_parallels(pen, scene.lens)
  draw_cables(pen, scene)
  draw_plan(pen, scene)
  draw_sites(pen, scene)
  draw_convoys(pen, scene)
}

fn lens_for(event: PointerEvent) -> Lens { Lens(camera.viewpoint, event.width, event.height) }

fn move_pointer(event: PointerEvent) {
  if @pointers.move(event) is some(motion) {
    radius = lens_for(event).radius
    camera.drag(motion.dx / radius, motion.dy / radius)
  }

  @hovered = site_under(lens_for(event), event.x, event.y)
}

fn lift_pointer(event: PointerEvent) {
  if @pointers.lift(event) and site_under(lens_for(event), event.x, event.y) is some(site) {
    selection.pick(site)
  }
}

pub view Globe() {
  <div class="stage">
    <canvas
      id="globe"
      role="img"
      aria-label="Titania, with its sites and cables"
      class.pointing={@hovered is not none}
      on.mount={await animate(element)}
      on.pointerdown={@pointers.press(event)}
      on.pointermove={move_pointer(event)}
      on.pointerup={lift_pointer(event)}
      on.pointercancel={@pointers.cancel(event)}
      on.pointerleave={@hovered = none}
    ></canvas>
    if preview.year is some(year) { <p>"Today's colony in the light of year {year}"</p> }
  </div>
}
