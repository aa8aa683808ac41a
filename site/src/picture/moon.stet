// Draws the moon's lit surface. Shading is the costly part of a frame, so it's coarse while
// anything moves. Once all is still it's done finely, and kept.
import browser
import ../rules/vector { Vector }
import ./lens { Lens }
import ./pen { Pen }
import ./shading { new_terrain, shade }
import ./terrain { Terrain }

const coarse_pixels = 480
const fine_pixels = 1000

// A drag has frames in which the pointer doesn't move, and fine shading there would make it
// stutter.
const frames_to_settle = 12

pub type Moon {
  ground: Terrain,
  image: OffscreenCanvas,
  shaded_for: (Lens, Vector)? = none,
  still_frames: Int = 0,
}

pub fn Moon.new() -> Moon { Moon { ground: new_terrain(), image: OffscreenCanvas(1, 1) } }

pub fn Moon.draw(edit self, pen: Pen, lens: Lens, sun: Vector) {
  has_moved = @shaded_for != some((lens, sun))
  @still_frames = if has_moved { 0 } else { @still_frames + 1 }
  on_screen = 2.0 * lens.radius
  size = (on_screen * window.device_pixel_ratio).to_int_clamped(
    2,
    if @still_frames < frames_to_settle { coarse_pixels } else { fine_pixels },
  )
  if has_moved or @image.width != size { @reshade(size, lens, sun) }
  pen.draw_image(
    @image,
    lens.width / 2.0 - lens.radius,
    lens.height / 2.0 - lens.radius,
    on_screen,
    on_screen,
  )
}

fn Moon.reshade(edit self, size: Size, lens: Lens, sun: Vector) {
  if @image.width != size { @image = OffscreenCanvas(size, size) }
  surface = @image.get_context("2d") else return
  surface.put_image_data(ImageData(shade(size, @ground, lens, sun), size, size), 0, 0)
  @shaded_for = (lens, sun)
}
