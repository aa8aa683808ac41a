// Small things that every part of the picture draws.
import browser
import math { tau }

pub type Pen = CanvasRenderingContext2D

// Matches the canvas's pixels to its size on the screen, and clears it. Returns that size.
pub fn start_frame(pen: Pen) -> (F64, F64) {
  canvas = pen.canvas
  (width, height) = (F64(canvas.client_width), F64(canvas.client_height))
  ratio = min(window.device_pixel_ratio, 2.0)
  (across, down) =
    ((width * ratio).to_int_clamped(1, 8192), (height * ratio).to_int_clamped(1, 8192))
  if canvas.width != across or canvas.height != down {
    canvas.width = across
    canvas.height = down
  }

  pen.set_transform(ratio, 0, 0, ratio, 0, 0)
  pen.clear_rect(0, 0, width, height)
  (width, height)
}

pub fn circle(pen: Pen, x: F64, y: F64, radius: F64) {
  pen.begin_path()
  pen.arc(x, y, radius, 0, tau)
}

// `rgb` is three numbers, such as "255 200 0".
pub fn glow(pen: Pen, x: F64, y: F64, radius: F64, rgb: Str, strength: F64) {
  fade = pen.create_radial_gradient(x, y, 0, x, y, radius)
  fade.add_color_stop(0, "rgb({rgb} / {strength})")
  fade.add_color_stop(0.4, "rgb({rgb} / {strength * 0.35})")
  fade.add_color_stop(1, "rgb({rgb} / 0)")
  pen.fill_style = fade
  circle(pen, x, y, radius)
  pen.fill()
}

pub const small_font = "500 11.5px system-ui, sans-serif"

pub const label_height = 17.0

pub fn label_width(pen: Pen, text: Str) -> F64 {
  pen.font = small_font
  pen.measure_text(text).width + 12.0
}

// Words on a dark tag, so that they can be read by day and by night.
pub fn label(pen: Pen, text: Str, x: F64, y: F64, color: Str) {
  pen.font = small_font
  pen.text_align = :center
  pen.text_baseline = :middle
  width = label_width(pen, text)
  pen.fill_style = "rgb(8 14 26 / 0.8)"
  pen.begin_path()
  pen.round_rect(x - width / 2.0, y - label_height / 2.0, width, label_height, 8)
  pen.fill()
  pen.fill_style = color
  pen.fill_text(text, x, y + 0.5)
}
