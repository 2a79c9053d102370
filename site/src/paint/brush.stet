// Small helpers over the canvas's own drawing calls.
import browser
import math { tau }
import ../rules/outline { Outline }
import ./frame { Spot, spot_of }

pub type Pen = CanvasRenderingContext2D

// Sizes the canvas's pixels to the screen's, and returns whether that changed them.
pub fn fit(canvas: HTMLCanvasElement, aspect: F64) -> Bool {
  width = F64(canvas.client_width) * min(window.device_pixel_ratio, 2.0)
  pixels = width.to_int_clamped(1, 2400)
  if canvas.width == pixels { return false }
  canvas.width = pixels
  canvas.height = (F64(pixels) / aspect).ceil()
  true
}

// Puts `corner` at the canvas's top left, and makes it `width` meters wide.
pub fn look_at(pen: Pen, corner: Spot, width: F64) {
  scale = F64(pen.canvas.width) / width
  pen.set_transform(scale, 0, 0, scale, -corner.x * scale, -corner.y * scale)
  pen.line_cap = :round
  pen.line_join = :round
}

pub fn add_line(pen: Pen, spots: [Spot]) {
  for index, spot in spots {
    if index == 0 { pen.move_to(spot.x, spot.y) } else { pen.line_to(spot.x, spot.y) }
  }
}

pub fn add_outline(pen: Pen, outline: Outline) {
  add_line(pen, outline.corners.map(spot_of))
  pen.close_path()
}

pub fn line(pen: Pen, spots: [Spot]) {
  pen.begin_path()
  add_line(pen, spots)
}

pub fn shape(pen: Pen, spots: [Spot]) {
  line(pen, spots)
  pen.close_path()
}

pub fn circle(pen: Pen, middle: Spot, radius: F64) {
  pen.begin_path()
  pen.arc(middle.x, middle.y, radius, 0, tau)
}

pub fn fill(pen: Pen, color: Str) {
  pen.fill_style = color
  pen.fill()
}

pub fn stroke(pen: Pen, color: Str, width: F64) {
  pen.stroke_style = color
  pen.line_width = width
  pen.stroke()
}

pub fn faded(pen: Pen, opacity: F64, paint: fn()) {
  if opacity <= 0.0 { return }
  pen.global_alpha = opacity
  paint()
  pen.global_alpha = 1
}

// Browsers lay out tiny fonts badly, so text is set at 20 pixels and scaled down to `size`.
pub fn write(
  pen: Pen,
  text: Str,
  at: Spot,
  size: F64,
  color: Str,
  font: Str = "700 20px system-ui, sans-serif",
) {
  pen.save()
  pen.translate(at.x, at.y)
  pen.scale(size / 20.0, size / 20.0)
  pen.font = font
  pen.text_align = :center
  pen.text_baseline = :middle
  pen.fill_style = color
  pen.fill_text(text, 0, 1)
  pen.restore()
}
