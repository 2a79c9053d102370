// The stones, and the furrows that they leave in the mud.
import browser
import math { tau }
import ../rules/stone { Stone }
import ./brush { Pen, fill, line, shape, stroke, write }
import ./frame { Spot, at_angle, jitter, noise, spot_of }
import ./light { Shades }

const rock = Shades { night: (50, 52, 72), dawn: (84, 60, 62), noon: (78, 70, 68) }
const rock_top = Shades { night: (92, 96, 122), dawn: (146, 106, 96), noon: (128, 116, 108) }
const furrow = Shades { night: (10, 14, 34), dawn: (112, 76, 70), noon: (150, 110, 68) }
const levee = Shades { night: (150, 164, 206), dawn: (250, 214, 196), noon: (255, 246, 224) }

// In meters, whatever the size of the window. A stone's furrow goes by this.
fn radius_of(stone: Stone) -> F64 { 1.25 + 0.115 * F64(stone.weight) }

// The stones are drawn larger than life, and larger still on a small pond, so that their letters
// can be read. `pixel` is the size of one of the screen's pixels, in meters.
pub fn drawn_radius(stone: Stone, pixel: F64) -> F64 {
  max(radius_of(stone), (4.5 + 0.3 * F64(stone.weight)) * pixel)
}

// Each stone has a color, for its letter and for its line in the sketch.
pub fn color_of(stone: Stone, lightness: F64) -> Text {
  "oklch({lightness} 0.13 {(Int(stone.name[0] - 'A') * 137 + 80) % 360})"
}

// The trail is drawn as far as `at`, which may be partway through its last step.
pub fn paint_trail(pen: Pen, stone: Stone, at: Spot, daylight: F64) {
  if stone.trail.size < 2 { return }
  line(pen, stone.trail[..stone.trail.size - 1].map(spot_of))
  pen.line_to(at.x, at.y)
  width = 0.62 * radius_of(stone)
  stroke(pen, levee.at(daylight, opacity: 0.6), width + 0.45)
  stroke(pen, furrow.at(daylight, opacity: 0.66), width)
}

// These are measured from the stone's middle.
fn corners_of(stone: Stone, radius: F64) -> List<Spot> {
  seed = Int(stone.name[0]) + 100 * stone.weight
  List.filled_by(8, i => {
    at_angle(tau * (F64(i) + 0.3 * jitter(seed, i)) / 8.0)
      * (radius * (0.85 + 0.25 * noise(seed, i + 8)))
  })
}

pub fn drawn_outline(stone: Stone, at: Spot, pixel: F64) -> List<Spot> {
  corners_of(stone, drawn_radius(stone, pixel)).map(corner => at + corner)
}

pub fn paint_stone(pen: Pen, stone: Stone, at: Spot, daylight: F64, pixel: F64) {
  radius = drawn_radius(stone, pixel)
  corners = corners_of(stone, radius)

  // Shadows are longest at sunrise.
  shadow = Spot { x: -0.6, y: 0.6 } * (radius * (0.3 + 2.4 * daylight * (1.0 - daylight).powi(2)))
  shape(pen, corners.map(corner => at + corner + shadow))
  fill(pen, "rgb(14 10 30 / 0.35)")
  shape(pen, corners.map(corner => at + corner))
  fill(pen, rock.at(daylight))
  stroke(pen, "rgb(10 8 20 / 0.7)", 0.12)
  shape(pen, corners.map(corner => at + corner * 0.74 + Spot { x: 0.1, y: -0.16 } * radius))
  fill(pen, rock_top.at(daylight))
}

pub fn letter_size(pixel: F64) -> F64 { max(1.7, 9.0 * pixel) }

pub fn paint_letter(pen: Pen, stone: Stone, at: Spot, pixel: F64) {
  middle = at + Spot { x: 0.06, y: -0.1 } * drawn_radius(stone, pixel)
  write(pen, stone.letter(), middle, letter_size(pixel), color_of(stone, lightness: 0.93))
}
